// Rows that are exact multiples of each other act as one row, whose squared quality is the sum of
// theirs. The arithmetic is given just that one, so its rounding errors can't grow into a
// difference between such twins.

import ./algebra

// The quality of a group of twins is their best one's times a boost. That product could overflow.
pub data Quality { best: F64, boost: F64 }

pub fn Quality.ln(self) -> F64 { @best.ln() + @boost.ln() }

pub fn Quality.over(self, other: Quality) -> F64 { @best / other.best * (@boost / other.boost) }

pub type Groups {
  pub readonly first_rows: List<Int>,
  pub readonly qualities: List<Quality>,
  group_of: List<Int>,
  shares: List<F64>,  // Each row's quality, as a fraction of its group's.
}
  claim @qualities.size == @first_rows.size and @shares.size == @group_of.size
  claim every row in @first_rows { 0 <= row < @group_of.size }
  claim every group in @group_of { 0 <= group < @first_rows.size }

pub fn Groups.row_count(self) -> Int { @group_of.size }

// Labels each row with the position of the first row that's a multiple of it.
pub fn labels(rows: [[F64]]) -> List<Int> {
  claim result.size == rows.size
  claim every label in result { 0 <= label < rows.size }

  var known = Map<List<u64>, Int>(), found = List<Int>()
  for row, features in rows {
    invariant every _, label in known { 0 <= label < rows.size }

    found.push(known.get_or_insert(direction_key(features), row))
  }

  found
}

// Rows with the same label form a group. The qualities must be above 0.
pub fn Groups.new(rows: [Int], qualities: [F64]) -> Groups {
  require qualities.size == rows.size
  claim result.row_count() == rows.size

  var known = Map<Int, Int>()
  var first_rows = List<Int>(), group_of = List<Int>(), bests = List<F64>()
  for row, label in rows {
    invariant bests.size == first_rows.size
    invariant every _, group in known { 0 <= group < bests.size }

    group = known.get_or_insert(label, first_rows.size)
    if group == first_rows.size {
      first_rows.push(row)
      bests.push(0.0)
    }

    bests[group] = max(bests[group], qualities[row])
    group_of.push(group)
  }

  var squares = List.filled(bests.size, 0.0)
  for row, group in group_of { squares[group] += (qualities[row] / bests[group]).powi(2) }

  totals = List.filled_by(bests.size, group => Quality {
    best: bests[group],
    boost: squares[group].sqrt(),
  })

  shares = List.filled_by(
    rows.size,
    row => Quality { best: qualities[row], boost: 1.0 }.over(totals[group_of[row]]),
  )
  Groups { first_rows, qualities: totals, group_of, shares }
}

// Puts each row in a group of its own, with a quality of 1.
pub fn Groups.singles(count: Size) -> Groups {
  claim result.row_count() == count and result.first_rows.size == count

  rows = List.filled_by(count, row => row)
  qualities = List.filled(count, Quality { best: 1.0, boost: 1.0 })
  Groups { first_rows: rows, qualities, group_of: rows, shares: List.filled(count, 1.0) }
}

// Exact multiples have the same key, since `unit` starts by dividing by the largest entry.
fn direction_key(features: [F64]) -> List<u64> {
  sign = 1.0.copysign(features.first_where(feature => feature != 0.0) else 1.0)

  // Adding 0 turns -0 into 0, which is equal to it but has other bits.
  algebra.unit(features).map(entry => (sign * entry + 0.0).bits())
}

// Turns an eigenvector with an entry for each group into one with an entry for each row.
pub fn Groups.spread(self, shape: [F64]) -> List<F64> {
  proved require shape.size == @first_rows.size
  claim result.size == @row_count()

  List.filled_by(@group_of.size, row => @shares[row] * shape[@group_of[row]])
}

// Returns each group that has some of these rows, with how much of its entry in an eigenvector its
// other rows make up.
pub fn Groups.parts_without(self, rows: [Int]) -> List<(Int, F64)> {
  proved require every row in rows { 0 <= row < @row_count() }
  claim every part in result { 0 <= part.0 < @first_rows.size }

  var shares = copy @shares, has_lost = List.filled(@first_rows.size, false)
  for row in rows {
    shares[row] = 0.0
    has_lost[@group_of[row]] = true
  }

  var squares = Map<Int, F64>()
  for row, group in @group_of {
    invariant every known, _ in squares { 0 <= known < @first_rows.size }

    if has_lost[group] { squares.get_or_insert(group, 0.0) += shares[row].powi(2) }
  }

  squares.map((group, square) => (group, square.sqrt()))
}
