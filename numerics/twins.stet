// *Twins* are rows that are exact multiples of each other, which includes identical ones. They act
// as one row, whose squared quality is the sum of theirs. The arithmetic is given just that one, so
// its rounding errors can't grow into a difference between twins.

import ./algebra

// Each row's label is the position of the first of its twins, which may be the row itself.
pub type Twins { pub readonly labels: List<Int> }
  claim every label in @labels { 0 <= label < @labels.size }

pub fn Twins.new(rows: [[F64]]) -> Twins {
  claim result.labels.size == rows.size

  var known = Map<List<u64>, Int>(), labels = List<Int>()
  for row, features in rows {
    labels.push(known.get_or_insert(direction_key(features), row))
  }

  Twins { labels }
}

// Twins have the same key, since `unit` starts by dividing by the largest entry.
fn direction_key(features: [F64]) -> List<u64> {
  sign = 1.0.copysign(features.first_where(feature => feature != 0.0) else 1.0)

  // Adding 0 turns -0 into 0, which is equal to it but has other bits.
  algebra.unit(features).map(entry => (sign * entry + 0.0).bits())
}

// Returns, for every row, which of the groups holds its twins, if any does.
pub fn Twins.group_of_each(self, groups: Groups) -> List<Int?> {
  proved require every leader in groups.leaders { 0 <= leader < @labels.size }
  claim result.size == @labels.size

  var by_label = List<Int?>.filled(@labels.size, none)
  for group, leader in groups.leaders { by_label[@labels[leader]] = group }
  @labels.map(label => by_label[label])
}

// The quality of a group of twins is their best one's times a boost. That product could overflow.
pub data Quality { best: F64, boost: F64 }

pub fn Quality.ln(self) -> F64 { @best.ln() + @boost.ln() }

pub fn Quality.over(self, other: Quality) -> F64 { @best / other.best * (@boost / other.boost) }

// Some of the rows, which are its *members*, with each set of twins as one group.
pub type Groups {
  pub readonly leaders: List<Int>,  // The row that comes first in each group.
  pub readonly qualities: List<Quality>,
  group_of: List<Int>,  // This and the next have an entry for each member.
  shares: List<F64>,    // Its quality, as a fraction of its group's.
}
  claim @qualities.size == @leaders.size and @shares.size == @group_of.size
  claim every group in @group_of { 0 <= group < @leaders.size }

pub fn Groups.count(self) -> Int { @leaders.size }

pub fn Groups.member_count(self) -> Int { @group_of.size }

// There's a quality for each member, which must be above 0.
pub fn Groups.new(twins: Twins, members: [Int], qualities: [F64]) -> Groups {
  require qualities.size == members.size
  proved require every row in members { 0 <= row < twins.labels.size }
  claim result.member_count() == members.size
  claim every leader in result.leaders { 0 <= leader < twins.labels.size }

  var known = Map<Int, Int>()
  var leaders = List<Int>(), group_of = List<Int>(), bests = List<F64>()
  for member, row in members {
    invariant bests.size == leaders.size
    invariant every _, group in known { 0 <= group < bests.size }

    group = known.get_or_insert(twins.labels[row], leaders.size)
    if group == leaders.size {
      leaders.push(row)
      bests.push(0.0)
    }

    bests[group] = max(bests[group], qualities[member])
    group_of.push(group)
  }

  var squares = List.filled(bests.size, 0.0)
  for member, group in group_of { squares[group] += (qualities[member] / bests[group]).powi(2) }

  totals = List.filled_by(bests.size, group => Quality {
    best: bests[group],
    boost: squares[group].sqrt(),
  })

  shares = List.filled_by(
    members.size,
    member => Quality { best: qualities[member], boost: 1.0 }.over(totals[group_of[member]]),
  )
  Groups { leaders, qualities: totals, group_of, shares }
}

// Puts each row in a group of its own, with a quality of 1.
pub fn Groups.singles(count: Size) -> Groups {
  claim result.member_count() == count and result.count() == count

  rows = List.filled_by(count, row => row)
  qualities = List.filled(count, Quality { best: 1.0, boost: 1.0 })
  Groups { leaders: rows, qualities, group_of: rows, shares: List.filled(count, 1.0) }
}

// Turns an eigenvector with an entry for each group into one with an entry for each member.
pub fn Groups.spread(self, shape: [F64]) -> List<F64> {
  proved require shape.size == @count()
  claim result.size == @member_count()

  List.filled_by(@group_of.size, member => @shares[member] * shape[@group_of[member]])
}

// Returns each group that has some of these members, with how much of its entry in an eigenvector
// its other members make up.
pub fn Groups.parts_without(self, members: [Int]) -> List<(Int, F64)> {
  proved require every member in members { 0 <= member < @member_count() }
  claim every part in result { 0 <= part.0 < @count() }

  var shares = copy @shares, has_lost = List.filled(@count(), false)
  for member in members {
    shares[member] = 0.0
    has_lost[@group_of[member]] = true
  }

  var squares = Map<Int, F64>()
  for member, group in @group_of {
    invariant every known, _ in squares { 0 <= known < @count() }

    if has_lost[group] { squares.get_or_insert(group, 0.0) += shares[member].powi(2) }
  }

  squares.map((group, square) => (group, square.sqrt()))
}
