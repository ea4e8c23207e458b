// *Multiples* are rows that are twins, or would be but for rounding. Scaled to a length of 1, and
// whatever their signs, rows within 1e-15 of each other always count, and rows over 1e-12 apart
// never do. Unlike twins, they can't be put in groups, since a chain of them can reach any
// distance.

import random
import ./algebra
import ./twins { Twins }

// Rows are only compared if their keys are this close. It's 1e-15, plus the keys' rounding errors.
const reach = 3e-15

// Those count if they're within this distance. It's generous so that a search ends early, even
// among many rows whose keys are all close.
const most_distance = 5e-13

// The key is the length of the row's direction along a fixed axis, so close rows have close keys.
// A second axis rules out most of the rows whose keys are only close by chance.
type Entry { label: Int, key: F64, second_key: F64, direction: List<F64> }

pub type Multiples {
  pub readonly twins: Twins,
  // There's one for each twin label whose key is close to another's, in order of key. Most pools
  // have none.
  entries: List<Entry>,
  width: Size,
}
  claim every entry in @entries {
    0 <= entry.label < @twins.labels.size and entry.direction.size == @width
  }

pub fn Multiples.new(rows: [[F64]], width: Size) -> Multiples {
  proved require every row in rows { row.size == width }
  claim result.twins.labels.size == rows.size

  twins = Twins.new(rows)
  (axis, second_axis) = (any_axis(width, seed: 1), any_axis(width, seed: 2))
  var keys = List<(F64, Int)>()
  for at, row in rows {
    invariant every pair in keys { 0 <= pair.1 < rows.size }

    if twins.labels[at] != at or row.all(feature => feature == 0.0) { continue }
    keys.push((careful_dot(direction_of(row), axis).abs(), at))
  }

  keys.sort_by(((key, _)) => key)
  var entries = List<Entry>()
  for at, (key, label) in keys {
    if (at > 0 and key - keys[at - 1].0 <= reach)
        or (at + 1 < keys.size and keys[at + 1].0 - key <= reach) {
      direction = direction_of(rows[label])
      second_key = careful_dot(direction, second_axis).abs()
      entries.push(Entry { label, key, second_key, direction })
    }
  }

  Multiples { twins, entries, width }
}

// It has no pattern that real features could share, and no feature is left out of it.
fn any_axis(width: Size, seed: Int) -> List<F64> {
  claim result.size == width

  var rng = random.new(seed)
  algebra.unit(List.filled_by(width, _ => (1.0 + rng.float()).copysign(rng.float() - 0.5)))
}

// Returns whether each row is one of these, or a multiple of one.
pub fn Multiples.flags_for(self, rows: [Int]) -> List<Bool> {
  proved require every row in rows { 0 <= row < @twins.labels.size }
  claim result.size == @twins.labels.size
  claim every row in rows { result[row] }

  var is_flagged = List.filled(@twins.labels.size, false)
  for row in rows { is_flagged[@twins.labels[row]] = true }
  @widen(edit is_flagged)
  @twins.labels.map(label => is_flagged[label])
}

// Given a flag for each twin label, also flags the multiples of those that are flagged.
fn Multiples.widen(self, edit is_flagged: [Bool]) {
  proved require is_flagged.size == @twins.labels.size
  claim every label in 0..@twins.labels.size {
    if (old is_flagged)[label] { is_flagged[label] }
  }

  flagged = @entries.filter(entry => is_flagged[entry.label])
  for entry in @entries {
    if is_flagged[entry.label] { continue }
    later = flagged[flagged.partition_point(other => entry.key - other.key > reach)..]
    close = later[..later.partition_point(other => other.key - entry.key <= reach)]
    is_flagged[entry.label] = close.any(other => {
      (entry.second_key - other.second_key).abs() <= reach
        and are_near(entry.direction, other.direction)
    })
  }
}

fn are_near(a: [F64], b: [F64]) -> Bool {
  require a.size == b.size

  var same = 0.0, opposite = 0.0
  for at in 0..a.size {
    same += (a[at] - b[at]).powi(2)
    opposite += (a[at] + b[at]).powi(2)
    if min(same, opposite) > most_distance * most_distance { return false }
  }

  true
}

// This is like `algebra.unit`, but its error doesn't grow with the number of features.
fn direction_of(row: [F64]) -> List<F64> {
  claim result.size == row.size

  var direction = algebra.unit(row)
  algebra.divide(edit direction, careful_dot(direction, direction).sqrt())
  direction
}

// Keeps what each addition rounds away, and adds it back at the end (Knuth's two-sum).
fn careful_dot(a: [F64], b: [F64]) -> F64 {
  require a.size == b.size

  var total = 0.0, lost = 0.0
  for at in 0..a.size {
    term = a[at] * b[at]
    sum = total + term
    added = sum - total
    lost += (total - (sum - added)) + (term - added)
    total = sum
  }

  total + lost
}
