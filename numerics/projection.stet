// The second half of a draw is to pick one row for each chosen mode. A row's entries in those modes
// make a vector, and its weight is the squared distance of that from the rows picked so far (Hough
// and others, "Determinantal processes and independence", 2006).

import math
import ./algebra { add_scaled, divide, length, remove_parts }
import ./frame { magnification }
import ./spectrum { Mode }

// A weight this small can't be told from rounding error, so its row is never picked. The weights
// add up to the number of picks that are left, so this bounds the chance that a row loses.
const negligible = 1e-13

// How far rounding may have moved a row's entries, if no items are within the tolerance.
const shape_error = 1e-5

pub type Projection {
  shapes: List<[F64]>,
  pub readonly weights: List<F64>,
  // A row that was picked may have had no weight but for rounding error, which is magnified if it
  // lies along the difference of earlier picks.
  pub readonly is_doubtful: Bool,
  // What each pick added to the earlier ones, scaled to a length of 1.
  directions: List<List<F64>>,
  coordinates: List<List<F64>>,  // Each pick's parts along the directions, up to its own.
}
  claim every shape in @shapes { shape.size == @weights.size }
  claim every direction in @directions { direction.size == @shapes.size }
  claim @coordinates.size == @directions.size
    and every at, parts in @coordinates { parts.size == at + 1 }

// How many rows can still be proposed.
pub spec fn Projection.rows_left(self) -> Int { @weights.count(weight => weight > negligible) }

pub fn Projection.new(modes: [Mode], chosen: [Int], row_count: Size) -> Projection {
  proved require every index in chosen {
    0 <= index < modes.size and modes[index].shape.size == row_count
  }

  claim result.weights.size == row_count

  var shapes = List<[F64]>(), weights = List.filled(row_count, 0.0)
  for index in chosen {
    shapes.push(modes[index].shape)
    for row, entry in modes[index].shape { weights[row] += entry * entry }
  }

  Projection { shapes, weights, is_doubtful: false, directions: [], coordinates: [] }
}

// Returns a row, with a chance in proportion to its weight, given a random number from 0 to 1.
pub fn Projection.propose(self, number: F64) -> Int {
  claim 0 <= result < @weights.size and @weights[result] > negligible

  var left = number * math.sum(@weights)
  for row, weight in @weights {
    left -= weight
    if left < 0.0 and weight > negligible { return row }
  }

  // Rounding can leave a little over when the number is close to 1.
  @weights.find_last_where(weight => weight > negligible) else no_row_is_left()
}

// The weights add up to at least 1 unless the arithmetic has gone wrong. That isn't proved, so this
// panic has a function of its own, for claims to name.
pub fn no_row_is_left() -> never { panic("a mode is left, but no row") }

// Picks a row, which lowers the weights of the rows that are like it, and takes its own to 0.
pub fn Projection.pick(edit self, row: Int) {
  require 0 <= row < @weights.size
  claim @weights.size == old @weights.size and @rows_left() <= (old self).rows_left()

  var direction = List.filled(@shapes.size, 0.0)
  for index, shape in @shapes { direction[index] = shape[row] }
  parts = remove_parts(edit direction, @directions)
  leftover = length(direction)
  divide(edit direction, leftover)
  if leftover <= shape_error * (1.0 + magnification(parts, @coordinates)) { @is_doubtful = true }

  var overlaps = List.filled(@weights.size, 0.0)
  for index, shape in @shapes { add_scaled(edit overlaps, direction[index], shape) }
  for at, overlap in overlaps {
    invariant every other, weight in @weights {
      (old @weights)[other] > negligible or not (weight > negligible)
    }

    @weights[at] -= overlap * overlap
  }

  @directions.push(direction)
  @coordinates.push(parts + [leftover])
}

// Keeps a row from being proposed again.
pub fn Projection.rule_out(edit self, row: Int) {
  require 0 <= row < @weights.size

  @weights[row] = 0.0
}
