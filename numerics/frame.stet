// Finds the directions that a list of vectors spans, one at a time. This is a QR decomposition by
// Householder reflections, in which the caller chooses the pivots.

import math
import ./algebra { add_scaled, length }

// A unit vector counts as a new direction only if it's further than this from the earlier ones.
pub const tolerance = 1e-9

// How far rounding may have moved a row.
const row_error = 1e-14

// In a flattened frame, a leftover this small is set to zero, so that a large quality can't magnify
// it into a direction of its own.
const flattened_noise = 1e-12

// The guess at a leftover's error can be too low, so a leftover is also suspect if it's less than
// this fraction of the row's latest coordinate. It's over twice `row_error / tolerance`.
const sharp_drop = 1e-4

pub type Mirror { pub readonly normal: List<F64>, factor: F64 }

pub fn Mirror.reflect(self, edit vector: [F64]) {
  proved require vector.size == @normal.size

  add_scaled(edit vector, @factor * math.dot(vector, @normal), @normal)
}

// The first `rank` entries of a row are its coordinates along the directions found so far. The rest
// are the part that those directions don't reach, and `leftovers` has that part's length.
pub type Frame {
  pub readonly rows: List<List<F64>>,
  pub readonly leftovers: List<F64>,
  pub readonly is_doubtful: List<Bool>,  // A row's leftover may be nothing but rounding error.
  pub readonly width: Size,
  pub readonly rank: Size,
  pub readonly mirrors: List<Mirror>,  // One for each direction.
  noise: F64,                          // A leftover this small is set to zero.
  errors: List<F64>,                   // A guess at the rounding error in each leftover.
  pivot_rows: List<List<F64>>,         // The coordinates of the row that each direction came from.
}
  claim @leftovers.size == @rows.size
    and @is_doubtful.size == @rows.size
    and @errors.size == @rows.size
  claim every row in @rows { row.size == @width }
  claim @rank <= @width and @pivot_rows.size == @rank
  claim every at, pivot_row in @pivot_rows { pivot_row.size == at + 1 }
  claim @mirrors.size == @rank
    and every at, mirror in @mirrors { mirror.normal.size == @width - at }
  // Rounding never leaves a leftover once the directions have run out.
  claim @rank < @width or every leftover in @leftovers { leftover == 0.0 }

// The rows must be no longer than 1. Setting a leftover to zero moves its row, so if the rows will
// be used as pivots in another frame, `noise` can't be more than `row_error`.
pub fn Frame.new(take rows: List<List<F64>>, width: Size, noise: F64 = row_error) -> Frame {
  proved require every row in rows { row.size == width }
  claim result.rows.size == old rows.size and result.width == width and result.rank == 0

  leftovers = rows.map(row => length(row))
  is_doubtful = List.filled(rows.size, false)
  errors = List.filled(rows.size, 0.0)
  Frame { rows, leftovers, is_doubtful, width, rank: 0, mirrors: [], noise, errors, pivot_rows: [] }
}

// Makes one row's leftover the next direction, by reflecting all the rows so that it lies along the
// next coordinate. That keeps every length and angle.
pub fn Frame.add_direction(edit self, pivot: Int) {
  require 0 <= pivot < @leftovers.size, @leftovers[pivot] != 0.0
  claim @rank == old @rank + 1 and @rows.size == old @rows.size

  var normal = copy @rows[pivot][@rank..]
  normal[0] += @leftovers[pivot].copysign(normal[0])
  factor = -2.0 / math.dot(normal, normal)
  mirror = Mirror { normal, factor }

  // If the pivot is a near twin of an earlier one, both their errors tilt the new direction.
  tilt = 2.0 * row_error / @leftovers[pivot]
  var suspects = List<Int>()
  for at in 0..@rows.size {
    if @leftovers[at] == 0.0 { continue }
    edit rest = @rows[at][@rank..]
    mirror.reflect(edit rest)
    @leftovers[at] = length(rest[1..])
    @errors[at] += tilt * rest[0].abs()
    if at == pivot or @leftovers[at] <= @noise {
      rest[1..].fill(0.0)
      @leftovers[at] = 0.0
    } else if @leftovers[at] <= max(@errors[at], sharp_drop * rest[0].abs())
        and not @is_doubtful[at] {
      suspects.push(at)
    }
  }

  @rank += 1
  @mirrors.push(mirror)
  @pivot_rows.push(@rows[pivot][..@rank])

  // Only these rows get the slow test. It corrects the guess, so one that passes is seldom tested
  // again.
  for at in suspects {
    @errors[at] = row_error * magnification(@rows[at], @pivot_rows)
    @is_doubtful[at] = @leftovers[at] <= @errors[at]
  }
}

// Returns how much of the pivots' rows it takes to make this row's coordinates. Their errors are
// magnified that much in its leftover, which is a lot if it lies along the difference of near
// twins.
pub fn magnification(row: [F64], pivot_rows: [List<F64>]) -> F64 {
  proved require pivot_rows.size <= row.size
  proved require every at, pivot_row in pivot_rows { pivot_row.size == at + 1 }

  var rest = copy row, total = 0.0
  for at, pivot_row in reverse pivot_rows {
    factor = rest[at] / pivot_row[at]
    add_scaled(edit rest[..at + 1], -factor, pivot_row)
    total += factor.abs()
  }

  total
}

// Adds directions until each of the first `count` rows is within the tolerance of them, and returns
// the rows that they came from. Taking the longest leftover each time keeps rounding errors small.
pub fn Frame.span_first(edit self, count: Size) -> List<Int> {
  require count <= @rows.size
  claim @rank == old @rank + result.size and @rows.size == old @rows.size
  claim every row in result { 0 <= row < count }

  var pivots = List<Int>()
  for _ in @rank..@width {
    pivot = @leftovers[..count].find_max_by(leftover => leftover) else break
    if @leftovers[pivot] <= tolerance { break }
    @add_direction(pivot)
    pivots.push(pivot)
  }

  pivots
}

// How many times over the pivots' rounding errors show in a row's leftover.
pub fn Frame.magnification_of(self, row: Int) -> F64 {
  require 0 <= row < @rows.size

  magnification(@rows[row], @pivot_rows)
}

// Whether rounding could account for all of a row's leftover.
pub fn Frame.is_mix(self, row: Int) -> Bool {
  require 0 <= row < @rows.size

  @leftovers[row] <= row_error * @magnification_of(row)
}

// The shortest leftover that a direction came from, or 1 if there are none.
pub fn Frame.least_pivot(self) -> F64 {
  var least = 1.0
  for at, pivot_row in @pivot_rows { least = min(least, pivot_row[at].abs()) }
  least
}

// Whether every row is so far inside the tolerance that other pivots would give the same rank.
pub fn Frame.is_clear(self) -> Bool { @leftovers.all(leftover => leftover <= tolerance / 100.0) }

// Whether every pivot was so far outside the tolerance that other rounding would keep it there.
pub fn Frame.is_firm(self) -> Bool { @least_pivot() >= tolerance * 100.0 }

// Whether the directions reach all of every row, but for rounding.
pub fn Frame.spans_all(self) -> Bool { @leftovers.all(leftover => leftover <= row_error) }

pub fn Frame.remove_first(edit self, count: Size) {
  require count <= @rows.size

  @rows.remove_range(0, count)
  @leftovers.remove_range(0, count)
  @is_doubtful.remove_range(0, count)
  @errors.remove_range(0, count)
}

// Returns a new frame of the rows' coordinates, without their leftovers.
pub fn Frame.flattened(take self) -> Frame {
  claim result.rows.size == old @rows.size and result.width == old @rank and result.rank == 0

  for edit row in @rows { row.truncate(@rank) }
  Frame.new(take @rows, @rank, flattened_noise)
}
