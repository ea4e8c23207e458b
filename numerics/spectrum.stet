// Finds the eigenvalues and eigenvectors of the kernel, which is the matrix of dot products between
// the items' vectors. The kernel itself is never built, since it would be as wide as the item count
// and would round away any item whose quality is far below the best.
//
// The method is pivoted QR and then one-sided Jacobi rotations, which finds even the smallest
// eigenvalues accurately (Demmel and others, "Computing the singular value decomposition with high
// relative accuracy", 1999).

import math
import ./algebra { combine_all, divide, length, remove_parts }
import ./frame { Frame }
import ./twins { Quality }

// An eigenvalue and its eigenvector, which has a length of 1 and an entry for each of the frame's
// rows. Eigenvalues are squares of qualities, so only their logarithms are sure to fit in a float.
pub data Mode { log_strength: F64, shape: List<F64> }

// A column of a matrix whose rows are the items' vectors, divided by a scale of its own.
type Column { log_scale: F64, entries: List<F64> }

// Two columns count as perpendicular once the cosine of their angle is below this.
const max_cosine = 1e-14

// This is taken off the logarithm of a doubtful leftover's length, which puts it far behind any
// other, whatever their qualities. Setting it to zero instead could lower the largest size.
const doubt_penalty = 2_000.0

// The kernel as a column for each of its modes. That's half the work of finding the modes, and it
// settles how many there are.
pub type Factors { columns: List<Column>, pub readonly row_count: Size }
  claim all_have_size(@columns, @row_count)

// There's a mode for each direction that's left in the frame, which has a row for each quality.
pub fn Factors.new(take frame: Frame, qualities: [Quality]) -> Factors {
  require qualities.size == frame.rows.size
  claim result.mode_count() <= old frame.width - old frame.rank
  claim result.row_count == qualities.size

  Factors { columns: weighted_columns(frame, qualities), row_count: qualities.size }
}

pub fn Factors.mode_count(self) -> Int { @columns.size }

// This is roughly half the weakest mode's `log_strength`.
pub fn Factors.least_log_length(self) -> F64 {
  @columns.map(column => column.log_scale + length(column.entries).ln()).min() else F64.infinity()
}

pub fn Factors.modes(take self) -> List<Mode> {
  claim result.size == (old self).mode_count()
  claim every mode in result { mode.shape.size == old @row_count }

  Factors { columns, row_count } = take self
  (basis, small) = shorten(columns)
  rotated = perpendicular(small)
  sizes = rotated.map(column => length(column.entries))
  mixes = List.filled_by(rotated.size, at => rotated[at].entries.map(entry => entry / sizes[at]))
  var shapes = combine_all(basis.map(direction => direction[..]), mixes, row_count)

  var modes = List<Mode>()
  for at, shape in take shapes {
    modes.push(Mode { log_strength: 2.0 * (rotated[at].log_scale + sizes[at].ln()), shape })
  }

  modes
}

// Takes each direction from the row whose leftover times its quality is longest, and scales the
// column by that. So each column has a 1 in its pivot's row and nothing larger, and later columns
// have a 0 there.
fn weighted_columns(take frame: Frame, qualities: [Quality]) -> List<Column> {
  require qualities.size == frame.rows.size
  claim result.size <= old frame.width - old frame.rank
  claim all_have_size(result, qualities.size)

  logs = qualities.map(quality => quality.ln())
  var columns = List<Column>()
  for _ in frame.rank..frame.width {
    log_lengths = List.filled_by(logs.size, row => {
      penalty = if frame.is_doubtful[row] { doubt_penalty } else { 0.0 }
      logs[row] + frame.leftovers[row].ln() - penalty
    })

    pivot = log_lengths.find_max_by(log_length => log_length) else break
    if frame.leftovers[pivot] == 0.0 { break }

    at = frame.rank
    was_doubtful = copy frame.is_doubtful
    frame.add_direction(pivot)
    entries = List.filled_by(qualities.size, row => {
      if was_doubtful[row] and not was_doubtful[pivot] { return 0.0 }

      // A row that's used up may be so much better than the pivot that their ratio overflows.
      ratio = frame.rows[row][at] / frame.rows[pivot][at]
      if ratio == 0.0 { 0.0 } else { ratio * qualities[row].over(qualities[pivot]) }
    })

    columns.push(Column { log_scale: log_lengths[pivot], entries })
  }

  columns
}

// Returns a basis for the columns, and the columns in that basis. They then have an entry for each
// direction and not for each item, which makes them much cheaper to rotate.
fn shorten(take columns: List<Column>) -> (List<List<F64>>, List<Column>) {
  proved require columns.is_empty() or all_have_size(columns, columns[0].entries.size)
  claim result.0.size == old columns.size and result.1.size == old columns.size
  claim every direction in result.0 { direction.size == (old columns)[0].entries.size }
  claim all_have_size(result.1, old columns.size)

  count = columns.size
  var basis = List<List<F64>>(), small = List<Column>()

  // Starting from the last, each column's 1 is where the basis has only zeros, so none vanishes.
  while columns.pop() is some(column) {
    var direction = column.entries
    var entries = remove_parts(edit direction, basis)
    size = length(direction)
    divide(edit direction, size)
    basis.push(direction)
    entries.push(size)
    entries.grow_to(count, 0.0)
    small.push(Column { log_scale: column.log_scale, entries })
  }

  small.reverse()
  (basis, small)
}

// Rotates pairs of columns until all are perpendicular, which leaves the kernel as it was. The
// columns have to be in order of falling scale.
fn perpendicular(take columns: List<Column>) -> List<Column> {
  proved require all_have_size(columns, columns.size)
  claim result.size == old columns.size and all_have_size(result, result.size)

  var squares = columns.map(column => math.dot(column.entries, column.entries))

  // It converges quadratically, in about 10 sweeps.
  for _ in 0..100 {
    var is_done = true
    for second in 1..columns.size {
      for first in 0..second {
        overlap = math.dot(columns[first].entries, columns[second].entries)
        if overlap.abs() <= max_cosine * squares[first].sqrt() * squares[second].sqrt() { continue }
        is_done = false
        columns.edit_two(first, second, (edit a, edit b) => {
          rotate(edit a, edit b, squares[first], squares[second], overlap)
          squares[first] = math.dot(a.entries, a.entries)
          squares[second] = math.dot(b.entries, b.entries)
        })
      }
    }

    if is_done { return columns }
  }

  rotations_did_not_converge()
}

// Convergence isn't proved, so this panic has a function of its own, for claims to name.
pub fn rotations_did_not_converge() -> never { panic("the Jacobi rotations didn't converge") }

// Makes two columns perpendicular, given their entries' dot products. This is Jacobi's rotation
// with its tangent divided by the ratio of the scales, so that it still works if that ratio rounds
// to 0.
simd fn rotate(edit a: Column, edit b: Column, a_square: F64, b_square: F64, overlap: F64) {
  require a.entries.size == b.entries.size

  ratio = (b.log_scale - a.log_scale).exp()
  gap = (ratio * ratio * b_square - a_square) / (2.0 * overlap)
  slope = 1.0 / (gap + gap.hypot(ratio).copysign(gap))
  cosine = 1.0 / (1.0 + (slope * ratio).powi(2)).sqrt()  // The tangent is at most 1.
  into_a = cosine * slope * ratio * ratio
  into_b = cosine * slope
  for at in 0..a.entries.size {
    (x, y) = (a.entries[at], b.entries[at])
    a.entries[at] = cosine * x - into_a * y
    b.entries[at] = cosine * y + into_b * x
  }
}

spec fn all_have_size(columns: [Column], size: Int) -> Bool {
  every column in columns { column.entries.size == size }
}
