import random

test "the eigenvectors are perpendicular, and the matrix only stretches them" (seed: Int) {
  var rng = random.new(seed)
  (size, kind, scale) = (rng.below(25), rng.below(4), 10.0.pow(-20.0 * rng.float().powi(2)))
  rows = List.filled_by(size, row => List.filled_by(row + 1, at => {
    base = if at == row { 1.0 } else { 0.0 }
    base
      + scale * match kind {
        0 => rng.normal() / 10.0
        1 => 0.04  // All but one of the eigenvalues are the same.
        2 => if rng.chance(0.1) { 0.25 } else { 0.0 }
        else => if at + 1 == row { 10.0.pow(-20.0 * rng.float()) } else { 0.0 }
      }
  }))

  (values, turn) = eigenvalues(rows)
  axes = List.filled_by(size, axis => List.filled_by(size, at => F64(Int(at == axis))))
  vectors = turn.apply(axes.map(axis => axis[..]))
  for index, vector in vectors {
    for row in 0..size {
      whole_row = List.filled_by(size, at => rows[max(row, at)][min(row, at)])
      expect (math.dot(whole_row, vector) - values[index] * vector[row]).abs() < 1e-14
      expect (math.dot(vector, vectors[row]) - axes[index][row]).abs() < 1e-14
    }
  }
}
