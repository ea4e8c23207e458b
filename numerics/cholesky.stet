// Cholesky's decomposition, for the dot products of columns that were perpendicular and of length 1
// until some of their rows were taken out. Its inverse makes them so again.

import math
import ./algebra { combine, divide }
import ./precise { Precise, Vector }

// The most that taking rows out may divide the directions' weights by, added up over them all.
// Errors grow by its root, which has no limit if that takes a direction away.
const most_growth = 1e8

pub data Decomposition {
  lower: List<Vector>,  // This triangle times its transpose gives the dot products.
  inverse: List<List<F64>>,
}

// Each row of the dot products stops at the diagonal. Returns none if the columns have lost all of
// some direction, or so much that the inverse can't be trusted.
pub fn decompose(overlaps: [List<Precise>]) -> Decomposition? {
  proved require every index, row in overlaps { row.size == index + 1 }
  claim if result is some(made) {
    made.lower.size == overlaps.size and every index, row in made.lower { row.size() == index + 1 }
  }

  claim if result is some(made) {
    made.inverse.size == overlaps.size and every row in made.inverse { row.size == overlaps.size }
  }

  // Both grow a row at a time, so no more work is done once the answer is none.
  var lower = List<Vector>(), inverse = List<List<F64>>(), growth = 0.0
  for row in overlaps {
    parts = next_lower_row(lower, row)
    mix = next_inverse_row(inverse, parts.values(), overlaps.size)

    // This also stops if the diagonal has a 0 or a NaN.
    growth += math.dot(mix, mix) - 1.0
    if not (growth <= most_growth) { return none }

    lower.push(parts)
    inverse.push(mix)
  }

  Decomposition { lower, inverse }
}

fn next_lower_row(lower: [Vector], overlaps: [Precise]) -> Vector {
  proved require overlaps.size == lower.size + 1
  proved require every index, row in lower { row.size() == index + 1 }
  claim result.size() == overlaps.size

  var parts = Vector.new([])
  for index, row in lower {
    parts.push(overlaps[index].minus(parts.dot(row)).over(row.at(index)))
  }

  parts.push(overlaps[lower.size].minus(parts.dot(parts)).sqrt())
  parts
}

fn next_inverse_row(inverse: [List<F64>], lower_row: [F64], size: Size) -> List<F64> {
  proved require lower_row.size == inverse.size + 1, inverse.size < size
  proved require every row in inverse { row.size == size }
  claim result.size == size

  diagonal = inverse.size
  var row = combine(inverse, lower_row[..diagonal], size)
  row[diagonal] = -1.0
  divide(edit row, -lower_row[diagonal])
  row
}
