// Small operations on vectors of floats.

import math

pub fn length(vector: [F64]) -> F64 { math.dot(vector, vector).sqrt() }

// Adds `factor` times `other` to `vector`.
pub simd fn add_scaled(edit vector: [F64], factor: F64, other: [F64]) {
  require vector.size == other.size

  for at in 0..vector.size { vector[at] += factor * other[at] }
}

// Gives the same answer as two calls of `add_scaled`, in one pass.
simd fn add_two_scaled(edit vector: [F64], a_factor: F64, a: [F64], b_factor: F64, b: [F64]) {
  require vector.size == a.size, vector.size == b.size

  for at in 0..vector.size {
    vector[at] = vector[at] + a_factor * a[at] + b_factor * b[at]
  }
}

pub simd fn divide(edit vector: [F64], divisor: F64) {
  for edit entry in vector { entry /= divisor }
}

// Returns the vector scaled to a length of 1, or unchanged if it's all zeros.
pub fn unit(vector: [F64]) -> List<F64> {
  claim result.size == vector.size

  var scaled = copy vector, largest = 0.0
  for entry in vector {
    if entry.abs() > largest { largest = entry.abs() }
  }

  if largest > 0.0 {
    // This comes first, or the squares in the length could overflow or vanish.
    divide(edit scaled, largest)
    divide(edit scaled, length(scaled))
  }

  scaled
}

// Removes from `vector` its part along each of the `basis` vectors, which are perpendicular and of
// length 1. Returns how much of each was removed.
pub fn remove_parts(edit vector: [F64], basis: [List<F64>]) -> List<F64> {
  proved require every direction in basis { direction.size == vector.size }
  claim result.size == basis.size

  var parts = List.filled(basis.size, 0.0)

  // The second pass removes what rounding left behind in the first.
  for _ in 0..2 {
    for at, direction in basis {
      part = math.dot(vector, direction)
      add_scaled(edit vector, -part, direction)
      parts[at] += part
    }
  }

  parts
}

// Returns the sum of each vector times its factor.
pub fn combine(vectors: [List<F64>], factors: [F64], size: Size) -> List<F64> {
  proved require factors.size == vectors.size, every vector in vectors { vector.size == size }
  claim result.size == size

  var total = List.filled(size, 0.0)
  for at, vector in vectors { add_scaled(edit total, factors[at], vector) }
  total
}

// Does what `combine` does for each list of factors. It works on a short stretch of the vectors at
// a time, so they're read from memory just once.
pub fn combine_all(vectors: [[F64]], factor_lists: [List<F64>], size: Size) -> List<List<F64>> {
  proved require every factors in factor_lists { factors.size == vectors.size }
  proved require every vector in vectors { vector.size == size }
  claim result.size == factor_lists.size and every total in result { total.size == size }

  var totals = List.filled(factor_lists.size, List.filled(size, 0.0))
  for start in 0..size by 512 {
    end = min(start + 512, size)
    for index, factors in factor_lists {
      edit total = totals[index][start..end]
      for at in 1..vectors.size by 2 {
        (a, b) = (vectors[at - 1][start..end], vectors[at][start..end])
        add_two_scaled(edit total, factors[at - 1], a, factors[at], b)
      }

      if vectors.size % 2 == 1 {
        add_scaled(edit total, factors[vectors.size - 1], vectors[vectors.size - 1][start..end])
      }
    }
  }

  totals
}
