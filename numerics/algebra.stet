// Small operations on vectors of floats.

import math

pub fn length(vector: [F64]) -> F64 { math.dot(vector, vector).sqrt() }

// Adds `factor` times `other` to `vector`.
pub simd fn add_scaled(edit vector: [F64], factor: F64, other: [F64]) {
  require vector.size == other.size

  for at in 0..vector.size { vector[at] += factor * other[at] }
}

pub simd fn divide(edit vector: [F64], divisor: F64) {
  for edit entry in vector { entry /= divisor }
}

// Returns the vector scaled to a length of 1, or unchanged if it's all zeros.
pub fn unit(vector: [F64]) -> List<F64> {
  var scaled = copy vector, largest = 0.0
  for entry in vector { largest = max(largest, entry.abs()) }
  if largest > 0.0 {
    // This comes first, or the squares in the length could overflow or vanish.
    divide(edit scaled, largest)
    divide(edit scaled, length(scaled))
  }

  scaled
}
