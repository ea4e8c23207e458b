import random
import ./algebra

test "a dot product, its root and a quotient keep over 22 decimal places" (seed: Int) {
  var rng = random.new(seed)
  values = algebra.unit(List.filled_by(rng.between(1, 300), _ => rng.normal())).map(x => 0.9 * x)
  square = Vector.new(values).dot(Vector.new(values))

  var error = math.ExactSum.new()
  error.add_dot(values, values)
  error.add_all([-square.coarse, -square.fine])
  expect error.value().abs() < 1e-22
  expect square.over(square.sqrt()).minus(square.sqrt()).value().abs() < 1e-22
}
