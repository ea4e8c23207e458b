test "what's left is perpendicular to the basis, even if nearly all of the vector was removed" {
  direction = unit([0.3, 0.7, 0.1])
  var vector = [0.3, 0.7, 0.1 + 1e-10]
  _ = remove_parts(edit vector, [direction])
  expect math.dot(unit(vector), direction).abs() < 1e-15
}
