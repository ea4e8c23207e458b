test "a row whose weight is only rounding error is never proposed" {
  projection = Projection { ..Projection.new([], [], 4), weights: [1e-15, 0.5, 0.5, 1e-15] }
  expect projection.propose(0.0) == 1
  expect projection.propose(1.0.nextafter(0.0)) == 2
}
