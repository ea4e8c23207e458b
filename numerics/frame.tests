test "magnification adds up how much of each pivot's row is needed" {
  // [1, 1] is 4 of the second row, less 3 of the first.
  expect magnification([1.0, 1.0, 0.5], [[1.0], [1.0, 0.25]]) == 7.0
}
