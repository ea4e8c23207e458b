test "what's left is perpendicular to the basis, even if nearly all of the vector was removed" {
  direction = unit([0.3, 0.7, 0.1])
  var vector = [0.3, 0.7, 0.1 + 1e-10]
  _ = remove_parts(edit vector, [direction])
  expect math.dot(unit(vector), direction).abs() < 1e-15
}

test "combining many at once gives what combining each does, past the first stretch too" {
  size = each(0, 1, 512, 1_025)
  vectors = List.filled_by(3, index => List.filled_by(size, at => F64(at + index).sin()))
  factor_lists = [[1.0, 2.0, 3.0].list(), [0.5, 0.0, -7.0].list()]
  expect combine_all(vectors.map(vector => vector[..]), factor_lists, size)
    == factor_lists.map(factors => combine(vectors, factors, size))
}
