// Draws in which the unlikeliest items are picked, which magnifies rounding errors the most.

import variety { Pool, Visit }
import ./cases { item }

test "the difference of near twins isn't drawn with both of them" {
  rows = [
    [0.0, 0.0, 0.0, 0.0],
    [4.0, 3.0, 1.0, 2.0],
    [-4.0, -2.0, -2.0, 2.0],
    [400_003.0, 299_999.0, 100_000.0, 199_996.0],
    [399_999.0, 299_997.0, 99_998.0, 199_998.0],
  ]
  pool = Pool.new(rows.map(row => item(row)))
  top = 0.9999999999999999
  numbers = [0.0, top, 0.0, top, top, top]
  expect pool.draw_with(numbers, size: 3) is [1, 2, 3] | [1, 2, 4] | [1, 3, 4]
  expect Visit.new(pool).draw_with(numbers, size: 3) is [1, 2, 3] | [1, 2, 4] | [1, 3, 4]
}
