// Pools in which an item is exactly a mix of two near twins and some other items. Its distance from
// their span is nothing but rounding error, which the twins magnify.

import variety { Pool }
import ./cases { expect_near, item }

test "the difference of required near twins is ruled out, even if another item is close to it" {
  rows = [[3e7, 7e7, 1e7], [3e7 + 1.0, 7e7, 1e7], [1e5, 1.0, 0.0], [1.0, 0.0, 0.0]]
  pool = Pool.new(rows.map(row => item(row)), required: [0, 1])
  expect_near(pool.chances(size: 3), [1.0, 1.0, 1.0, 0.0])
}

test "a mix of required near twins and a little of a third item doesn't join that item" {
  rows = [
    [1e7, 2e7, 7e7, 3e7],
    [1e7 + 1.0, 2e7, 7e7, 3e7],
    [0.0, 1.0, 0.0, 0.0],
    [1e5, 1.0, 0.0, 0.0],
    [1e7, 2e7, 7e7 + 1.0, 3e7],
  ]
  pool = Pool.new(rows.map(row => item(row)), required: [0, 1])
  expect_near(pool.chances(size: 4), [1.0, 1.0, 1.0, 0.0, 1.0], 1e-9)
}
