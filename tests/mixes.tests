// Pools in which an item is exactly a mix of two near twins and some other items. Its distance from
// their span is nothing but rounding error, which the twins magnify.

import random
import variety { Pool }
import ./expectations { expect_fair_verdict, expect_near }
import ./generators { twins_and_mixes }
import ./model { Whole }
import ./samples { item }

test "the difference of required near twins is ruled out, even if another item is close to it" {
  // At 1e5, item 2's own distance from the twins' span is too small to be told from rounding error.
  // Both items then stay in the running, by the distances that were worked out for them.
  (first, tolerance) = each((2e4, 1e-10), (1e5, 1e-6))
  rows = [[3e7, 7e7, 1e7], [3e7 + 1.0, 7e7, 1e7], [first, 1.0, 0.0], [1.0, 0.0, 0.0]]
  pool = Pool.new(rows.map(row => item(row)), required: [0, 1])
  expect_near(pool.chances(size: 3), [1.0, 1.0, 1.0, 0.0], tolerance)
}

test "a mix of required near twins and a little of a third item doesn't join that item" {
  rows = [
    [1e7, 2e7, 7e7, 3e7],
    [1e7 + 1.0, 2e7, 7e7, 3e7],
    [0.0, 1.0, 0.0, 0.0],
    [1e5, 1.0, 0.0, 0.0],
    [1e7, 2e7, 7e7 + 1.0, 3e7],
  ]
  pool = Pool.new(rows.map(row => item(row)), required: [0, 1])
  expect_near(pool.chances(size: 4), [1.0, 1.0, 1.0, 0.0, 1.0], 1e-9)
}

test "a mix is ruled out even if no one step takes it sharply nearer to the span" {
  // Item 4 is 10,000 times the twins' difference, plus item 3.
  rows = [
    [7e8, -7e8, -2e8, 9e8],
    [7e8 + 2.0, -7e8 + 1.0, -2e8 - 6.0, 9e8 + 5.0],
    [2_000_393.0, 1_000_804.0, -5_999_304.0, 5_000_699.0],
    [4.0, 8.0, 7.0, 7.0],
    [20_004.0, 10_008.0, -59_993.0, 50_007.0],
    [7e8 - 7.0, -7e8 - 4.0, -2e8, 9e8 + 8.0],
  ]
  chances = Pool.new(rows.map(row => item(row, 1e30)), required: [0, 1]).chances()
  expect chances[3] + chances[4] <= 1.0 + 1e-10
}

// The qualities are so high that any rounding error that passes for volume will be drawn.
test "a draw of free size has some volume, whatever is mixed with required near twins" (seed: Int) {
  var rng = random.new(seed)
  for _ in 0..5 {
    wholes = twins_and_mixes(edit rng).map(features => Whole { quality: 1e30, features })
    expect_fair_verdict(wholes, [0, 1])
    pool = Pool.new(model.as_items(wholes), required: [0, 1]) catch :required_too_alike(_) {
      continue
    }

    drawn = pool.draw(edit rng)
    expect model.squared_volume(drawn.map(at => wholes[at].features)) > 0.0
  }
}
