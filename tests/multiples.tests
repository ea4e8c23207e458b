// Features that are multiples of each other but for rounding, as decimals and scaled copies are.

import random
import variety { Pool, Visit }
import ./cases { expect_near, item }

test "a decimal multiple of a seen or dismissed item is shut out, unless it's required" {
  multiple = each([0.3, 0.6, 0.9], [-0.3, -0.6, -0.9])
  pool = Pool.new([item([0.1, 0.2, 0.3]), item(multiple)])
  var rng = random.new(1)
  expect Visit.new(pool).swap(edit rng, [0], 0) fails :no_replacement
  expect Visit.new(pool, required: [1]).swap(edit rng, [0], 0) fails :no_replacement
  expect Visit.new(pool, seen: [0]).largest_size() == 0
  expect Visit.new(pool, required: [1], seen: [0]).draw(edit rng, size: 1) == [1]
}

test "a look-alike that's no multiple stays on offer" {
  rows = [[0.1, 0.2, 0.3], [0.3, 0.6, 0.9], [0.3, 0.2, 0.1], [0.1, 0.2, 0.300001]]
  pool = Pool.new(rows.map(row => item(row)))
  visit = Visit.new(pool, seen: [0])
  expect visit.largest_size() == 2
  expect_near(visit.chances(size: 1), [0.0, 0.0, 0.5, 0.5])
  expect_near(pool.chances(size: 1), [0.25; 4])
}

test "an embedding and its copy of length 1 shut each other out" {
  var rng = random.new(each(0..300))
  features = List.filled_by(128, _ => rng.normal())
  length = features.sum(x => x * x).sqrt()
  pool = Pool.new([item(features), item(features.map(x => x / length))])
  expect Visit.new(pool, seen: [each(0, 1)]).largest_size() == 0
}
