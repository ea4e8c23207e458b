// The cases that visits were asked for with, and other small ones.

import random
import variety { Item, NumbersError, Pool, PoolError, SizeError, Visit }
import ./cases { expect_near, item }

fn items_a() -> List<Item> {
  [
    item([1.0, 0.0]),
    item([0.0, 1.0]),
    item([1.0, 1.0]),
    item([2.0, 0.0], 3.0),
    item([3.0, 4.0], 2.0),
  ]
}

fn over(total: F64, parts: [F64]) -> List<F64> { parts.map(part => part / total) }

test "a seen item is shut out, and so are its multiples" {
  pool = Pool.new(items_a())
  expect_near(Visit.new(pool, seen: [0]).chances(size: 1), over(6.0, [0.0, 1.0, 1.0, 0.0, 4.0]))
}

test "a seen item's twins are shut out even if the pool would never offer it" {
  rows = [[3.0, 0.0, 7.0], [3.0, -0.0, 7.0], [-9.0, 0.0, -21.0], [3.0, 1e-13, 7.0]]
  var items = rows.map(row => item(row))
  is_banned = each(false, true)
  if not is_banned { items[0].quality = 0.0 }
  pool = Pool.new(items, banned: if is_banned { [0] } else { [] })
  expect_near(Visit.new(pool, seen: [0]).chances(size: 1), [0.0, 0.0, 0.0, 1.0])
}

test "a visit's required and banned items join its pool's" {
  pool = Pool.new(items_a(), required: [3])
  visit = Visit.new(pool, banned: [1])
  expect_near(visit.chances(size: 2), over(153.0, [0.0, 0.0, 25.0, 153.0, 128.0]))
  expect Visit.new(pool, banned: [3]) fails PoolError.required_and_banned(3)
  expect Visit.new(pool, required: [0]) fails PoolError.required_too_alike(0)
}

test "a position that isn't in the pool is refused and named, in any list" {
  pool = Pool.new(items_a())
  missing = each(5, -1, Int.max_value(), Int.min_value())
  expect Visit.new(pool, required: [0, missing]) fails PoolError.no_such_item(missing)
  expect Visit.new(pool, banned: [0, missing]) fails PoolError.no_such_item(missing)
  expect Visit.new(pool, seen: [missing, 0]) fails PoolError.no_such_item(missing)
}

test "a visit refuses a list of random numbers that's short or has one out of range" {
  pool = Pool.new([item([1.0, 0.0]), item([0.0, 1.0])])
  visit = Visit.new(pool, seen: [0])
  expect visit.draw_with([0.4, 0.0]) == [1]
  expect visit.draw_with([0.6, 0.0, 0.5]) == []
  expect visit.draw_with([0.4]) fails NumbersError.too_few_numbers(2)
  expect visit.draw_with([0.4, each(1.0, -0.1, F64.nan())]) fails NumbersError.bad_number(1)
  expect visit.draw_with([0.4, 0.0], size: 2) fails SizeError.too_large(1)
}

test "a visit to a pool with no items has only the empty draw" {
  pool = Pool.new([])
  visit = Visit.new(pool)
  var rng = random.new(1)
  expect visit.draw(edit rng) == [] and visit.chances(size: 0) == []
}
