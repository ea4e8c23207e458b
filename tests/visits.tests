// The cases that visits were asked for with, and other small ones.

import random
import variety { Item, NumbersError, Pool, PoolError, RecentError, SizeError, Visit }
import ./expectations { expect_frequencies, expect_near }
import ./model { Subset }
import ./samples { axes_and_diagonals, five_in_a_plane, item, over, subset }

test "a seen item is shut out, and so are its multiples" {
  pool = Pool.new(five_in_a_plane())
  expect_near(Visit.new(pool, seen: [0]).chances(size: 1), over(6.0, [0.0, 1.0, 1.0, 0.0, 4.0]))
}

test "a seen item's twins are shut out even if the pool would never offer it" {
  rows = [[3.0, 0.0, 7.0], [3.0, -0.0, 7.0], [-9.0, 0.0, -21.0], [3.0, 1e-13, 7.0]]
  var items = rows.map(row => item(row))
  is_banned = each(false, true)
  if not is_banned { items[0].quality = 0.0 }
  pool = Pool.new(items, banned: if is_banned { [0] } else { [] })
  expect_near(Visit.new(pool, seen: [0]).chances(size: 1), [0.0, 0.0, 0.0, 1.0])
}

test "a recent item pushes away its look-alikes, even if it's banned" {
  pool = Pool.new(five_in_a_plane(), banned: if each(false, true) { [0] } else { [] })
  visit = Visit.new(pool, seen: [0], recent: 1)
  expect_near(visit.chances(size: 1), over(203.0, [0.0, 50.0, 25.0, 0.0, 128.0]))
  expect_near(visit.chances(), over(253.0, [0.0, 50.0, 25.0, 0.0, 128.0]))

  var rng = random.new(1)
  subsets = [subset([], 50.0), subset([1], 50.0), subset([2], 25.0), subset([4], 128.0)]
  expect_frequencies(subsets, () => visit.draw(edit rng))
}

test "a recent item whose features are all 0 pushes nothing away" {
  pool = Pool.new([item([0.0, 0.0]), item([1.0, 0.0]), item([0.0, 1.0])])
  visit = Visit.new(pool, seen: [0], recent: 1)
  expect visit.largest_size() == 2
  expect_near(visit.chances(), [0.0, 0.5, 0.5])
}

test "pushing never costs a page" {
  pool = Pool.new(five_in_a_plane())
  visit = Visit.new(pool, seen: [0], recent: 1)
  var rng = random.new(1)
  expect visit.largest_size() == 2
  expect visit.draw(edit rng, size: 3) fails :too_large(2)
  expect_near(visit.chances(size: 2), over(101.0, [0.0, 97.0, 29.0, 0.0, 76.0]))

  subsets = [subset([1, 2], 25.0), subset([1, 4], 72.0), subset([2, 4], 4.0)]
  expect_frequencies(subsets, () => visit.draw(edit rng, size: 2))
}

test "the oldest entries stop pushing first, and only as many as have to" {
  pool = Pool.new(axes_and_diagonals())
  visit = Visit.new(pool, seen: [0, 1], recent: each(3, Int.max_value()))
  expect_near(visit.chances(size: 1), over(3.0, [0.0, 0.0, 2.0, 0.0, 1.0]))
  expect_near(visit.chances(size: 2), over(5.0, [0.0, 0.0, 4.0, 3.0, 3.0]))

  other = Visit.new(pool, seen: each([1, 0].list(), [0, 1, 0].list()), recent: 3)
  expect_near(other.chances(size: 2), over(3.0, [0.0, 0.0, 2.0, 3.0, 1.0]))

  var rng = random.new(each(0..10))
  expect visit.draw(edit rng, size: 3) == [2, 3, 4] and other.draw(edit rng, size: 3) == [2, 3, 4]
}

test "a required item appears even if it was seen, and pushing items may be like it" {
  pool = Pool.new(five_in_a_plane())
  visit = Visit.new(pool, required: [3], seen: [0, 3], recent: 2)
  var rng = random.new(1)
  expect_near(visit.chances(size: 2), over(203.0, [0.0, 50.0, 25.0, 203.0, 128.0]))
  expect visit.draw(edit rng, size: 1) == [3]
  expect visit.draw(edit rng, size: 0) fails :too_small(1)
}

test "a visitor who has seen everything gets nothing, and the pool and other visits are as they were" {
  pool = Pool.new(five_in_a_plane())
  earlier = Visit.new(pool, seen: [0])
  visit = Visit.new(pool, seen: [0, 1, 2, 4], recent: 4)
  var rng = random.new(1)
  expect visit.largest_size() == 0
  expect visit.draw(edit rng) == []
  expect visit.draw(edit rng, size: 1) fails :too_large(0)
  expect_near(pool.chances(size: 1), over(16.0, [1.0, 1.0, 1.0, 9.0, 4.0]))
  expect_near(earlier.chances(size: 1), over(6.0, [0.0, 1.0, 1.0, 0.0, 4.0]))
}

test "a negative recent is refused" {
  pool = Pool.new(five_in_a_plane())
  recent = each(-1, Int.min_value())
  expect Visit.new(pool, recent: recent) fails RecentError.negative_recent(recent)
  expect "{RecentError.negative_recent(-1)}" == "recent has to be 0 or more, not -1"
}

test "a visit's required and banned items join its pool's" {
  pool = Pool.new(five_in_a_plane(), required: [3])
  visit = Visit.new(pool, banned: [1])
  expect_near(visit.chances(size: 2), over(153.0, [0.0, 0.0, 25.0, 153.0, 128.0]))
  expect Visit.new(pool, banned: [3]) fails PoolError.required_and_banned(3)
  expect Visit.new(pool, required: [0]) fails PoolError.required_too_alike(0)
}

test "a position that isn't in the pool is refused and named, in any list" {
  pool = Pool.new(five_in_a_plane())
  missing = each(5, -1, Int.max_value(), Int.min_value())
  expect Visit.new(pool, required: [0, missing]) fails PoolError.no_such_item(missing)
  expect Visit.new(pool, banned: [0, missing]) fails PoolError.no_such_item(missing)
  expect Visit.new(pool, seen: [missing, 0]) fails PoolError.no_such_item(missing)
}

test "a visit refuses a list of random numbers that's short or has one out of range" {
  pool = Pool.new([item([1.0, 0.0]), item([0.0, 1.0])])
  visit = Visit.new(pool, seen: [0])
  expect visit.draw_with([0.4, 0.0]) == [1]
  expect visit.draw_with([0.6, 0.0, 0.5]) == []
  expect visit.draw_with([0.4]) fails NumbersError.too_few_numbers(2)
  expect visit.draw_with([0.4, each(1.0, -0.1, F64.nan())]) fails NumbersError.bad_number(1)
  expect visit.draw_with([0.4, 0.0], size: 2) fails SizeError.too_large(1)
}

test "a pool and a visit both refuse a bad random number that they wouldn't use" {
  pool = Pool.new([item([1.0])])
  visit = Visit.new(pool)
  expect pool.draw_with([0.4, 0.0]) == [0] and visit.draw_with([0.4, 0.0]) == [0]
  expect pool.draw_with([0.4, 0.0, 1.0]) fails NumbersError.bad_number(2)
  expect visit.draw_with([0.4, 0.0, 1.0]) fails NumbersError.bad_number(2)
}

test "a visit to a pool with no items has only the empty draw" {
  pool = Pool.new([])
  visit = Visit.new(pool)
  var rng = random.new(1)
  expect visit.draw(edit rng) == [] and visit.chances(size: 0) == []
}

test "a visit is exact when it shuts out or pushes away items that are far better than the rest" {
  best = each(1e3, 1e5, 1e8, 1e20, F64.max_value())
  pool = Pool.new([
    item([3.0, 4.0, 0.0], best),
    item([0.0, 0.0, 1.0], best),
    item([3.0, 4.0, 5.0], best),
    item([1.0, 0.0, 0.0]),
    item([0.0, 1.0, 0.0]),
  ])
  expect_near(Visit.new(pool, banned: [0, 1, 2]).chances(size: 1), [0.0, 0.0, 0.0, 0.5, 0.5])
  expect_near(
    Visit.new(pool, seen: [0, 1], recent: 2).chances(size: 1),
    over(25.0, [0.0, 0.0, 0.0, 16.0, 9.0]),
  )
}

test "a visit's largest size is a new pool's, even where the tolerance decides it" {
  pool = Pool.new([item([1.0, 0.0]), item([1.0, 0.9e-9]), item([1.0, -0.9e-9])])
  expect pool.largest_size() == 1 and Pool.new(pool.items, banned: [0]).largest_size() == 2
  expect Visit.new(pool, banned: [0]).largest_size() == 2
}

test "pushing doesn't take a draw past the largest size, even where the tolerance decides it" {
  rows = [[1.0, 0.0, 0.0], [1.0, 0.9e-9, 0.0], [1.0, -0.9e-9, 0.0], [1.0, 1.0, 1.0]]
  pool = Pool.new(rows.map(row => item(row, 1e30)))
  visit = Visit.new(pool, seen: [3], recent: 1)
  var rng = random.new(1)
  expect visit.largest_size() == 1 and visit.draw(edit rng).size == 1
}
