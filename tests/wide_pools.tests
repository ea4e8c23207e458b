// Small pools with far more features than items, whose visits have shortcuts of their own.

import random
import variety { Item, Pool, Visit }
import ./expectations { expect_frequencies, expect_near }
import ./samples { item, over, subset }

// Returns an item of 12 features, of which the rest are 0.
fn wide_item(first_features: [F64], quality: F64 = 1.0) -> Item {
  item(List.filled_by(12, at => first_features.get(at) else 0.0), quality)
}

// Each has a direction of its own.
fn independent_items() -> List<Item> {
  [
    wide_item([1.0]),
    wide_item([1.0, 1.0]),
    wide_item([0.0, 1.0, 1.0]),
    wide_item([0.0, 0.0, 0.0, 1.0], 2.0),
  ]
}

test "a recent item pushes in a wide pool, even if the pool bans it" {
  pool = Pool.new(independent_items(), banned: if each(false, true) { [0] } else { [] })
  visit = Visit.new(pool, seen: [0], recent: 1)
  expect visit.largest_size() == 3
  expect_near(visit.chances(size: 1), over(11.0, [0.0, 1.0, 2.0, 8.0]))
  expect_near(visit.chances(size: 2), over(25.0, [0.0, 9.0, 17.0, 24.0]))
}

test "a dismissed item pushes in a wide pool" {
  pool = Pool.new(independent_items())
  visit = Visit.new(pool)
  var rng = random.new(1)
  pages = [subset([1, 2], 1.0), subset([1, 3], 8.0)]
  expect_frequencies(pages, () => visit.swap(edit rng, [1, 0], 0))
}

test "a wide pool's required item joins a visit's banned one" {
  pool = Pool.new(independent_items(), required: [0])
  visit = Visit.new(pool, banned: [3])
  expect visit.largest_size() == 3
  expect_near(visit.chances(size: 2), over(3.0, [3.0, 1.0, 2.0, 0.0]))
}

test "a recent item pushes, and stops when it has to, if one item is a mix of the others" {
  pool = Pool.new(independent_items() + [wide_item([1.0, 1.0, 1.0])])
  visit = Visit.new(pool, seen: [0], recent: 1)
  expect visit.largest_size() == 4
  expect_near(visit.chances(size: 1), over(37.0, [0.0, 3.0, 6.0, 24.0, 4.0]))
  expect_near(visit.chances(size: 4), [0.0, 1.0, 1.0, 1.0, 1.0])
}
