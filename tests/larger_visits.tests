// Visits to pools that are too large for the model, compared with new pools.

import random
import variety { Pool, Visit }
import ./cases { expect_near }
import ./larger { Kind, items_of }

test "with nothing seen, a visit to any kind of pool answers as a new pool does" {
  var rng = random.new(1)
  pool = Pool.new(items_of(each(Kind.all), each(0.0, 0.35, 3.0, 30.0), edit rng), banned: [1])
  visit = Visit.new(pool, required: [7], banned: [8, 9, 48])
  joined = Pool.new(pool.items, required: [7], banned: [1, 8, 9, 48])
  expect visit.largest_size() == joined.largest_size()
  for size in [none, some(2), some(joined.largest_size())] {
    expect_near(visit.chances(size), joined.chances(size))
  }
}

test "as many of the latest entries as leave room weigh the rest as if they were required" {
  var rng = random.new(1)
  pool = Pool.new(items_of(:scattered, each(0.0, 0.35, 3.0, 30.0), edit rng))
  seen = List.filled_by(50, at => at)
  (recent, size) = each((10, 10), (30, 10), (31, 10), (50, 1), (50, 40))
  pushing = seen.last_items(min(recent, 40 - size))
  var expected =
    Pool.new(pool.items, pushing, seen[..50 - pushing.size]).chances(pushing.size + size)
  expected[..50].fill(0.0)
  expect_near(Visit.new(pool, seen: seen, recent: recent).chances(size), expected)
}

test "a visitor can page through a pool until nothing is left, and never sees a twin" {
  var rng = random.new(2)
  items = items_of(each(Kind.all), each(0.35, 30.0), edit rng)[..60].list()
  pool = Pool.new(items + items)
  var seen = List<Int>()
  loop {
    visit = Visit.new(pool, seen: seen, recent: 10)
    if visit.largest_size() == 0 { break }
    size = min(10, visit.largest_size())
    page = visit.draw_with(cases.edgy_numbers(edit rng, visit.numbers_needed()), size)
    expect page.size == size
    seen += page
  }

  distinct = Set.of(items.map(item => item.features.map(feature => feature.bits())))
  expect seen.size == distinct.size and Set.of(seen.map(at => at % 60)).size == seen.size
}
