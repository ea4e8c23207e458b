// Visits to pools that are too large for the model, compared with new pools.

import cores
import random
import variety { Pool, Visit }
import ./expectations { expect_near }
import ./generators { edgy_numbers }
import ./samples { Kind, item, items_of, leaning_items }

test "with nothing seen, a visit to any kind of pool answers as a new pool does" {
  var rng = random.new(1)
  pool = Pool.new(items_of(each(Kind.all), each(0.0, 0.35, 3.0, 30.0), edit rng), banned: [1])
  visit = Visit.new(pool, required: [7], banned: [8, 9, 48])
  joined = Pool.new(pool.items, required: [7], banned: [1, 8, 9, 48])
  expect visit.largest_size() == joined.largest_size()
  for size in [none, some(2), some(joined.largest_size())] {
    expect_near(visit.chances(size), joined.chances(size))
  }
}

test "as many of the latest entries as leave room weigh the rest as if they were required" {
  var rng = random.new(1)
  pool = Pool.new(items_of(:scattered, each(0.0, 0.35, 3.0, 30.0), edit rng))
  seen = List.filled_by(50, at => at)
  (recent, size) = each((10, 10), (30, 10), (31, 10), (50, 1), (50, 40))
  pushing = seen.last_items(min(recent, 40 - size))
  var expected =
    Pool.new(pool.items, pushing, seen[..50 - pushing.size]).chances(pushing.size + size)
  expected[..50].fill(0.0)
  expect_near(Visit.new(pool, seen: seen, recent: recent).chances(size), expected)
}

test "a visitor can page through a pool until nothing is left, and never sees a twin" {
  var rng = random.new(2)
  items = items_of(each(Kind.all), each(0.35, 30.0), edit rng)[..60].list()
  pool = Pool.new(items + items)
  var seen = List<Int>()
  loop {
    visit = Visit.new(pool, seen: seen, recent: 10)
    if visit.largest_size() == 0 { break }
    size = min(10, visit.largest_size())
    page = visit.draw_with(edgy_numbers(edit rng, visit.numbers_needed()), size)
    expect page.size == size
    seen += page
  }

  distinct = Set.of(items.map(item => item.features.map(feature => feature.bits())))
  expect seen.size == distinct.size and Set.of(seen.map(at => at % 60)).size == seen.size
}

test "a draw of the largest size works when leaning items push" {
  items = leaning_items(140, each(0.48, 0.506))
  pool = Pool.new(items + items)
  visit = Visit.new(pool, seen: List.filled_by(20, at => 7 * at), recent: 20)
  var rng = random.new(1)
  for size in [visit.largest_size() - 1, visit.largest_size()] {
    expect visit.draw(edit rng, size).size == size
  }
}

fn page_for(pool: Pool, visitor: Int) -> List<Int> {
  var rng = random.new(visitor)
  seen = List.filled_by(20, _ => rng.below(100))
  Visit.new(pool, [100 + visitor], [110 + visitor], seen, recent: 10).draw(edit rng, size: 10)
}

test "visitors who share a pool at the same time get the pages that they would alone" {
  var rng = random.new(1)
  items = items_of(:scattered, 0.35, edit rng)
  pool = Pool.new(items)
  visitors = [0, 1, 2, 3]
  alone = visitors.map(visitor => page_for(Pool.new(items), visitor))
  expect cores.map(visitors, visitor => page_for(pool, visitor)) == alone
  expect pool.chances() == Pool.new(items).chances()
}

fn swap_for(visit: Visit, dismissed: Int) -> List<Int> {
  var rng = random.new(dismissed)
  visit.swap(edit rng, [3, 0, 2, 1], dismissed)
}

test "swaps that share a visit at the same time give what they would alone, and don't change it" {
  var rng = random.new(1)
  pool = Pool.new(items_of(:scattered, 0.35, edit rng))
  visit = Visit.new(pool, seen: [8, 9], recent: 1)
  taps = [0, 1, 2, 3]
  alone = taps.map(at => swap_for(Visit.new(pool, seen: [8, 9], recent: 1), at))
  expect cores.map(taps, at => swap_for(visit, at)) == alone
  expect visit.chances() == Visit.new(pool, seen: [8, 9], recent: 1).chances()
}

test "a visitor can dismiss items until none is left, and never sees one again, or its twin" {
  var rng = random.new(2)
  items = items_of(each(Kind.scattered, :clustered), each(0.35, 3.0, 30.0), edit rng)[..60].list()
  pool = Pool.new(items + items)
  var page = pool.draw(edit rng, size: 10), dismissed = List<Int>()
  loop {
    at = page[rng.below(10)]
    visit = Visit.new(pool, seen: dismissed, recent: 40)
    page = visit.swap(edit rng, page, at) catch :no_replacement { break }
    dismissed.push(at)
  }

  expect dismissed.size == 50 and Set.of((dismissed + page).map(at => at % 60)).size == 60
}

test "a visit may ban some of an item's twins and keep the others" {
  var rng = random.new(1)
  products = items_of(:scattered, 0.35, edit rng)
  items =
    List.filled_by(each(150, 360), at => item(products[at % 120].features, 1.0 + 4.0 * rng.float()))
  banned = rng.sample(List.filled_by(items.size, at => at), 60)
  pool = Pool.new(items)
  expect_near(
    Visit.new(pool, banned: banned).chances(size: 10),
    Pool.new(items, banned: banned).chances(size: 10),
  )
}

// In this order each item seems to add a direction, but by their qualities one doesn't.
test "a visit matches a new pool when leaning items only seem to be independent" {
  set_time_limit(120s)
  var items = leaning_items(260, 0.125) + [item(List.filled(261, 0.0))]
  for at in 0..items.size { items[at].quality = 1.0 + 0.01 * F64(at) }
  joined = Pool.new(items, banned: [261])
  pool = Pool.new(items)
  visit = Visit.new(pool, banned: [261])
  expect visit.largest_size() == joined.largest_size()
  expect_near(visit.chances(size: 10), joined.chances(size: 10))
}
