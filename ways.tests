// Which visits take a shortcut. Paging through the generated catalogs should never have to start
// again from the items.

import ./tests/expectations { expect_near }
import ./tests/model { Request, Whole }
import ./tests/samples { rated_items }

fn Visit.is_quick(self) -> Bool { @all_pushing.way is not :items(_) }

test "an ordinary visit works from its pool's summary" {
  pool = Pool.new(rated_items(each(12, 7)), required: [0])
  seen = List.filled_by(100, at => 100 + at)
  expect Visit.new(pool, [1, 2], [3, 4], seen, recent: each(0, 3, 100)).is_quick()
}

test "a visit doesn't trust the summary once an item that outweighed the rest is gone" {
  var items = rated_items(12)
  items[0].quality = 2e5
  pool = Pool.new(items)
  expect Visit.new(pool, banned: [1]).is_quick()
  expect not Visit.new(pool, banned: [0]).is_quick()
}

test "a swap is quick and exact when the page's items far outweigh the rest" {
  best = each(1e2, 1e3, 1e4)
  wholes = [
    Whole { quality: best, features: [3, 4, 1, 2] },
    Whole { quality: best, features: [1, -2, 5, 1] },
    Whole { quality: best, features: [-2, 4, -10, -2] },
    Whole { quality: best, features: [4, 2, 6, 3] },
    Whole { quality: 1.0, features: [1, 0, 0, 0] },
    Whole { quality: 2.0, features: [0, 1, 1, 0] },
    Whole { quality: 3.0, features: [1, 1, 1, -7] },
  ]
  pool = Pool.new(model.as_items(wholes))
  visit = Visit.new(pool)
  pages = Request { wholes, required: [], banned: [], seen: [], recent: 0 }.swaps([1, 0], 1)
  swapping = visit.after_dismissing([1, 0], 1)
  expect swapping.is_quick()
  expect_near(swapping.chances(size: 2), model.item_chances(pages, wholes.size))
}

// Returns the chances that a new pool gives, with the pushing items required and then left out.
fn chances_from_new_pool(visit: Visit, size: Int) -> List<F64> {
  items = visit.offer.pool.items
  pushing = visit.seen.last_items(visit.recent).filter(at => not visit.required.has(at))
  fixed = visit.required + pushing
  banned = (visit.banned + visit.seen).filter(at => not fixed.has(at))
  var chances = Pool.new(items, fixed, banned).chances(size + pushing.size)
  for at in pushing { chances[at] = 0.0 }
  chances
}

fn expect_quick_and_exact_pages(pool: Pool, banned: [Int], edit rng: random.Rng) {
  var seen = List<Int>()
  for _ in 0..5 {
    visit = Visit.new(pool, [], banned, seen, recent: 3)
    page = visit.draw(edit rng, size: 3)
    swapping = visit.after_dismissing(page, page[2])
    expect visit.is_quick() and swapping.is_quick()
    expect_near(visit.chances(size: 3), chances_from_new_pool(visit, 3), 1e-11)
    expect_near(swapping.chances(size: 3), chances_from_new_pool(swapping, 3), 1e-11)
    seen += page
  }
}

test "paging stays quick and exact, however the best items outweigh the rest" (seed: Int) {
  var rng = random.new(seed)
  (kind, featured, best) = (rng.below(3), rng.between(1, 12), 10.0.pow(1.0 + 2.5 * rng.float()))
  items = List.filled_by(100, at => Item {
    quality: match kind {
      0 => if at < featured { best } else { 1.0 }
      1 => 1.0 + best / F64(at + 1).powi(3)
      else => best.pow(rng.float().powi(10))
    },
    features: List.filled_by(12, _ => rng.normal()),
  })

  expect_quick_and_exact_pages(Pool.new(items), [], edit rng)
}

test "paging stays quick and exact if the best of an item's twins are banned" (seed: Int) {
  var rng = random.new(seed)
  products = List.filled_by(100, _ => List.filled_by(12, _ => rng.normal()))
  items = List.filled_by([110, 300][rng.below(2)], at => Item {
    quality: if 100 <= at < 110 { 10.0.pow(3.5 * rng.float()) } else { 1.0 + rng.float() },
    features: products[at % 100],
  })

  banned = List.filled_by(items.size - 100, at => 100 + at)
  expect_quick_and_exact_pages(Pool.new(items), banned, edit rng)
}

test "paging stays quick and exact if some features dwarf the rest" (seed: Int) {
  var rng = random.new(seed)
  scale = 10.0.pow(2.0 + 2.2 * rng.float())
  spread = [0.0, 0.02, 0.8][rng.below(3)]
  large = List.filled_by(rng.between(1, 2), _ => rng.below(12))
  items = List.filled_by(100, _ => Item {
    quality: F64(rng.between(1, 5)),
    features: List.filled_by(12, at => {
      if large.has(at) { scale * (1.0 - spread * rng.float()) } else { rng.normal() }
    }),
  })

  expect_quick_and_exact_pages(Pool.new(items), [], edit rng)
}

test "paging stays quick and exact with more features than items" (seed: Int) {
  var rng = random.new(seed)
  width = rng.between(50, 100)
  var products = List.filled_by(30, _ => List.filled_by(width, _ => rng.normal()))
  products[0].fill(0.0)
  items = List.filled_by(rng.between(30, 40), at => Item {
    quality: 1.0 + rng.float(),
    features: products[at % 30],
  })

  pool = Pool.new(items, required: if rng.chance(0.5) { [1] } else { [] }, banned: [2])
  expect_quick_and_exact_pages(pool, List.filled_by(items.size - 30, at => 30 + at), edit rng)
}
