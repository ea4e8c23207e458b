// Draws pages from a catalog of a realistic size, in which each product is listed five times.

import random
import variety { Item, Pool }

fn main() {
  var rng = random.new(1)
  products = List.filled_by(4_000, _ => List.filled_by(64, _ => rng.normal()))
  items = List.filled_by(20_000, at => Item {
    quality: rng.normal().exp(),
    features: products[at % 4_000],
  })

  pool = Pool.new(items, required: [0, 1], banned: List.filled_by(1_000, at => 19_000 + at))
  if pool.largest_size() != 64 { panic("the largest size is {pool.largest_size()}") }

  for size in [2, 10, 64] {
    total = pool.chances(size).sum()
    if not total.is_near(F64(size), 1e-9) { panic("the chances at {size} add up to {total}") }
    for _ in 0..10 {
      page = pool.draw(edit rng, size)
      has_variety = page.size == size and Set.of(page.map(at => at % 4_000)).size == size
      if not (has_variety and page.starts_with([0, 1]) and page.all(at => at < 19_000)) {
        panic("{page} breaks a rule")
      }
    }
  }
}
