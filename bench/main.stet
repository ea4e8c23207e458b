// Times the package on random items, rated 1 to 5. Its arguments are the item count and the feature
// count.

import random
import variety { Item, Pool, Visit }

fn main() -> u8 {
  [item_count, feature_count] = Env.args().filter_map(arg => Size.of(try arg.to_int())) else {
    Log.line("usage: bench ITEMS FEATURES")
    return 2
  }

  var rng = random.new(1)
  items = List.filled_by(item_count, _ => Item {
    quality: 1.0 + 4.0 * rng.float(),
    features: List.filled_by(feature_count, _ => rng.normal()),
  })

  var start = Clock.monotonic()
  pool = Pool.new(items)
  Console.print("pool: {Clock.monotonic() - start}, largest size {pool.largest_size()}")

  for size in [min(10, pool.largest_size()), pool.largest_size()] {
    start = Clock.monotonic()
    for _ in 0..10 { _ = pool.draw(edit rng, size) }
    Console.print("a draw of {size}: {(Clock.monotonic() - start) / 10}")

    start = Clock.monotonic()
    total = pool.chances(size).sum()
    Console.print("chances at {size}: {Clock.monotonic() - start}, adding up to {total}")
  }

  time_visits(pool, edit rng)
  0
}

// Each visit has 2 required items, 100 banned and 500 seen.
fn time_visits(pool: Pool, edit rng: random.Rng) {
  positions = rng.sample(List.filled_by(pool.items.size, at => at), 602)
  if positions.size < 602 or pool.largest_size() < 10 { return }
  for recent in [10, 500] {
    var start = Clock.monotonic()
    visit = Visit.new(pool, positions[..2], positions[2..102], positions[102..], recent)
    page = visit.draw(edit rng, size: 10)
    Console.print("a visit and a draw of 10, with {recent} recent: {Clock.monotonic() - start}")

    dismissed = page.filter(at => not visit.required.has(at))[0]
    start = Clock.monotonic()
    _ = visit.swap(edit rng, page, dismissed)
    Console.print("a swap on that page: {Clock.monotonic() - start}")

    start = Clock.monotonic()
    total = visit.chances(size: 10).sum()
    Console.print("its chances: {Clock.monotonic() - start}, adding up to {total}")
  }
}
