// Times the package on random items. Its arguments are the item count and the feature count.

import random
import variety { Item, Pool }

fn main() -> u8 {
  [item_count, feature_count] = Env.args().filter_map(arg => Size.of(try arg.to_int())) else {
    Log.line("usage: bench ITEMS FEATURES")
    return 2
  }

  var rng = random.new(1)
  items = List.filled_by(item_count, _ => Item {
    quality: rng.normal().exp(),
    features: List.filled_by(feature_count, _ => rng.normal()),
  })

  var start = Clock.monotonic()
  pool = Pool.new(items)
  Console.print("pool: {Clock.monotonic() - start}, largest size {pool.largest_size()}")

  for size in [min(10, pool.largest_size()), pool.largest_size()] {
    start = Clock.monotonic()
    for _ in 0..10 { _ = pool.draw(edit rng, size) }
    Console.print("a draw of {size}: {(Clock.monotonic() - start) / 10}")

    start = Clock.monotonic()
    total = pool.chances(size).sum()
    Console.print("chances at {size}: {Clock.monotonic() - start}, adding up to {total}")
  }

  0
}
