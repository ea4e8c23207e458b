// Checks that pages and swaps take at most a twentieth of the time of a new pool, when a year or a
// price makes all the items point nearly the same way.

import random
import variety { Item }
import ./paging

fn main() {
  var rng = random.new(1)
  for (low, high) in [(1_950, 2_026), (2_000, 9_000)] {
    (pool, pool_time) = paging.timed_pool(List.filled_by(100_000, _ => Item {
      quality: F64(rng.between(1, 5)),
      features: List.filled_by(127, _ => rng.normal() / 11.3) + [F64(rng.between(low, high))],
    }))

    paging.check_pages(pool, 20, pool_time / 20)
  }
}
