// Checks that pages and swaps take at most a twentieth of the time of a new pool, even once the
// items that far outweigh the rest have been seen.

import random
import variety { Item }
import ./paging

fn main() {
  check_catalog(at => if at < 100 { 100.0 } else { 1.0 })
  check_catalog(at => 1.0 / F64(at + 1))
}

fn check_catalog(quality_at: fn(Int) -> F64) {
  var rng = random.new(1)
  (pool, pool_time) = paging.timed_pool(List.filled_by(100_000, at => Item {
    quality: quality_at(at),
    features: List.filled_by(128, _ => rng.normal()),
  }))

  paging.check_pages(pool, 20, pool_time / 20)
}
