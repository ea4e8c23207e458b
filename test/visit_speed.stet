// Checks that a visit and its page take at most a twentieth of the time of a new pool, with 100,000
// items of 128 features in 50 clusters.

import random
import variety { Item, Pool, Visit }

fn main() {
  var rng = random.new(1)
  centers = List.filled_by(50, _ => List.filled_by(128, _ => rng.normal()))
  items = List.filled_by(100_000, at => Item {
    quality: 1.0 + 4.0 * rng.float(),
    features: centers[at % 50].map(center => center + 0.1 * rng.normal()),
  })

  var start = Clock.monotonic()
  pool = Pool.new(items)
  pool_time = Clock.monotonic() - start

  var times = List<Duration>()
  for _ in 0..9 {
    others = rng.sample(List.filled_by(100_000, at => at), 602)
    (required, banned, seen) = (others[..2], others[2..102], others[102..])
    start = Clock.monotonic()
    page = Visit.new(pool, required, banned, seen, recent: 10).draw(edit rng, size: 10)
    times.push(Clock.monotonic() - start)
    if page.size != 10 or page.filter(at => others.has(at)) != required.sorted() {
      panic("{page} breaks a rule")
    }
  }

  // The median isn't upset by a moment when the machine is busy.
  median = times.sorted()[4]
  if median * 20 > pool_time { panic("a visit took {median}, and the pool {pool_time}") }
}
