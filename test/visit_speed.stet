// Checks that a visit and its page take at most a twentieth of the time of a new pool, with 100,000
// items of 128 features in 50 clusters.

import random
import variety { Visit }
import ./paging
import ./samples { Visitor }

fn main() {
  var rng = random.new(1)
  (pool, pool_time) = paging.timed_pool(samples.clustered(100_000, noise: 0.1, :rated, edit rng))

  var times = List<Duration>()
  for _ in 0..9 {
    Visitor { required, banned, seen } = samples.visitor(pool.items.size, edit rng)
    start = Clock.monotonic()
    page = Visit.new(pool, required, banned, seen, recent: 10).draw(edit rng, size: 10)
    times.push(Clock.monotonic() - start)
    listed = required + banned + seen
    if page.size != 10 or page.filter(at => listed.has(at)) != required.sorted() {
      panic("{page} breaks a rule")
    }
  }

  // The median isn't upset by a moment when the machine is busy.
  median = times.sorted()[4]
  if median * 20 > pool_time { panic("a visit took {median}, and the pool {pool_time}") }
}
