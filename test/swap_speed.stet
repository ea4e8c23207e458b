// Checks that a swap takes at most twice as long as a visit and its page, with 50,000 items of 128
// features in 50 clusters. They're rated 1 to 5, or else a few are far better than the rest.

import random
import variety { Pool, Visit }
import ./samples { Qualities, Visitor }

fn main() {
  var rng = random.new(1)
  for qualities in Qualities.all {
    pool = Pool.new(samples.clustered(50_000, noise: 0.3, qualities, edit rng))
    check_times(pool, edit rng)
  }
}

fn check_times(pool: Pool, edit rng: random.Rng) {
  var visit_times = List<Duration>(), swap_times = List<Duration>()
  for _ in 0..15 {
    Visitor { required, banned, seen } = samples.visitor(pool.items.size, edit rng)
    var start = Clock.monotonic()
    visit = Visit.new(pool, required, banned, seen, recent: 10)
    page = visit.draw(edit rng, size: 10)
    visit_times.push(Clock.monotonic() - start)

    dismissed = page.filter(at => not required.has(at))[0]
    start = Clock.monotonic()
    _ = visit.swap(edit rng, page, dismissed)
    swap_times.push(Clock.monotonic() - start)
  }

  // The medians aren't upset by a moment when the machine is busy.
  (visit_time, swap_time) = (visit_times.sorted()[7], swap_times.sorted()[7])
  if swap_time > visit_time * 2 { panic("a swap took {swap_time}, and a visit {visit_time}") }
}
