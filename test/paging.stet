// What the scripts that time a visitor's pages have in common.

import random
import variety { Item, Pool, Visit }
import ./samples { Imbalance }

// Returns a pool, and how long it took to make.
pub fn timed_pool(take items: List<Item>) -> (Pool, Duration) {
  start = Clock.monotonic()
  pool = Pool.new(items)
  (pool, Clock.monotonic() - start)
}

// It gets three tries, since the machine may be busy for a moment.
pub fn page_within<E>(
  limit: Duration,
  what: Str,
  make_page: fn() -> List<Int> fails E,
) -> List<Int> {
  var times = List<Duration>()
  for _ in 0..3 {
    start = Clock.monotonic()
    page = make_page()
    time = Clock.monotonic() - start
    if time <= limit { return page }
    times.push(time)
  }

  panic("{what} took {times}, and the limit is {limit}")
}

// Checks the time of each page of 10, and of swapping its first item, and that no item comes twice.
pub fn check_pages(pool: Pool, page_count: Int, limit: Duration) {
  var rng = random.new(2), seen = List<Int>()
  for number in 1..=page_count {
    page = page_within(limit, "page {number}", () => {
      Visit.new(pool, seen: seen, recent: 10).draw(edit rng, size: 10)
    })

    visit = Visit.new(pool, seen: seen, recent: 10)
    _ = page_within(limit, "page {number}'s swap", () => visit.swap(edit rng, page, page[0]))
    if page.any(at => seen.has(at)) { panic("page {number} repeats an item") }
    seen += page
  }
}

// Checks that 20 pages and their swaps each take at most a twentieth of a pool of 100,000's time.
//
// Each imbalance has a script of its own, named *_paging.stet. One takes over half a minute, and a
// script that takes over a minute belongs in slow/, which the gate doesn't run.
pub fn check_catalog(imbalance: Imbalance) {
  var rng = random.new(1)
  (pool, pool_time) = timed_pool(samples.imbalanced(imbalance, edit rng))
  check_pages(pool, 20, pool_time / 20)
}
