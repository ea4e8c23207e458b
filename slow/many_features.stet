// Checks the times of visits to pools with thousands of features, against that of a new pool.
// It takes minutes as a script, so it's here for you to build and run by hand.

import random
import variety { Item, Pool, Visit }
import /test/paging
import /test/samples

fn main() {
  var rng = random.new(1)
  (pool, pool_time) = paging.timed_pool(samples.articles(1_000, :equal, edit rng))
  check_first_visit(pool, pool_time / 20)
  paging.check_pages(pool, 2, pool_time / 2)

  (embedded, embedded_time) = paging.timed_pool(List.filled_by(2_000, _ => Item {
    quality: F64(rng.between(1, 5)),
    features: List.filled_by(1_536, _ => rng.normal()),
  }))

  check_first_visit(embedded, embedded_time / 20)
}

fn check_first_visit(pool: Pool, limit: Duration) {
  var rng = random.new(2)
  _ = paging.page_within(limit, "a first page", () => Visit.new(pool).draw(edit rng, size: 10))
  if Visit.new(pool).chances(size: 10) != pool.chances(size: 10) { panic("the chances differ") }
}
