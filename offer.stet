// The items that a visit may add to its required ones, and the arithmetic that weighs them.

part of variety

type Offer {
  pool: read Pool,
  candidates: List<Int>,  // These are some of the pool's.
  modes: List<Mode>,
}

// Offers each of the pool's candidates that isn't shut out.
fn Offer.new(pool: Pool, required: [Int], is_shut_out: [Bool]) -> Offer fails PoolError {
  from pool

  candidates = pool.candidates.filter(at => not is_shut_out[at])
  (groups, leaders) = grouped(pool.items, pool.twin_labels, candidates)
  span = span_of(pool.items, required, leaders)
  check_spanned(span, required)
  modes = spread(groups, Factors.new(take span.frame, groups.qualities).modes())
  Offer { pool, candidates, modes }
}

// The most items that a draw can take from the offer.
fn Offer.room(self) -> Int { @modes.size }
