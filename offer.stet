// The items that a visit may add to its required ones, and which of its recent items push.
// ways.stet says how they're weighed.

part of variety

type Offer {
  pool: read Pool,
  candidates: List<Int>,  // These are some of the pool's.
  spanning: List<Int>,    // A few items that add the same directions as the candidates.
  unpushed: Plan,
}
  claim all_exist(@pool.items, @candidates) and all_exist(@pool.items, @spanning)
  claim @unpushed.fits(@pool, @candidates.size)

// Offers all that the pool does, beside its own required items.
fn Offer.whole(pool: Pool) -> Offer {
  from pool
  claim identical(result.pool, pool) and result.candidates == pool.candidates
  claim result.room() == pool.kernel.mode_count()

  unpushed = Plan.pool_modes(pool.candidates.size, pool.kernel.modes)
  Offer { pool, candidates: pool.candidates, spanning: pool.spanning, unpushed }
}

// Offers the pool's candidates, except for banned ones and multiples of seen or required ones.
fn Offer.new(pool: Pool, required: [Int], banned: [Int], seen: [Int]) -> Offer fails PoolError {
  from pool
  proved require all_exist(pool.items, required),
    all_exist(pool.items, banned),
    all_exist(pool.items, seen)
  claim succeeds or (fails :required_too_alike(at) and required.has(at))
  claim if succeeds { identical(result.pool, pool) }
  claim if succeeds { required.size + result.room() <= feature_count(pool.items) }
  claim if succeeds {
    every at in result.candidates {
      pool.candidates.has(at) and not banned.has(at) and not seen.has(at)
    }
  }

  var is_shut_out = pool.multiples.flags_for(seen + required)
  for at in banned { is_shut_out[at] = true }

  (open, remainder) = pool.open_to_shortcut(is_shut_out)
  if pool.shortcut_plan(open, remainder, required, needed: required.size) is some(unpushed) {
    spanning = if unpushed is :dot_products(groups, _) { groups.leaders } else { pool.spanning }
    return Offer { pool, candidates: open, spanning, unpushed }
  }

  // Only the items can show that a required one is too alike, and name it as a new pool would.
  candidates = pool.candidates.filter(at => not is_shut_out[at])
  groups = grouped(pool.items, pool.multiples.twins, candidates)
  span = pool.span(required, groups.leaders, needed: required.size)
  check_spanned(span, required)
  spanning = span.spanning.map(row => groups.leaders[row])
  Offer { pool, candidates, spanning, unpushed: items_plan(groups, span) }
}

// Returns what's left on offer when these items are always fixed, or none if the summary can't say.
// They must include the required ones. A new offer would take them out of the summary, and so would
// be slow if they outweigh the rest, as the items on a page often do.
fn Offer.beside(self, fixed: [Int]) -> Offer? {
  from self
  proved require all_exist(@pool.items, fixed)
  claim if result is some(left) { identical(left.pool, @pool) }
  claim if result is some(left) {
    every at in left.candidates { @candidates.has(at) and not fixed.has(at) }
  }

  remainder = try @remainder()
  is_multiple = @pool.multiples.flags_for(fixed)
  open =
    List.filled_by(@candidates.size, row => row).filter(row => not is_multiple[@candidates[row]])
  unpushed = try @pool.summary_plan(remainder.narrowed(open), fixed, needed: fixed.size)
  Offer {
    pool: @pool,
    candidates: open.map(row => @candidates[row]),
    spanning: @spanning,
    unpushed,
  }
}

// Returns the summary of just the candidates, unless the offer has had to do without one.
fn Offer.remainder(self) -> Remainder? {
  claim if result is some(left) {
    left.summary.width == feature_count(@pool.items) and left.open_rows.size == @candidates.size
  }

  match @unpushed {
    :pool_modes(count, _) => @pool.shortcuts.summary?.without([], List.filled_by(count, row => row))
    :summary(remainder, _) => remainder
    :dot_products(_, _) | :items(_, _) => none
  }
}

// The most items that a draw can take from the offer.
fn Offer.room(self) -> Int { @unpushed.mode_count() }

// No candidate is banned or seen, or has a quality of 0.
spec fn Offer.leaves_out(self, banned: [Int], seen: [Int]) -> Bool {
  every at in @candidates {
    @pool.items[at].quality > 0.0 and not banned.has(at) and not seen.has(at)
  }
}

spec fn Offer.fits(self, kernel: Kernel) -> Bool {
  kernel.way.candidate_count() == @candidates.size
    and kernel.mode_count() <= @room()
    and all_exist(@pool.items, kernel.pushing)
}

// The most that it can take when these items are fixed. This is quick, but it can be wrong if items
// are about as close as the tolerance.
fn Offer.likely_room(self, fixed: [Int]) -> Int {
  proved require all_exist(@pool.items, fixed)

  @pool.span(fixed, @spanning).added()
}

fn Offer.plan(self, fixed: [Int]) -> Plan {
  proved require all_exist(@pool.items, fixed)
  claim result.fits(@pool, @candidates.size)

  @pool.shortcut_plan(@candidates, @remainder(), fixed, needed: 0) else {
    groups = grouped(@pool.items, @pool.multiples.twins, @candidates)
    span = @pool.span(fixed, groups.leaders)
    items_plan(groups, span)
  }
}

fn Offer.kernel(self, required: [Int], pushing: [Int]) -> Kernel {
  proved require all_exist(@pool.items, required), all_exist(@pool.items, pushing)
  claim @fits(result) and if pushing.is_empty() { result.mode_count() == @room() }

  if pushing.is_empty() { return Kernel.new(@unpushed, []) }
  var kernel = Kernel.new(@plan(required + pushing), pushing)

  // Items that are about as close as the tolerance can be counted as one direction without the
  // pushing items, and as two with them. The weakest modes come last.
  if kernel.mode_count() > @room() {
    kernel.modes = Frozen.of(kernel.modes.value[..@room()].list())
  }

  kernel
}

// Returns the kernel with the most of the latest entries pushing that has at least `count` modes.
fn Offer.kernel_for(self, count: Int, required: [Int], entries: [Int]) -> Kernel {
  require 0 <= count <= @room()
  proved require all_exist(@pool.items, required), all_exist(@pool.items, entries)
  claim @fits(result) and result.mode_count() >= count

  starts = List.filled_by(entries.size, at => at)

  // If the likely room was too hopeful, the next pass aims higher.
  for aim in count..@room() + 1 {
    stopped = starts.partition_point(first => @likely_room(required + entries[first..]) < aim)
    kernel = @kernel(required, entries[stopped..])
    if kernel.mode_count() >= count { return kernel }
  }

  @kernel(required, [])
}
