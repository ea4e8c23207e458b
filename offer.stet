// The items that a visit may add to its required ones, and the arithmetic that weighs them. It
// treats required and pushing items alike, and calls both *fixed*.

part of variety

type Offer {
  pool: read Pool,
  candidates: List<Int>,  // These are some of the pool's.
  spanning: List<Int>,    // A few items that add the same directions as the candidates.
  unpushed: Plan,
}
  claim all_exist(@pool.items, @candidates) and all_exist(@pool.items, @spanning)
  claim @unpushed.rows.fit(@pool, @candidates.size)

// What the arithmetic has a row for. The pool's summary is far quicker than groups of twins, but
// can't always be trusted. The pool's own modes have an entry for each of its candidates.
type Rows = summarized(Remainder) | grouped(Groups) | whole_pool(Size)

spec fn Rows.count(self) -> Int {
  match self {
    :summarized(remainder) => remainder.summary.mode_count()
    :grouped(groups) => groups.count()
    :whole_pool(count) => count
  }
}

// Whether the rows could stand for this many of the pool's candidates.
spec fn Rows.fit(self, pool: Pool, candidate_count: Int) -> Bool {
  match self {
    :summarized(remainder) => remainder.summary.width == feature_count(pool.items)
      and remainder.open_rows.size == candidate_count
    :grouped(groups) => groups.member_count() == candidate_count
    :whole_pool(count) => count == candidate_count and count == pool.candidates.size
  }
}

// Enough of the work of finding a kernel's modes to know how many there are.
type Work = factored(Factors) | multiplied(Gram) | done(Frozen<List<Mode>>)

fn Work.mode_count(self) -> Int {
  match self {
    :factored(factors) => factors.mode_count()
    :multiplied(gram) => gram.size()
    :done(modes) => modes.value.size
  }
}

spec fn Work.has_rows(self, count: Int) -> Bool {
  match self {
    :factored(factors) => factors.row_count == count
    :multiplied(gram) => gram.size() == count
    :done(modes) => every mode in modes.value { mode.shape.size == count }
  }
}

type Plan { rows: Rows, work: Work }
  claim @work.has_rows(@rows.count())

type Kernel {
  rows: Rows,
  modes: Frozen<List<Mode>>,
  turn: Turn?,  // It has yet to be applied to the modes' shapes.
  pushing: List<Int>,
}
  claim if @turn is some(turn) { turn.size == @rows.count() }
  claim every mode in @modes.value { mode.shape.size == @rows.count() }

fn Plan.finished(take self, pushing: [Int]) -> Kernel {
  claim identical(result.rows, old @rows) and result.modes.value.size == (old @work).mode_count()
  claim result.pushing == pushing

  Plan { rows, work } = take self
  match take work {
    :factored(factors) => Kernel { rows, modes: Frozen.of(factors.modes()), turn: none, pushing }
    :multiplied(gram) => {
      (modes, turn) = gram.modes()
      Kernel { rows, modes: Frozen.of(modes), turn, pushing }
    }
    :done(modes) => Kernel { rows, modes, turn: none, pushing }
  }
}

// Offers all that the pool does, beside its own required items.
fn Offer.whole(pool: Pool) -> Offer {
  from pool
  claim identical(result.pool, pool) and result.candidates == pool.candidates
  claim result.room() == pool.modes.value.size

  unpushed = Plan { rows: :whole_pool(pool.candidates.size), work: :done(pool.modes) }
  Offer { pool, candidates: pool.candidates, spanning: pool.spanning, unpushed }
}

// Offers each of the pool's candidates that isn't shut out.
fn Offer.new(pool: Pool, required: [Int], is_shut_out: [Bool]) -> Offer fails PoolError {
  from pool
  proved require is_shut_out.size == pool.items.size, all_exist(pool.items, required)
  claim succeeds or (fails :required_too_alike(at) and required.has(at))
  claim if succeeds { identical(result.pool, pool) }
  claim if succeeds { required.size + result.room() <= feature_count(pool.items) }
  claim if succeeds {
    every at in result.candidates { pool.candidates.has(at) and not is_shut_out[at] }
  }

  var candidates = List<Int>(), open_rows = List<Int>(), shut_rows = List<Int>()
  for row, at in pool.candidates {
    if is_shut_out[at] {
      shut_rows.push(row)
    } else {
      open_rows.push(row)
      candidates.push(at)
    }
  }

  if pool.summary?.without(shut_rows, open_rows) is some(remainder) {
    real = pool.span(required, pool.spanning)
    if real.fixed_pivots.size == required.size
        and quick_plan(pool.items, remainder, required, real) is some(unpushed) {
      return Offer { pool, candidates, spanning: pool.spanning, unpushed }
    }
  }

  if Offer.from_gram(pool, required, candidates) is some(offer) { return offer }

  groups = grouped(pool.items, pool.multiples.twins, candidates)
  var span = pool.span(required, groups.leaders)

  // If the required items may be too alike, a new pool's arithmetic decides, and names the item.
  if pool.basis is not none and span.fixed_pivots.size < required.size {
    span = span_of(pool.items, required, groups.leaders)
  }

  check_spanned(span, required)
  spanning = span.spanning.map(row => groups.leaders[row])
  factors = Factors.new(take span.frame, groups.qualities)
  Offer {
    pool,
    candidates,
    spanning,
    unpushed: Plan { rows: :grouped(groups), work: :factored(factors) },
  }
}

// Returns none if the pool's dot products can't say, or if a required item adds no direction.
fn Offer.from_gram(pool: Pool, required: [Int], open: [Int]) -> Offer? {
  from pool
  proved require all_exist(pool.items, required), all_exist(pool.items, open)
  claim if result is some(offer) {
    identical(offer.pool, pool)
      and required.size + offer.room() <= feature_count(pool.items)
      and every at in offer.candidates { open.has(at) }
  }

  gram = try pool.gram
  if pool.required.size + (try pool.gram_rows(required)).size < required.size { return none }

  candidates = open.filter(at => pool.group_of[at] is some(row) and gram.has_volume(row))
  groups = grouped(pool.items, pool.multiples.twins, candidates)

  // Only rounding could break this rule, but it isn't left to the arithmetic.
  if required.size + groups.count() > feature_count(pool.items) { return none }
  unpushed = try pool.gram_plan(required, groups)
  Offer { pool, candidates, spanning: groups.leaders, unpushed }
}

fn Pool.gram_plan(self, fixed: [Int], groups: Groups) -> Plan? {
  proved require all_exist(@items, fixed), all_exist(@items, groups.leaders)
  claim if result is some(plan) {
    identical(plan.rows, :grouped(groups)) and plan.work.mode_count() == groups.count()
  }

  gram = try @gram
  open = try @gram_rows(groups.leaders)
  if open.size != groups.count() { return none }
  left = try gram.narrowed(try @gram_rows(fixed), open, groups.qualities)
  Plan { rows: :grouped(groups), work: :multiplied(left) }
}

// Returns these items' rows, without repeats, and leaving out items that add nothing to the pool's
// required ones. Returns none if another has no row, as when the pool bans it.
fn Pool.gram_rows(self, positions: [Int]) -> List<Int>? {
  proved require all_exist(@items, positions)
  claim if result is some(rows) {
    @gram is some(gram) and every row in rows { gram.has_volume(row) }
  }

  gram = try @gram
  var rows = List<Int>()
  for at in positions {
    if @required.has(at) { continue }
    row = try @group_of[at]
    if gram.has_volume(row) { _ = rows.push_unique(row) }
  }

  rows
}

// Returns what's left on offer when these items are always fixed, or none if the summary can't say.
// They must include the required ones. A new offer would take them out of the summary, and so would
// be slow if they outweigh the rest, as the items on a page often do.
fn Offer.beside(self, fixed: [Int]) -> Offer? {
  from self
  proved require all_exist(@pool.items, fixed)
  claim if result is some(left) { identical(left.pool, @pool) }
  claim if result is some(left) {
    every at in left.candidates { @candidates.has(at) and not fixed.has(at) }
  }

  remainder = try @remainder()
  real = @pool.span(fixed, @spanning)
  if real.fixed_pivots.size < fixed.size { return none }

  is_multiple = @pool.multiples.flags_for(fixed)
  open =
    List.filled_by(@candidates.size, row => row).filter(row => not is_multiple[@candidates[row]])
  unpushed = try quick_plan(@pool.items, remainder.narrowed(open), fixed, real)
  Offer {
    pool: @pool,
    candidates: open.map(row => @candidates[row]),
    spanning: @spanning,
    unpushed,
  }
}

fn Offer.remainder(self) -> Remainder? {
  claim if result is some(left) { Rows.summarized(left).fit(@pool, @candidates.size) }

  match @unpushed.rows {
    :summarized(remainder) => remainder
    :grouped(_) => none
    :whole_pool(count) => @pool.summary?.without([], List.filled_by(count, row => row))
  }
}

// Works from the pool's basis if it has one. That rounds differently, so near the tolerance the
// features decide, as they would in a new pool.
fn Pool.span(self, fixed: [Int], others: [Int]) -> Span {
  proved require all_exist(@items, fixed), all_exist(@items, others)
  claim result.frame.rows.size == others.size and result.frame.width <= feature_count(@items)
  claim every row in result.fixed_pivots { 0 <= row < fixed.size }
  claim every row in result.spanning { 0 <= row < others.size }

  positions = fixed + others
  if @basis?.shortened(features_of(@items, positions), positions.map(at => @group_of[at]))
      is some((short, width)) {
    rows = short.map(row => row[..])
    span = Span.new(rows[..fixed.size], rows[fixed.size..], width)
    if span.is_settled { return span }
  }

  span_of(@items, fixed, others)
}

// `real` is the span of the fixed items and the pool's spanning ones.
fn quick_plan(items: [Item], remainder: Remainder, fixed: [Int], real: Span) -> Plan? {
  proved require every item in items { item.features.size == remainder.summary.width }
  proved require all_exist(items, fixed), every row in real.fixed_pivots { 0 <= row < fixed.size }
  claim if result is some(plan) {
    identical(plan.rows, :summarized(remainder)) and plan.work.mode_count() == real.added()
  }

  pivots = real.fixed_pivots.map(row => fixed[row])
  factors = try remainder.factors(features_of(items, pivots), real)
  Plan { rows: :summarized(remainder), work: :factored(factors) }
}

// The most items that a draw can take from the offer.
fn Offer.room(self) -> Int { @unpushed.work.mode_count() }

spec fn Offer.fits(self, kernel: Kernel) -> Bool {
  kernel.rows.fit(@pool, @candidates.size)
    and kernel.modes.value.size <= @room()
    and all_exist(@pool.items, kernel.pushing)
}

// The most that it can take when these items are fixed. This is quick, but it can be wrong if items
// are about as close as the tolerance.
fn Offer.likely_room(self, fixed: [Int]) -> Int {
  proved require all_exist(@pool.items, fixed)

  @pool.span(fixed, @spanning).added()
}

fn Offer.plan(self, fixed: [Int]) -> Plan {
  proved require all_exist(@pool.items, fixed)
  claim result.rows.fit(@pool, @candidates.size)

  if @unpushed.rows is :summarized(remainder) {
    real = @pool.span(fixed, @spanning)
    if quick_plan(@pool.items, remainder, fixed, real) is some(plan) { return plan }
  }

  groups = grouped(@pool.items, @pool.multiples.twins, @candidates)
  if @pool.gram_plan(fixed, groups) is some(plan) { return plan }

  span = @pool.span(fixed, groups.leaders)
  factors = Factors.new(take span.frame, groups.qualities)
  Plan { rows: :grouped(groups), work: :factored(factors) }
}

fn Offer.kernel(self, required: [Int], pushing: [Int]) -> Kernel {
  proved require all_exist(@pool.items, required), all_exist(@pool.items, pushing)
  claim @fits(result) and if pushing.is_empty() { result.modes.value.size == @room() }

  if pushing.is_empty() { return (copy @unpushed).finished([]) }
  var kernel = @plan(required + pushing).finished(pushing)

  // Items that are about as close as the tolerance can be counted as one direction without the
  // pushing items, and as two with them. The weakest modes come last.
  if kernel.modes.value.size > @room() {
    kernel.modes = Frozen.of(kernel.modes.value[..@room()].list())
  }

  kernel
}

// Returns the kernel with the most of the latest entries pushing that has at least `count` modes.
fn Offer.kernel_for(self, count: Int, required: [Int], entries: [Int]) -> Kernel {
  require 0 <= count <= @room()
  proved require all_exist(@pool.items, required), all_exist(@pool.items, entries)
  claim @fits(result) and result.modes.value.size >= count

  starts = List.filled_by(entries.size, at => at)

  // If the likely room was too hopeful, the next pass aims higher.
  for aim in count..@room() + 1 {
    stopped = starts.partition_point(first => @likely_room(required + entries[first..]) < aim)
    kernel = @kernel(required, entries[stopped..])
    if kernel.modes.value.size >= count { return kernel }
  }

  @kernel(required, [])
}

// Returns some of a kernel's modes, with an entry for each candidate.
fn Offer.spread(self, kernel: Kernel, modes: [Mode]) -> List<Mode> {
  proved require kernel.rows.fit(@pool, @candidates.size)
  proved require every mode in modes { mode.shape.size == kernel.rows.count() }
  claim result.size == modes.size and every mode in result { mode.shape.size == @candidates.size }

  match kernel.rows {
    :summarized(remainder) => remainder.spread(modes)
    :grouped(groups) if kernel.turn is some(turn) => spread(groups, turned(modes, turn))
    :grouped(groups) => spread(groups, modes)
    :whole_pool(_) => modes.list()
  }
}
