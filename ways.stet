// The ways for a visit to find its modes, and when each is taken. Required and pushing items are
// treated alike here, and both are called *fixed*. A visit takes the first way that can be trusted,
// so its answers are as exact whichever that is.
//
// 1. `pool_modes` takes no work. It's for a visit with no lists.
// 2. `summary` works with a row for each direction, however many items there are. Most pools keep
//    one. It gives up if rounding could show, as when a visit removes nearly all of a direction.
// 3. `dot_products` works with a row for each item, however many features there are. A pool keeps
//    them in place of a summary if each item has a direction of its own. It gives up if a fixed
//    item is one that the pool left out, or if what's left of a group of twins is too weak.
// 4. `items` starts again from the items, as a new pool would, and never gives up. With far more
//    features than items, the pool keeps a basis in place of a summary, to make this quicker.
//
// The second and third are the *shortcuts*, and their limits are in numerics/, beside the
// arithmetic. Below, `modes_and_shortcuts` decides which a pool keeps, `Offer.new` takes a way with
// nothing pushing, `Offer.plan` takes one with items pushing, and a swap first tries
// `Offer.beside`.

part of variety

// What a pool keeps for its visits.
type Shortcuts {
  summary: Summary?,
  gram: Gram?,           // The dot products, with a row for each group of twins.
  basis: Basis?,         // It has the same rows.
  group_of: List<Int?>,  // Each item's row in those two, if it has one. It's empty without them.
}
  claim @summary is none or (@gram is none and @basis is none)

spec fn Shortcuts.fit(self, items: [Item], candidate_count: Int) -> Bool {
  (if @gram is not none or @basis is not none { @group_of.size == items.size })
    and (if @basis is some(made) { made.width == feature_count(items) })
    and if @summary is some(made) {
      made.row_count() == candidate_count and made.width == feature_count(items)
    }
}

// Returns a pool's own modes, with an entry for each candidate, and the shortcuts that it can
// trust. The span is that of the groups' leaders, beside the required items.
fn modes_and_shortcuts(
  items: [Item],
  twins: Twins,
  groups: Groups,
  take span: Span,
) -> (Frozen<List<Mode>>, Shortcuts) {
  proved require every item in items { item.features.size == feature_count(items) }
  proved require twins.labels.size == items.size, all_exist(items, groups.leaders)
  proved require span.frame.rows.size == groups.count()
  proved require if span.basis is some(made) { made.width == feature_count(items) }
  claim result.0.value.size <= (old span).added()
  claim every mode in result.0.value { mode.shape.size == groups.member_count() }
  claim result.1.fit(items, groups.member_count())

  independent_count = span.independent_count()
  Span { frame, is_clear, basis, .. } = take span
  group_modes = Factors.new(frame, groups.qualities).modes()
  modes = Frozen.of(spread(groups, group_modes))

  is_each_independent = independent_count == group_modes.size
  gram = if is_each_independent { Gram.new(group_modes, groups.qualities) } else { none }
  if gram is not none or basis is not none {
    return (modes, Shortcuts { summary: none, gram, basis, group_of: twins.group_of_each(groups) })
  }

  summary = if is_clear {
    Summary.new(
      features_of(items, groups.leaders),
      feature_count(items),
      groups,
      group_modes,
      modes,
    )
  } else {
    none
  }

  (modes, Shortcuts { summary, gram: none, basis: none, group_of: [] })
}

// Offers the pool's candidates, except for banned ones and multiples of seen or required ones. The
// required and banned items include the pool's.
fn Offer.new(pool: Pool, required: [Int], banned: [Int], seen: [Int]) -> Offer fails PoolError {
  from pool
  proved require all_exist(pool.items, required),
    all_exist(pool.items, banned),
    all_exist(pool.items, seen)
  claim succeeds or (fails :required_too_alike(at) and required.has(at))
  claim if succeeds { identical(result.pool, pool) }
  claim if succeeds { required.size + result.room() <= feature_count(pool.items) }
  claim if succeeds {
    every at in result.candidates {
      pool.candidates.has(at) and not banned.has(at) and not seen.has(at)
    }
  }

  if required.size == pool.required.size and banned == pool.banned and seen.is_empty() {
    unpushed = Plan.pool_modes(pool.candidates.size, pool.kernel.modes)
    return Offer { pool, candidates: pool.candidates, spanning: pool.spanning, unpushed }
  }

  var is_shut_out = pool.multiples.flags_for(seen + required)
  for at in banned { is_shut_out[at] = true }

  (open, remainder) = pool.open_to_shortcut(is_shut_out)
  if pool.shortcut_plan(open, remainder, required, needed: required.size) is some(unpushed) {
    spanning = if unpushed is :dot_products(groups, _) { groups.leaders } else { pool.spanning }
    return Offer { pool, candidates: open, spanning, unpushed }
  }

  // Only the items can show that a required one is too alike, and name it as a new pool would.
  candidates = pool.candidates.filter(at => not is_shut_out[at])
  groups = grouped(pool.items, pool.multiples.twins, candidates)
  span = pool.span(required, groups.leaders, needed: required.size)
  check_spanned(span, required)
  spanning = span.spanning.map(row => groups.leaders[row])
  Offer { pool, candidates, spanning, unpushed: items_plan(groups, span) }
}

// Plans for the offer's candidates again, with items that push among the fixed ones. Those needn't
// add directions.
fn Offer.plan(self, fixed: [Int]) -> Plan {
  proved require all_exist(@pool.items, fixed)
  claim result.fits(@pool, @candidates.size)

  @pool.shortcut_plan(@candidates, @remainder(), fixed, needed: 0) else {
    groups = grouped(@pool.items, @pool.multiples.twins, @candidates)
    span = @pool.span(fixed, groups.leaders)
    items_plan(groups, span)
  }
}

// Returns what's left on offer when these items are always fixed, or none if the summary can't say.
// They must include the required ones. A new offer would take them out of the summary, and so would
// be slow if they outweigh the rest, as the items on a page often do.
fn Offer.beside(self, fixed: [Int]) -> Offer? {
  from self
  proved require all_exist(@pool.items, fixed)
  claim if result is some(left) { identical(left.pool, @pool) }
  claim if result is some(left) {
    every at in left.candidates { @candidates.has(at) and not fixed.has(at) }
  }

  remainder = try @remainder()
  is_multiple = @pool.multiples.flags_for(fixed)
  open =
    List.filled_by(@candidates.size, row => row).filter(row => not is_multiple[@candidates[row]])
  unpushed = try @pool.summary_plan(remainder.narrowed(open), fixed, needed: fixed.size)
  Offer {
    pool: @pool,
    candidates: open.map(row => @candidates[row]),
    spanning: @spanning,
    unpushed,
  }
}

// Returns the summary of just the candidates, unless the offer has had to do without one.
fn Offer.remainder(self) -> Remainder? {
  claim if result is some(left) {
    left.summary.width == feature_count(@pool.items) and left.open_rows.size == @candidates.size
  }

  match @unpushed {
    :pool_modes(count, _) => @pool.shortcuts.summary?.without([], List.filled_by(count, row => row))
    :summary(remainder, _) => remainder
    :dot_products(_, _) | :items(_, _) => none
  }
}

// Returns the candidates that a shortcut would offer, and the summary of just those, if there is
// one that can be trusted. The dot products can't offer an item that adds nothing to the required
// ones.
fn Pool.open_to_shortcut(self, is_shut_out: [Bool]) -> (List<Int>, Remainder?) {
  proved require is_shut_out.size == @items.size
  claim every at in result.0 { @candidates.has(at) and not is_shut_out[at] }
  claim if result.1 is some(left) {
    left.summary.width == feature_count(@items) and left.open_rows.size == result.0.size
  }

  if @shortcuts.gram is some(gram) {
    open = @candidates.filter(at => {
      not is_shut_out[at] and @shortcuts.group_of[at] is some(row) and gram.has_volume(row)
    })

    return (open, none)
  }

  var candidates = List<Int>(), open_rows = List<Int>(), shut_rows = List<Int>()
  for row, at in @candidates {
    if is_shut_out[at] {
      shut_rows.push(row)
    } else {
      open_rows.push(row)
      candidates.push(at)
    }
  }

  (candidates, @shortcuts.summary?.without(shut_rows, open_rows))
}

// Plans for these candidates by whichever shortcut there is. Returns none if the visit has to start
// again from the items, or if the fixed ones use up fewer than `needed` directions.
fn Pool.shortcut_plan(
  self,
  candidates: [Int],
  take remainder: Remainder?,
  fixed: [Int],
  needed: Size,
) -> Plan? {
  proved require all_exist(@items, candidates), all_exist(@items, fixed)
  proved require if remainder is some(left) {
    left.summary.width == feature_count(@items) and left.open_rows.size == candidates.size
  }

  claim if result is some(plan) {
    plan.fits(self, candidates.size) and needed + plan.mode_count() <= feature_count(@items)
  }

  claim if result is some(:dot_products(groups, _)) { all_exist(@items, groups.leaders) }

  match take remainder {
    some(left) => @summary_plan(left, fixed, needed)
    none => @dot_products_plan(candidates, fixed, needed)
  }
}

fn Pool.summary_plan(self, take remainder: Remainder, fixed: [Int], needed: Size) -> Plan? {
  proved require all_exist(@items, fixed), remainder.summary.width == feature_count(@items)
  claim if result is some(plan) {
    plan is :summary(_, _)
      and plan.fits(self, old remainder.open_rows.size)
      and needed + plan.mode_count() <= feature_count(@items)
  }

  // The real features say which directions there are, and the summary only weighs them.
  real = @span(fixed, @spanning)
  if real.fixed_pivots.size < needed { return none }
  pivots = real.fixed_pivots.map(row => fixed[row])
  factors = try remainder.factors(features_of(@items, pivots), real)
  Plan.summary(remainder, factors)
}

fn Pool.dot_products_plan(self, candidates: [Int], fixed: [Int], needed: Size) -> Plan? {
  proved require all_exist(@items, candidates), all_exist(@items, fixed)
  claim if result is some(plan) {
    plan.fits(self, candidates.size) and needed + plan.mode_count() <= feature_count(@items)
  }

  claim if result is some(:dot_products(groups, _)) { all_exist(@items, groups.leaders) }

  gram = try @shortcuts.gram
  fixed_rows = try @gram_rows(gram, fixed)
  if @required.size + fixed_rows.size < needed { return none }

  groups = grouped(@items, @multiples.twins, candidates)
  open_rows = try @gram_rows(gram, groups.leaders)
  if open_rows.size != groups.count() { return none }

  // Only rounding could break this rule, but it isn't left to the arithmetic.
  if needed + groups.count() > feature_count(@items) { return none }
  left = try gram.narrowed(fixed_rows, open_rows, groups.qualities)
  Plan.dot_products(groups, left)
}

// Returns these items' rows, without repeats, and leaving out items that add nothing to the pool's
// required ones. Returns none if another has no row, as when the pool bans it.
fn Pool.gram_rows(self, gram: Gram, positions: [Int]) -> List<Int>? {
  proved require all_exist(@items, positions), @shortcuts.group_of.size == @items.size
  claim if result is some(rows) {
    every row in rows { gram.has_volume(row) }
  }

  var rows = List<Int>()
  for at in positions {
    if @required.has(at) { continue }
    row = try @shortcuts.group_of[at]
    if gram.has_volume(row) { _ = rows.push_unique(row) }
  }

  rows
}

// The span is that of the groups' leaders, beside the fixed items.
fn items_plan(take groups: Groups, take span: Span) -> Plan {
  proved require span.frame.rows.size == groups.count()

  factors = Factors.new(take span.frame, groups.qualities)
  :items(groups, factors)
}

// Works from the pool's basis if it has one. That rounds differently, so the features decide, as
// they would in a new pool, near the tolerance or if the fixed items use up fewer than `needed`
// directions.
fn Pool.span(self, fixed: [Int], others: [Int], needed: Size = 0) -> Span {
  proved require all_exist(@items, fixed), all_exist(@items, others)
  claim result.frame.rows.size == others.size and result.frame.width <= feature_count(@items)
  claim every row in result.fixed_pivots { 0 <= row < fixed.size }
  claim every row in result.spanning { 0 <= row < others.size }

  if @shortcuts.basis is some(basis) {
    positions = fixed + others
    known = positions.map(at => @shortcuts.group_of[at])
    if basis.shortened(features_of(@items, positions), known) is some((short, width)) {
      rows = short.map(row => row[..])
      span = Span.new(rows[..fixed.size], rows[fixed.size..], width)
      if span.is_settled and span.fixed_pivots.size >= needed { return span }
    }
  }

  span_of(@items, fixed, others)
}
