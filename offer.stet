// The items that a visit may add to its required ones, and the arithmetic that weighs them. It
// treats required and pushing items alike, and calls both *fixed*.

part of variety

type Offer {
  pool: read Pool,
  candidates: List<Int>,  // These are some of the pool's.
  spanning: List<Int>,    // A few items that add the same directions as the candidates.
  unpushed: Plan,
}

// What the arithmetic has a row for. The pool's summary is far quicker, but can't always be
// trusted.
type Rows = summarized(Remainder) | grouped(Groups)

// The first half of the work of finding a kernel's modes.
type Plan { rows: Rows, factors: Factors }

type Kernel { rows: Rows, modes: List<Mode> }

fn Plan.finished(take self) -> Kernel {
  Kernel { rows: take @rows, modes: (take @factors).modes() }
}

// Offers each of the pool's candidates that isn't shut out.
fn Offer.new(pool: Pool, required: [Int], is_shut_out: [Bool]) -> Offer fails PoolError {
  from pool

  var candidates = List<Int>(), open_rows = List<Int>(), shut_rows = List<Int>()
  for row, at in pool.candidates {
    if is_shut_out[at] {
      shut_rows.push(row)
    } else {
      open_rows.push(row)
      candidates.push(at)
    }
  }

  // If the required items may be too alike, a new pool's arithmetic decides, and names the item.
  real = span_of(pool.items, required, pool.spanning)
  if real.fixed_pivots.size == required.size
      and pool.summary?.without(pool.modes, shut_rows, open_rows) is some(remainder)
      and quick_plan(pool.items, remainder, required, real) is some(unpushed) {
    return Offer { pool, candidates, spanning: pool.spanning, unpushed }
  }

  (groups, leaders) = grouped(pool.items, pool.twin_labels, candidates)
  span = span_of(pool.items, required, leaders)
  check_spanned(span, required)
  spanning = span.spanning.map(row => leaders[row])
  factors = Factors.new(take span.frame, groups.qualities)
  Offer { pool, candidates, spanning, unpushed: Plan { rows: :grouped(groups), factors } }
}

// `real` is the span of the fixed items and the pool's spanning ones.
fn quick_plan(items: [Item], remainder: Remainder, fixed: [Int], real: Span) -> Plan? {
  pivots = real.fixed_pivots.map(row => fixed[row])
  factors = try remainder.factors(features_of(items, pivots), real)
  Plan { rows: :summarized(remainder), factors }
}

// The most items that a draw can take from the offer.
fn Offer.room(self) -> Int { @unpushed.factors.mode_count() }

// The most that it can take when these items are fixed. This is quick, but it can be wrong if items
// are about as close as the tolerance.
fn Offer.likely_room(self, fixed: [Int]) -> Int { span_of(@pool.items, fixed, @spanning).added() }

fn Offer.plan(self, fixed: [Int]) -> Plan {
  if @unpushed.rows is :summarized(remainder) {
    real = span_of(@pool.items, fixed, @spanning)
    if quick_plan(@pool.items, remainder, fixed, real) is some(plan) { return plan }
  }

  (groups, leaders) = grouped(@pool.items, @pool.twin_labels, @candidates)
  span = span_of(@pool.items, fixed, leaders)
  factors = Factors.new(take span.frame, groups.qualities)
  Plan { rows: :grouped(groups), factors }
}

fn Offer.kernel(self, required: [Int], pushing: [Int]) -> Kernel {
  if pushing.is_empty() { return (copy @unpushed).finished() }
  var kernel = @plan(required + pushing).finished()

  // Items that are about as close as the tolerance can be counted as one direction without the
  // pushing items, and as two with them. The weakest modes come last.
  kernel.modes.truncate(@room())
  kernel
}

// Returns the kernel with the most of the latest entries pushing that has at least `count` modes.
fn Offer.kernel_for(self, count: Int, required: [Int], entries: [Int]) -> Kernel {
  require 0 <= count <= @room()

  starts = List.filled_by(entries.size, at => at)

  // If the likely room was too hopeful, the next pass aims higher.
  for aim in count..@room() + 1 {
    stopped = starts.partition_point(first => @likely_room(required + entries[first..]) < aim)
    kernel = @kernel(required, entries[stopped..])
    if kernel.modes.size >= count { return kernel }
  }

  @kernel(required, [])
}

// Returns some of a kernel's modes, with an entry for each candidate.
fn Offer.spread(self, rows: Rows, modes: [Mode]) -> List<Mode> {
  match rows {
    :summarized(remainder) => remainder.spread(@pool.modes, modes)
    :grouped(groups) => spread(groups, modes)
  }
}
