// The items that a visit may add to its required ones, and the arithmetic that weighs them. It
// treats required and pushing items alike, and calls both *fixed*.

part of variety

type Offer {
  pool: read Pool,
  candidates: List<Int>,  // These are some of the pool's.
  spanning: List<Int>,    // A few items that add the same directions as the candidates.
  unpushed: Plan,
}

// The first half of the work of finding a kernel's modes.
type Plan { groups: Groups, factors: Factors }

type Kernel { groups: Groups, modes: List<Mode> }

fn Plan.finished(take self) -> Kernel {
  Kernel { groups: take @groups, modes: (take @factors).modes() }
}

// Offers each of the pool's candidates that isn't shut out.
fn Offer.new(pool: Pool, required: [Int], is_shut_out: [Bool]) -> Offer fails PoolError {
  from pool

  candidates = pool.candidates.filter(at => not is_shut_out[at])
  (groups, leaders) = grouped(pool.items, pool.twin_labels, candidates)
  span = span_of(pool.items, required, leaders)
  check_spanned(span, required)
  spanning = span.spanning.map(row => leaders[row])
  factors = Factors.new(take span.frame, groups.qualities)
  Offer { pool, candidates, spanning, unpushed: Plan { groups, factors } }
}

// The most items that a draw can take from the offer.
fn Offer.room(self) -> Int { @unpushed.factors.mode_count() }

// The most that it can take when these items are fixed. This is quick, but it can be wrong if items
// are about as close as the tolerance.
fn Offer.likely_room(self, fixed: [Int]) -> Int { span_of(@pool.items, fixed, @spanning).added() }

fn Offer.kernel(self, required: [Int], pushing: [Int]) -> Kernel {
  if pushing.is_empty() { return @unpushed.finished() }

  (groups, leaders) = grouped(@pool.items, @pool.twin_labels, @candidates)
  span = span_of(@pool.items, required + pushing, leaders)
  factors = Factors.new(take span.frame, groups.qualities)
  var kernel = Plan { groups, factors }.finished()

  // Items that are about as close as the tolerance can be counted as one direction without the
  // pushing items, and as two with them. The weakest modes come last.
  kernel.modes.truncate(@room())
  kernel
}

// Returns the kernel with the most of the latest entries pushing that has at least `count` modes.
fn Offer.kernel_for(self, count: Int, required: [Int], entries: [Int]) -> Kernel {
  require 0 <= count <= @room()

  // If the likely room was too hopeful, the next pass aims higher.
  for aim in count..@room() + 1 {
    stopped = List
      .filled_by(entries.size, at => at)
      .partition_point(first => @likely_room(required + entries[first..]) < aim)
    kernel = @kernel(required, entries[stopped..])
    if kernel.modes.size >= count { return kernel }
  }

  @kernel(required, [])
}

// Returns some of a kernel's modes, with an entry for each candidate.
fn Kernel.spread(self, modes: [Mode]) -> List<Mode> { spread(@groups, modes) }
