// The items that a visit may add to its required ones, and which of its recent items push.
// Offers are made in ways.stet, since that takes choosing how to weigh them.

part of variety

type Offer {
  pool: read Pool,
  candidates: List<Int>,  // These are some of the pool's.
  spanning: List<Int>,    // A few items that add the same directions as the candidates.
  unpushed: Plan,
}
  claim all_exist(@pool.items, @candidates) and all_exist(@pool.items, @spanning)
  claim @unpushed.fits(@pool, @candidates.size)

// The most items that a draw can take from the offer.
fn Offer.room(self) -> Int { @unpushed.mode_count() }

// No candidate is banned or seen, or has a quality of 0.
spec fn Offer.leaves_out(self, banned: [Int], seen: [Int]) -> Bool {
  every at in @candidates {
    @pool.items[at].quality > 0.0 and not banned.has(at) and not seen.has(at)
  }
}

spec fn Offer.fits(self, kernel: Kernel) -> Bool {
  kernel.way.candidate_count() == @candidates.size
    and kernel.mode_count() <= @room()
    and all_exist(@pool.items, kernel.pushing)
}

// The most that it can take when these items are fixed. This is quick, but it can be wrong if items
// are about as close as the tolerance.
fn Offer.likely_room(self, fixed: [Int]) -> Int {
  proved require all_exist(@pool.items, fixed)

  @pool.span(fixed, @spanning).added()
}

fn Offer.kernel(self, required: [Int], pushing: [Int]) -> Kernel {
  proved require all_exist(@pool.items, required), all_exist(@pool.items, pushing)
  claim @fits(result) and if pushing.is_empty() { result.mode_count() == @room() }

  if pushing.is_empty() { return Kernel.new(@unpushed, []) }
  var kernel = Kernel.new(@plan(required + pushing), pushing)

  // Items that are about as close as the tolerance can be counted as one direction without the
  // pushing items, and as two with them. The weakest modes come last.
  if kernel.mode_count() > @room() {
    kernel.modes = Frozen.of(kernel.modes.value[..@room()].list())
  }

  kernel
}

// Returns the kernel with the most of the latest entries pushing that has at least `count` modes.
fn Offer.kernel_for(self, count: Int, required: [Int], entries: [Int]) -> Kernel {
  require 0 <= count <= @room()
  proved require all_exist(@pool.items, required), all_exist(@pool.items, entries)
  claim @fits(result) and result.mode_count() >= count

  starts = List.filled_by(entries.size, at => at)

  // If the likely room was too hopeful, the next pass aims higher.
  for aim in count..@room() + 1 {
    stopped = starts.partition_point(first => @likely_room(required + entries[first..]) < aim)
    kernel = @kernel(required, entries[stopped..])
    if kernel.mode_count() >= count { return kernel }
  }

  @kernel(required, [])
}
