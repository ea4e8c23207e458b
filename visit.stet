// One visitor's view of a pool, which leaves out what they dislike and what they've seen.

part of variety

// Why a visit's `recent` was refused. It holds that number.
pub type RecentError = negative_recent(Int)

RecentError is Shown {
  fn text(self) -> Text {
    match self {
      :negative_recent(recent) => "recent has to be 0 or more, not {recent}"
    }
  }
}

// A visit borrows its pool, and names items by the pool's positions.
pub type Visit {
  pub readonly required: List<Int>,  // These include the pool's, and have no repeats.
  pub readonly banned: List<Int>,    // These include the pool's.
  pub readonly seen: List<Int>,
  recent: Size,
  offer: Offer,
  all_pushing: Frozen<Kernel>,
}

// The required and banned items join the pool's. A seen item is shut out unless it's required, and
// so is each item whose features are a multiple of its own.
//
// The seen items are listed oldest first. The last `recent` of them push away their look-alikes, as
// required items do. For a size that can't be reached that way, the oldest of those stop pushing.
pub fn Visit.new(
  pool: Pool,
  required: [Int] = [],
  banned: [Int] = [],
  seen: [Int] = [],
  recent: Int = 0,
) -> Visit fails PoolError | RecentError {
  from pool

  all_banned = pool.banned + banned
  is_banned = banned_flags(all_banned, pool.items.size)
  kept = checked_required(pool.items, pool.required + required, is_banned)
  if seen.first_where(at => not (0 <= at < pool.items.size)) is some(at) {
    fail PoolError.no_such_item(at)
  }

  if recent < 0 { fail RecentError.negative_recent(recent) }

  // A required item's twins can't be drawn either.
  var is_label_used = List.filled(pool.items.size, false)
  for at in seen + kept { is_label_used[pool.twin_labels[at]] = true }
  is_shut_out =
    List.filled_by(pool.items.size, at => is_banned[at] or is_label_used[pool.twin_labels[at]])

  offer = Offer.new(pool, kept, is_shut_out)
  pushing = seen.last_items(recent)
  all_pushing = Frozen.of(offer.kernel(kept, pushing))
  Visit { required: kept, banned: all_banned, seen, recent: pushing.size, offer, all_pushing }
}

// The most items that one draw can have, counting the required ones. Pushing doesn't lower it.
pub fn Visit.largest_size(self) -> Int { @required.size + @offer.room() }

// Returns each item's chance of being in a draw of this size, or of free size if there's none.
pub fn Visit.chances(self, size: Int? = none) -> List<F64> fails SizeError {
  count = pick_count(size, @required.size, @largest_size())
  kernel = @kernel_for(count)
  modes = @offer.spread(kernel.rows, kernel.modes)
  item_chances(@offer.pool.items.size, @required, @offer.candidates, modes, count)
}

// Returns the kernel for a draw that adds this many items to the required ones.
fn Visit.kernel_for(self, count: Int?) -> Frozen<Kernel> {
  require 0 <= (count else 0) <= @offer.room()

  if count is some(fixed) and fixed > @all_pushing.modes.size {
    Frozen.of(@offer.kernel_for(fixed, @required, @seen.last_items(@recent)))
  } else {
    @all_pushing
  }
}

// Draws a subset of this size, or of free size if there's none, and returns its items' positions in
// rising order.
pub fn Visit.draw(self, edit rng: random.Rng, size: Int? = none) -> List<Int> fails SizeError {
  count = pick_count(size, @required.size, @largest_size())
  @subset_for(count, List.filled_by(@numbers_needed(), _ => rng.float()))
}

// How many random numbers `draw_with` needs.
pub fn Visit.numbers_needed(self) -> Int { 2 * @offer.room() }

// Like `draw`, but with random numbers of your own, which should be independent and spread evenly
// from 0 up to 1. The same numbers give the same subset.
pub fn Visit.draw_with(self, numbers: [F64], size: Int? = none) -> List<Int>
    fails SizeError | NumbersError {
  count = pick_count(size, @required.size, @largest_size())
  check_numbers(numbers, @numbers_needed())
  @subset_for(count, numbers)
}

// There's a number for each mode, and then one for each pick.
fn Visit.subset_for(self, count: Int?, numbers: [F64]) -> List<Int> {
  require numbers.size >= @numbers_needed()
  require 0 <= (count else 0) <= @offer.room()

  kernel = @kernel_for(count)
  chosen = mixture.choose(kernel.modes, count, numbers).map(index => kernel.modes[index])
  modes = @offer.spread(kernel.rows, chosen)
  projection =
    Projection.new(modes, List.filled_by(modes.size, index => index), @offer.candidates.size)
  picks = numbers[@offer.room()..][..chosen.size]
  picked(@offer.pool.items, @required, @seen, @offer.candidates, projection, picks)
}
