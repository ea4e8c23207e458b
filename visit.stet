// One visitor's view of a pool, which leaves out what they dislike and what they've seen.

part of variety

// A visit borrows its pool, and names items by the pool's positions.
pub type Visit {
  pub readonly required: List<Int>,  // These include the pool's, and have no repeats.
  pub readonly banned: List<Int>,    // These include the pool's.
  pub readonly seen: List<Int>,
  offer: Offer,
}

// The required and banned items join the pool's. A seen item is shut out unless it's required, and
// so is each item whose features are a multiple of its own.
pub fn Visit.new(pool: Pool, required: [Int] = [], banned: [Int] = [], seen: [Int] = []) -> Visit
    fails PoolError {
  from pool

  all_banned = pool.banned + banned
  is_banned = banned_flags(all_banned, pool.items.size)
  kept = checked_required(pool.items, pool.required + required, is_banned)
  if seen.first_where(at => not (0 <= at < pool.items.size)) is some(at) { fail :no_such_item(at) }

  // A required item's twins can't be drawn either.
  var is_label_used = List.filled(pool.items.size, false)
  for at in seen + kept { is_label_used[pool.twin_labels[at]] = true }
  is_shut_out =
    List.filled_by(pool.items.size, at => is_banned[at] or is_label_used[pool.twin_labels[at]])

  offer = Offer.new(pool, kept, is_shut_out)
  Visit { required: kept, banned: all_banned, seen, offer }
}

// The most items that one draw can have, counting the required ones.
pub fn Visit.largest_size(self) -> Int { @required.size + @offer.room() }

// Returns each item's chance of being in a draw of this size, or of free size if there's none.
pub fn Visit.chances(self, size: Int? = none) -> List<F64> fails SizeError {
  count = pick_count(size, @required.size, @largest_size())
  item_chances(@offer.pool.items.size, @required, @offer.candidates, @offer.modes, count)
}

// Draws a subset of this size, or of free size if there's none, and returns its items' positions in
// rising order.
pub fn Visit.draw(self, edit rng: random.Rng, size: Int? = none) -> List<Int> fails SizeError {
  count = pick_count(size, @required.size, @largest_size())
  @subset_for(count, List.filled_by(@numbers_needed(), _ => rng.float()))
}

// How many random numbers `draw_with` needs.
pub fn Visit.numbers_needed(self) -> Int { 2 * @offer.room() }

// Like `draw`, but with random numbers of your own, which should be independent and spread evenly
// from 0 up to 1. The same numbers give the same subset.
pub fn Visit.draw_with(self, numbers: [F64], size: Int? = none) -> List<Int>
    fails SizeError | NumbersError {
  count = pick_count(size, @required.size, @largest_size())
  check_numbers(numbers, @numbers_needed())
  @subset_for(count, numbers)
}

// There's a number for each mode, and then one for each pick.
fn Visit.subset_for(self, count: Int?, numbers: [F64]) -> List<Int> {
  require numbers.size >= @numbers_needed()
  require 0 <= (count else 0) <= @offer.room()

  chosen = mixture.choose(@offer.modes, count, numbers)
  projection = Projection.new(@offer.modes, chosen, @offer.candidates.size)
  picks = numbers[@offer.room()..][..chosen.size]
  picked(@offer.pool.items, @required, @seen, @offer.candidates, projection, picks)
}
