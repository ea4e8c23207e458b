// One visitor's view of a pool, which leaves out what they dislike and what they've seen.

part of variety

// Why a visit's `recent` was refused. It holds that number.
pub type RecentError = negative_recent(Int)

RecentError is Shown {
  fn text(self) -> Text {
    match self {
      :negative_recent(recent) => "recent has to be 0 or more, not {recent}"
    }
  }
}

// A visit borrows its pool, and names items by the pool's positions.
pub type Visit {
  pub readonly required: List<Int>,  // These include the pool's, and have no repeats.
  pub readonly banned: List<Int>,    // These include the pool's.
  pub readonly seen: List<Int>,
  recent: Size,
  offer: Offer,
  all_pushing: Frozen<Kernel>,
}
  claim is_allowed(@items(), @banned, @required) and all_exist(@items(), @seen)
  claim all_exist(@items(), @banned)
  claim @offer.leaves_out(@banned, @seen)
  claim @offer.fits(@all_pushing.value)

// The required and banned items join the pool's. A seen item is shut out unless it's required, and
// so is each item whose features are a multiple of its own.
//
// The seen items are listed oldest first. The last `recent` of them push away their look-alikes, as
// required items do. For a size that can't be reached that way, the oldest of those stop pushing.
pub fn Visit.new(
  pool: Pool,
  required: [Int] = [],
  banned: [Int] = [],
  seen: [Int] = [],
  recent: Int = 0,
) -> Visit fails PoolError | RecentError {
  from pool
  spec all_required = pool.required + required
  spec is_valid = is_well_formed(pool.items, all_required, pool.banned + banned)
    and all_exist(pool.items, seen)
    and recent >= 0
  claim terminates
  claim never panics except [rotations_did_not_converge]
  claim if succeeds {
    identical(result.items(), pool.items)
      and result.banned == pool.banned + banned
      and result.seen == seen
  }

  claim if succeeds {
    every at: Int { result.required.has(at) == all_required.has(at) }
  }

  claim if succeeds {
    every item in pool.items { result.largest_size() <= item.features.size }
  }

  // A bad request is refused, and a refusal says something that's true of what it names.
  claim if succeeds { is_valid }
  claim if fails RecentError.negative_recent(named) { named == recent and recent < 0 }
  claim if fails PoolError(problem) {
    problem.is_true_of(pool.items, all_required, pool.banned + banned)
      or (problem is :no_such_item(at) and seen.has(at) and not (0 <= at < pool.items.size))
  }

  // A good one is accepted, unless a required item is too like the others.
  claim if is_valid {
    succeeds or (fails PoolError.required_too_alike(at) and all_required.has(at))
  }

  all_banned = pool.banned + banned
  is_banned = banned_flags(all_banned, pool.items.size)
  kept = checked_required(pool.items, pool.required + required, is_banned)
  if seen.first_where(at => not (0 <= at < pool.items.size)) is some(at) {
    fail PoolError.no_such_item(at)
  }

  if recent < 0 { fail RecentError.negative_recent(recent) }

  offer = Offer.new(pool, kept, all_banned, seen)
  Visit.from_offer(offer, kept, all_banned, seen, recent)
}

// The last `recent` of the seen items push, or all of them if there are fewer.
fn Visit.from_offer(
  take offer: Offer,
  required: [Int],
  banned: [Int],
  seen: [Int],
  recent: Int,
) -> Visit {
  from offer
  proved require recent >= 0, is_allowed(offer.pool.items, banned, required)
  proved require all_exist(offer.pool.items, banned), all_exist(offer.pool.items, seen)
  proved require offer.leaves_out(banned, seen)
  claim identical(result.offer, old offer)
  claim result.required == required and result.banned == banned and result.seen == seen

  pushing = seen.last_items(recent)
  all_pushing = Frozen.of(offer.kernel(required, pushing))
  Visit { required, banned, seen, recent: pushing.size, offer, all_pushing }
}

// The most items that one draw can have, counting the required ones. Pushing doesn't lower it.
pub fn Visit.largest_size(self) -> Int { @required.size + @offer.room() }

// Returns each item's chance of being in a draw of this size, or of free size if there's none.
pub fn Visit.chances(self, size: Int? = none) -> List<F64> fails SizeError {
  claim terminates
  claim never panics except [rotations_did_not_converge]
  claim succeeds == @supports(size)
  claim if size is some(fixed) and fixed > @largest_size() {
    fails SizeError.too_large(largest) and largest == @largest_size()
  }

  claim if size is some(fixed) and fixed < @required.size {
    fails SizeError.too_small(smallest) and smallest == @required.size
  }

  claim if succeeds { result.size == @items().size }
  claim if succeeds {
    every chance in result { 0.0 <= chance <= 1.0 or chance.is_nan() }
  }

  claim if succeeds {
    every at in @required { result[at] == 1.0 }
  }

  claim if succeeds {
    every at in @banned + @seen {
      if 0 <= at < result.size and not @required.has(at) { result[at] == 0.0 }
    }
  }

  count = pick_count(size, @required.size, @largest_size())
  kernel = @kernel_for(count)
  @source(kernel.value).chances(count)
}

// Returns the kernel for a draw that adds this many items to the required ones.
fn Visit.kernel_for(self, count: Int?) -> Frozen<Kernel> {
  require 0 <= (count else 0) <= @offer.room()
  claim @offer.fits(result.value) and result.mode_count() >= (count else 0)

  if count is some(fixed) and fixed > @all_pushing.mode_count() {
    Frozen.of(@offer.kernel_for(fixed, @required, @seen.last_items(@recent)))
  } else {
    @all_pushing
  }
}

// Draws a subset of this size, or of free size if there's none, and returns its items' positions in
// rising order.
pub fn Visit.draw(self, edit rng: random.Rng, size: Int? = none) -> List<Int> fails SizeError {
  claim terminates
  claim never panics except [no_row_is_left, rotations_did_not_converge]
  claim if succeeds { @is_subset_for(size, result) }
  claim if size is some(fixed) and fixed > @largest_size() {
    fails SizeError.too_large(largest) and largest == @largest_size()
  }

  claim if size is some(fixed) and fixed < @required.size {
    fails SizeError.too_small(smallest) and smallest == @required.size
  }

  claim succeeds == @supports(size)

  count = pick_count(size, @required.size, @largest_size())
  @subset_for(count, List.filled_by(@numbers_needed(), _ => rng.float()))
}

// How many random numbers `draw_with` needs.
pub fn Visit.numbers_needed(self) -> Int { 2 * @offer.room() }

// Like `draw`, but with random numbers of your own, which should be independent and spread evenly
// from 0 up to 1. The same numbers give the same subset.
pub fn Visit.draw_with(self, numbers: [F64], size: Int? = none) -> List<Int>
    fails SizeError | NumbersError {
  claim terminates
  claim never panics except [no_row_is_left, rotations_did_not_converge]
  claim if succeeds { @is_subset_for(size, result) }
  claim if size is some(fixed) and fixed > @largest_size() {
    fails SizeError.too_large(largest) and largest == @largest_size()
  }

  claim if size is some(fixed) and fixed < @required.size {
    fails SizeError.too_small(smallest) and smallest == @required.size
  }

  claim succeeds
    == (@supports(size)
      and numbers.size >= @numbers_needed()
      and numbers.all(number => 0.0 <= number < 1.0))

  claim if fails SizeError(_) { not @supports(size) }
  claim if fails NumbersError.too_few_numbers(needed) {
    numbers.size < needed and needed == @numbers_needed()
  }

  claim if fails NumbersError.bad_number(at) {
    numbers.get(at) is some(number) and not (0.0 <= number < 1.0)
  }

  count = pick_count(size, @required.size, @largest_size())
  check_numbers(numbers, @numbers_needed())
  @subset_for(count, numbers)
}

// Returns the required items and this many more, or a free number of them.
fn Visit.subset_for(self, count: Int?, numbers: [F64]) -> List<Int> {
  require numbers.size >= @numbers_needed()
  require 0 <= (count else 0) <= @offer.room()
  claim @is_subset_for(none, result)
  claim if count is some(fixed) { result.size == @required.size + fixed }

  kernel = @kernel_for(count)
  @source(kernel.value).subset(count, numbers)
}

fn Visit.source(self, kernel: Kernel) -> Source {
  proved require @offer.fits(kernel)

  Source {
    items: @offer.pool.items,
    required: @required,
    seen: @seen,
    candidates: @offer.candidates,
    kernel,
    room: @offer.room(),
  }
}

// The claims above are written in terms of these definitions.

pub spec fn Visit.items(self) -> [Item] { @offer.pool.items }

pub spec fn Visit.supports(self, size: Int?) -> Bool {
  if size is some(fixed) { @required.size <= fixed <= @largest_size() } else { true }
}

// The subset keeps every rule for a pool's draw of this size, and what it adds is new.
pub spec fn Visit.is_subset_for(self, size: Int?, subset: [Int]) -> Bool {
  is_allowed(@items(), @banned, subset)
    and (every at in @required { subset.has(at) })
    and (every at in subset {
      @required.has(at) or (@items()[at].quality > 0.0 and is_new(@items(), @seen, at))
    })
    and subset.is_sorted()
    and if size is some(fixed) { subset.size == fixed } else { subset.size <= @largest_size() }
}
