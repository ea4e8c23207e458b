// Draws random subsets in which similar items seldom appear together.
//
// Each item is a vector that points along its features and is as long as its quality. A subset's
// chance is in proportion to the square of the volume that its vectors span, which is known as a
// determinantal point process. Items are named by their positions in the list that you give.

pub module

must only panic explicitly

part checks, draw, kernel, offer, prepare, swap, visit, ways

import random
import ./numerics/basis { Basis }
import ./numerics/gram { Gram, turned }
import ./numerics/mixture
import ./numerics/multiples { Multiples }
import ./numerics/projection { Projection, no_row_is_left }
import ./numerics/span { Span, distances, find_mix }
import ./numerics/spectrum { Factors, Mode, rotations_did_not_converge }
import ./numerics/summary { Remainder, Summary }
import ./numerics/symmetric { Turn }
import ./numerics/twins { Groups, Twins }

// An item spans no volume, and so is never chosen, if its quality is 0 or its features are all 0.
pub data Item { quality: F64, features: List<F64> }

// Items that are ready to be drawn from. Making a pool is the slow part, so keep it for many draws.
pub type Pool {
  pub readonly items: List<Item>,
  pub readonly required: List<Int>,  // These have no repeats.
  pub readonly banned: List<Int>,
  multiples: Multiples,   // Which items are twins or multiples of each other.
  candidates: List<Int>,  // The items that a draw may add. A mode has an entry for each.
  kernel: Kernel,
  spanning: List<Int>,  // A few candidates that add every direction that they all do.
  shortcuts: Shortcuts,
}
  claim is_allowed(@items, @banned, @required)
  claim @multiples.twins.labels.size == @items.size
  claim every at in @candidates { 0 <= at < @items.size and not @banned.has(at) }
  // No item is left out of the draws without a reason.
  claim every at, item in @items {
    @candidates.has(at) == (item.quality > 0.0 and not @banned.has(at) and not @required.has(at))
  }
  claim @kernel.way is :pool_modes(count) and count == @candidates.size
  claim @kernel.pushing.is_empty()
  claim @required.size + @kernel.mode_count() <= feature_count(@items)
  claim is_well_formed(@items, [], @banned) and all_exist(@items, @spanning)
  claim @shortcuts.fit(@items, @candidates.size)

// Draws from the pool are as if we drew from all the items, again and again, until the subset had
// every required item and no banned one. A required item's quality makes no difference, even if 0.
pub fn Pool.new(take items: List<Item>, required: [Int] = [], banned: [Int] = []) -> Pool
    fails PoolError {
  claim terminates
  claim never panics except [rotations_did_not_converge]
  claim if succeeds {
    identical(result.items, old items) and result.banned == banned
  }

  claim if succeeds {
    every at: Int { result.required.has(at) == required.has(at) }
  }

  claim if succeeds {
    every item in result.items { result.largest_size() <= item.features.size }
  }

  // A bad request is refused, and a refusal says something that's true of the item that it names.
  claim if succeeds { is_well_formed(old items, required, banned) }
  claim if fails problem { problem.is_true_of(old items, required, banned) }

  // A good one is accepted, unless a required item is too like the others.
  claim if is_well_formed(old items, required, banned) {
    succeeds or (fails :required_too_alike(at) and required.has(at))
  }

  check_items(items)
  is_banned = banned_flags(banned, items.size)
  kept = checked_required(items, required, is_banned)
  Pool.prepare(items, kept, banned, is_banned)
}

// The most items that one draw can have, counting the required ones. It's the number of directions
// that are spanned by the features of the items that can appear.
pub fn Pool.largest_size(self) -> Int { @required.size + @kernel.mode_count() }

// Returns each item's chance of being in a draw of this size, or of free size if there's none. They
// add up to the average size of a draw.
pub fn Pool.chances(self, size: Int? = none) -> List<F64> fails SizeError {
  claim terminates
  claim never panics
  claim succeeds == @supports(size)
  claim if size is some(fixed) and fixed > @largest_size() {
    fails SizeError.too_large(largest) and largest == @largest_size()
  }

  claim if size is some(fixed) and fixed < @required.size {
    fails SizeError.too_small(smallest) and smallest == @required.size
  }

  claim if succeeds { result.size == @items.size }

  // The prover can't follow `exp` and `ln`, so it's only tested that no chance is a NaN.
  claim if succeeds {
    every chance in result { 0.0 <= chance <= 1.0 or chance.is_nan() }
  }

  claim if succeeds {
    every at in @required { result[at] == 1.0 }
  }

  claim if succeeds {
    every at in @banned {
      if 0 <= at < result.size { result[at] == 0.0 }
    }
  }

  count = pick_count(size, @required.size, @largest_size())
  @source().chances(count)
}

// Draws a subset of this size, or of free size if there's none, and returns its items' positions in
// rising order.
pub fn Pool.draw(self, edit rng: random.Rng, size: Int? = none) -> List<Int> fails SizeError {
  claim terminates
  claim never panics except [no_row_is_left]
  claim if succeeds { @is_subset_for(size, result) }
  claim if size is some(fixed) and fixed > @largest_size() {
    fails SizeError.too_large(largest) and largest == @largest_size()
  }

  claim if size is some(fixed) and fixed < @required.size {
    fails SizeError.too_small(smallest) and smallest == @required.size
  }

  claim succeeds == @supports(size)

  count = pick_count(size, @required.size, @largest_size())
  @source().subset(count, List.filled_by(@numbers_needed(), _ => rng.float()))
}

// How many random numbers `draw_with` needs.
pub fn Pool.numbers_needed(self) -> Int { 2 * @kernel.mode_count() }

// Like `draw`, but with random numbers of your own, which should be independent and spread evenly
// from 0 up to 1. The same numbers give the same subset.
pub fn Pool.draw_with(self, numbers: [F64], size: Int? = none) -> List<Int>
    fails SizeError | NumbersError {
  claim terminates
  claim never panics except [no_row_is_left]
  claim if succeeds { @is_subset_for(size, result) }
  claim if size is some(fixed) and fixed > @largest_size() {
    fails SizeError.too_large(largest) and largest == @largest_size()
  }

  claim if size is some(fixed) and fixed < @required.size {
    fails SizeError.too_small(smallest) and smallest == @required.size
  }

  claim succeeds
    == (@supports(size)
      and numbers.size >= @numbers_needed()
      and numbers.all(number => 0.0 <= number < 1.0))

  claim if fails SizeError(_) { not @supports(size) }
  claim if fails NumbersError.too_few_numbers(needed) {
    numbers.size < needed and needed == @numbers_needed()
  }

  claim if fails NumbersError.bad_number(at) {
    numbers.get(at) is some(number) and not (0.0 <= number < 1.0)
  }

  count = pick_count(size, @required.size, @largest_size())
  check_numbers(numbers, @numbers_needed())
  @source().subset(count, numbers)
}

fn Pool.source(self) -> Source {
  from self

  Source {
    items: @items,
    required: @required,
    seen: [],
    candidates: @candidates,
    kernel: @kernel,
    room: @kernel.mode_count(),
  }
}

// The claims above are written in terms of these definitions.

pub spec fn all_exist(items: [Item], positions: [Int]) -> Bool {
  every at in positions { 0 <= at < items.size }
}

// Every number is valid, and so is every position that's required or banned.
pub spec fn is_well_formed(items: [Item], required: [Int], banned: [Int]) -> Bool {
  (every item in items {
    0.0 <= item.quality <= F64.max_value()
      and item.features.size == items[0].features.size
      and every feature in item.features { feature.is_finite() }
  })
    and (every at in banned { 0 <= at < items.size })
    and every at in required { 0 <= at < items.size and not banned.has(at) }
}

pub spec fn PoolError.is_true_of(self, items: [Item], required: [Int], banned: [Int]) -> Bool {
  match self {
    :bad_quality(at) => 0 <= at < items.size and not (0.0 <= items[at].quality <= F64.max_value())
    :bad_feature(at) => 0 <= at < items.size
      and any feature in items[at].features { not feature.is_finite() }
    :wrong_feature_count(at) =>
      0 <= at < items.size and items[at].features.size != items[0].features.size
    :no_such_item(at) => (required.has(at) or banned.has(at)) and not (0 <= at < items.size)
    :required_and_banned(at) => required.has(at) and banned.has(at)
    :required_too_alike(at) => required.has(at)  // It's only tested that the item is too alike.
  }
}

// The subset's items all exist and aren't banned. None is repeated, and no two have identical
// features.
pub spec fn is_allowed(items: [Item], banned: [Int], subset: [Int]) -> Bool {
  (every at in subset { 0 <= at < items.size and not banned.has(at) })
    and subset.all_distinct(at => at)
    and every a in subset {
      every b in subset { a == b or items[a].features != items[b].features }
    }
}

// The item wasn't seen, and nor was one with identical features.
pub spec fn is_new(items: [Item], seen: [Int], at: Int) -> Bool {
  0 <= at < items.size and every other in seen {
    0 <= other < items.size and other != at and items[other].features != items[at].features
  }
}

pub spec fn Pool.supports(self, size: Int?) -> Bool {
  if size is some(fixed) { @required.size <= fixed <= @largest_size() } else { true }
}

// The subset keeps every rule for a draw of this size.
pub spec fn Pool.is_subset_for(self, size: Int?, subset: [Int]) -> Bool {
  is_allowed(@items, @banned, subset)
    and (every at in @required { subset.has(at) })
    and (every at in subset { @required.has(at) or @items[at].quality > 0.0 })
    and subset.is_sorted()
    and if size is some(fixed) { subset.size == fixed } else { subset.size <= @largest_size() }
}
