// Draws random subsets in which similar items seldom appear together.
//
// Each item is a vector that points along its features and is as long as its quality. A subset's
// chance is in proportion to the square of the volume that its vectors span, which is known as a
// determinantal point process. Items are named by their positions in the list that you give.

pub module

import random
import ./numerics/algebra
import ./numerics/frame { Frame }
import ./numerics/mixture
import ./numerics/projection { Projection }
import ./numerics/spectrum { Mode }

// An item is never drawn if its quality is 0 or its features are all 0, since it spans no volume.
pub data Item { quality: F64, features: List<F64> }

// Why a pool couldn't be made. Each case holds the position of an item.
pub type PoolError =
  | bad_quality(Int)          // It's negative, infinite or not a number.
  | bad_feature(Int)          // One is infinite or not a number.
  | wrong_feature_count(Int)  // It differs from the first item's.

PoolError is Shown {
  fn text(self) -> Text {
    match self {
      :bad_quality(item) => "item {item} needs a finite quality of 0 or more"
      :bad_feature(item) => "item {item} has a feature that isn't finite"
      :wrong_feature_count(item) => "item {item} doesn't have the same number of features as item 0"
    }
  }
}

// Why a size was refused. Each case holds the nearest size that's possible.
pub type SizeError = too_large(Int) | too_small(Int)

SizeError is Shown {
  fn text(self) -> Text {
    match self {
      :too_large(largest) => "the features support a size of at most {largest}"
      :too_small(smallest) => "the size has to be at least {smallest}"
    }
  }
}

// Why a list of random numbers was refused.
pub type NumbersError =
  | too_few_numbers(Int)  // It holds how many are needed.
  | bad_number(Int)       // It holds the position of one that isn't at least 0 and less than 1.

NumbersError is Shown {
  fn text(self) -> Text {
    match self {
      :too_few_numbers(needed) => "a draw needs {needed} random numbers"
      :bad_number(at) => "random number {at} has to be at least 0 and less than 1"
    }
  }
}

// Items that are ready to be drawn from. Making a pool is the slow part, so keep it for many draws.
pub type Pool {
  pub readonly items: List<Item>,
  candidates: List<Int>,  // The items that a draw may choose. A mode has an entry for each.
  modes: List<Mode>,
}

pub fn Pool.new(take items: List<Item>) -> Pool fails PoolError {
  check_items(items)

  candidates = List.filled_by(items.size, at => at).filter(at => items[at].quality > 0.0)
  modes = spectrum.modes(frame_of(items, candidates), candidates.map(at => items[at].quality))
  Pool { items, candidates, modes }
}

// Returns a frame with a row for each candidate, and a coordinate for each direction that they
// span. Qualities play no part in this, so they can't change the largest size.
fn frame_of(items: [Item], candidates: [Int]) -> Frame {
  var frame = Frame.new(candidates.map(at => algebra.unit(items[at].features)))
  frame.span_first(candidates.size)
  frame.flattened()
}

fn check_items(items: [Item]) fails PoolError {
  for at, item in items {
    if not item.quality.is_finite() or item.quality < 0.0 { fail :bad_quality(at) }
    if item.features.size != items[0].features.size { fail :wrong_feature_count(at) }
    if item.features.any(feature => not feature.is_finite()) { fail :bad_feature(at) }
  }
}

// The most items that one draw can have, which is the number of directions that the features span.
pub fn Pool.largest_size(self) -> Int { @modes.size }

// Returns how many items a draw of this size has to pick, or none if its size is free.
fn Pool.pick_count(self, size: Int?) -> Int? fails SizeError {
  fixed = try size
  if fixed > @largest_size() { fail :too_large(@largest_size()) }
  if fixed < 0 { fail :too_small(0) }
  fixed
}

// Returns each item's chance of being in a draw of this size, or of free size if there's none. They
// add up to the average size of a draw.
pub fn Pool.chances(self, size: Int? = none) -> List<F64> fails SizeError {
  mode_chances = mixture.chances(@modes, @pick_count(size))
  var chances = List.filled(@items.size, 0.0)
  for index, mode in @modes {
    for row, at in @candidates {
      // Rounding can take a certain item's total just past 1.
      chances[at] = min(chances[at] + mode_chances[index] * mode.shape[row] * mode.shape[row], 1.0)
    }
  }

  chances
}

// Draws a subset of this size, or of free size if there's none, and returns its items' positions in
// rising order.
pub fn Pool.draw(self, edit rng: random.Rng, size: Int? = none) -> List<Int> fails SizeError {
  count = @pick_count(size)
  @subset_for(count, List.filled_by(@numbers_needed(), _ => rng.float()))
}

// How many random numbers `draw_with` needs.
pub fn Pool.numbers_needed(self) -> Int { 2 * @modes.size }

// Like `draw`, but with random numbers of your own, which should be independent and spread evenly
// from 0 up to 1. The same numbers give the same subset.
pub fn Pool.draw_with(self, numbers: [F64], size: Int? = none) -> List<Int>
    fails SizeError | NumbersError {
  count = @pick_count(size)
  if numbers.size < @numbers_needed() { fail NumbersError.too_few_numbers(@numbers_needed()) }
  if numbers.find_where(number => not (0.0 <= number < 1.0)) is some(at) {
    fail NumbersError.bad_number(at)
  }

  @subset_for(count, numbers)
}

// There's a number for each mode, and then one for each pick.
fn Pool.subset_for(self, count: Int?, numbers: [F64]) -> List<Int> {
  chosen = mixture.choose(@modes, count, numbers)
  var projection = Projection.new(@modes, chosen, @candidates.size), subset = List<Int>()
  var picks = 0
  while picks < chosen.size {
    row = projection.propose(numbers[@modes.size + picks])
    at = @candidates[row]

    // A twin of an earlier pick has no weight, but we don't leave that rule to rounding.
    if can_join(@items, subset, at) {
      projection.pick(row)
      subset.push(at)
      picks += 1
    }

    projection.rule_out(row)
  }

  subset.sorted()
}

fn can_join(items: [Item], subset: [Int], at: Int) -> Bool {
  subset.all(other => other != at and items[other].features != items[at].features)
}
