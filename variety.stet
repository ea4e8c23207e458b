// Draws random subsets in which similar items seldom appear together.
//
// Each item is a vector that points along its features and is as long as its quality. A subset's
// chance is in proportion to the square of the volume that its vectors span, which is known as a
// determinantal point process. Items are named by their positions in the list that you give.

pub module

import ./numerics/algebra
import ./numerics/frame { Frame }

// An item is never drawn if its quality is 0 or its features are all 0, since it spans no volume.
pub data Item { quality: F64, features: List<F64> }

// Why a pool couldn't be made. Each case holds the position of an item.
pub type PoolError =
  | bad_quality(Int)          // It's negative, infinite or not a number.
  | bad_feature(Int)          // One is infinite or not a number.
  | wrong_feature_count(Int)  // It differs from the first item's.

PoolError is Shown {
  fn text(self) -> Text {
    match self {
      :bad_quality(item) => "item {item} needs a finite quality of 0 or more"
      :bad_feature(item) => "item {item} has a feature that isn't finite"
      :wrong_feature_count(item) => "item {item} doesn't have the same number of features as item 0"
    }
  }
}

// Items that are ready to be drawn from. Making a pool is the slow part, so keep it for many draws.
pub type Pool { pub readonly items: List<Item>, rank: Size }

pub fn Pool.new(take items: List<Item>) -> Pool fails PoolError {
  check_items(items)

  usable = items.filter(item => item.quality > 0.0)
  var frame = Frame.new(usable.map(item => algebra.unit(item.features)))
  frame.span_first(usable.size)
  Pool { items, rank: frame.rank }
}

fn check_items(items: [Item]) fails PoolError {
  for at, item in items {
    if not item.quality.is_finite() or item.quality < 0.0 { fail :bad_quality(at) }
    if item.features.size != items[0].features.size { fail :wrong_feature_count(at) }
    if item.features.any(feature => not feature.is_finite()) { fail :bad_feature(at) }
  }
}

// The most items that one draw can have, which is the number of directions that the features span.
pub fn Pool.largest_size(self) -> Int { @rank }
