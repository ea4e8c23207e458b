// What a request can be refused for, and the checks that pools and visits share.

part of variety

// Why a pool or a visit couldn't be made. Each case holds the position of an item.
pub type PoolError =
  | bad_quality(Int)          // It's negative, infinite or not a number.
  | bad_feature(Int)          // One is infinite or not a number.
  | wrong_feature_count(Int)  // It differs from the first item's.
  | no_such_item(Int)         // It's required, banned or seen, but isn't a position in the list.
  | required_and_banned(Int)
  | required_too_alike(Int)  // Its features are all 0, or a mix of the other required items'.

PoolError is Shown {
  fn text(self) -> Text {
    match self {
      :bad_quality(item) => "item {item} needs a finite quality of 0 or more"
      :bad_feature(item) => "item {item} has a feature that isn't finite"
      :wrong_feature_count(item) => "item {item} doesn't have the same number of features as item 0"
      :no_such_item(item) => "there's no item {item}"
      :required_and_banned(item) => "item {item} is both required and banned"
      :required_too_alike(item) =>
        "item {item}'s features add no direction to the other required items'"
    }
  }
}

// Why a size was refused. Each case holds the nearest size that's possible.
pub type SizeError = too_large(Int) | too_small(Int)

SizeError is Shown {
  fn text(self) -> Text {
    match self {
      :too_large(largest) => "the features support a size of at most {largest}"
      :too_small(smallest) => "the size has to be at least {smallest}"
    }
  }
}

// Why a list of random numbers was refused.
pub type NumbersError =
  | too_few_numbers(Int)  // It holds how many are needed.
  | bad_number(Int)       // It holds the position of one that isn't at least 0 and less than 1.

NumbersError is Shown {
  fn text(self) -> Text {
    match self {
      :too_few_numbers(needed) => "a draw needs {needed} random numbers"
      :bad_number(at) => "random number {at} has to be at least 0 and less than 1"
    }
  }
}

fn check_items(items: [Item]) fails PoolError {
  claim succeeds == is_well_formed(items, [], [])
  claim if fails problem { problem.is_true_of(items, [], []) }

  for at, item in items {
    if not item.quality.is_finite() or item.quality < 0.0 { fail :bad_quality(at) }
    if item.features.size != items[0].features.size { fail :wrong_feature_count(at) }
    if item.features.any(feature => not feature.is_finite()) { fail :bad_feature(at) }
  }
}

fn banned_flags(banned: [Int], item_count: Size) -> List<Bool> fails PoolError {
  claim if succeeds { result.size == item_count }
  claim if succeeds {
    every at in banned { 0 <= at < item_count and result[at] }
  }

  claim if succeeds {
    every at in 0..item_count { result[at] == banned.has(at) }
  }

  var is_banned = List.filled(item_count, false)
  for at in banned {
    if not (0 <= at < item_count) { fail :no_such_item(at) }
    is_banned[at] = true
  }

  is_banned
}

// Returns the required items without repeats. If there are more of them than features, it keeps
// just one too many. That's enough for `check_spanned` to name one that's a mix of the others.
fn checked_required(items: [Item], required: [Int], is_banned: [Bool]) -> List<Int>
    fails PoolError {
  proved require is_banned.size == items.size
  claim if succeeds { is_allowed(items, [], result) }
  claim if succeeds {
    every at in result { required.has(at) and not is_banned[at] }
  }

  claim if succeeds and result.size <= feature_count(items) {
    every at in required { result.has(at) }
  }

  var kept = List<Int>()
  for at in required {
    if not (0 <= at < items.size) { fail :no_such_item(at) }
    if is_banned[at] { fail :required_and_banned(at) }
    if kept.size > feature_count(items) or kept.has(at) { continue }
    if not can_join(items, kept, at) { fail :required_too_alike(at) }
    kept.push(at)
  }

  kept
}

// Whether the item isn't in the subset, and isn't identical to one that is.
fn can_join(items: [Item], subset: [Int], at: Int) -> Bool {
  proved require 0 <= at < items.size, every other in subset { 0 <= other < items.size }

  subset.all(other => other != at and items[other].features != items[at].features)
}

// Checks that each required item, as one of the span's fixed rows, has used up a direction.
fn check_spanned(span: Span, required: [Int]) fails PoolError {
  claim succeeds or (fails :required_too_alike(at) and required.has(at))
  claim if succeeds { required.size <= span.frame.rank }

  for row, at in required {
    if not span.fixed_pivots.has(row) { fail :required_too_alike(at) }
  }

  proof pigeonhole(range_list(0, required.size), row => row, span.fixed_pivots)
}

// Returns how many items a draw of this size adds to the required ones, or none if its size is
// free.
fn pick_count(size: Int?, smallest: Size, largest: Int) -> Int? fails SizeError {
  fixed = try size
  if fixed > largest { fail :too_large(largest) }
  if fixed < smallest { fail :too_small(smallest) }
  fixed - smallest
}

fn check_numbers(numbers: [F64], needed: Int) fails NumbersError {
  if numbers.size < needed { fail :too_few_numbers(needed) }
  if numbers.find_where(number => not (0.0 <= number < 1.0)) is some(at) { fail :bad_number(at) }
}
