import random
import variety { Pool }
import ./expectations { expect_fair_verdict }
import ./generators { awkward_items }
import ./model
import ./samples { item }

test "a bad number is refused, and its item is named" {
  good = item([1.0, 0.0])
  bad = each(F64.nan(), F64.infinity(), -F64.infinity())
  expect Pool.new([good, item([0.0, 1.0], bad)]) fails :bad_quality(1)
  expect Pool.new([good, item([0.0, 1.0], -0.5)]) fails :bad_quality(1)
  expect Pool.new([good, good, item([0.0, bad])]) fails :bad_feature(2)
  expect Pool.new([good, item([1.0])]) fails :wrong_feature_count(1)
}

test "an item is checked even if it's banned or required" {
  items = [item([1.0, 0.0]), item([0.0, 1.0], -1.0)]
  expect Pool.new(items, banned: [1]) fails :bad_quality(1)
  expect Pool.new(items, required: [1]) fails :bad_quality(1)
}

test "items that span no volume add nothing to the largest size" {
  expect Pool.new([]).largest_size() == 0
  expect Pool.new([item([])]).largest_size() == 0
  expect Pool.new([item([0.0, 0.0]), item([1.0, 0.0], 0.0), item([0.0, 1.0])]).largest_size() == 1
}

test "rounding error isn't taken for a direction, but a small real difference is" {
  tenths = [item([0.1, 0.2, 0.3]), item([0.4, 0.5, 0.6]), item([0.7, 0.8, 0.9])]
  expect Pool.new(tenths).largest_size() == 2
  expect Pool.new([item([1.0, 0.0]), item([1.0, 1e-8])]).largest_size() == 2
  expect Pool.new([item([1.0, 0.0]), item([1.0, 1e-10])]).largest_size() == 1
}

test "features and qualities can be as large or as small as a float" {
  scale = each(5e-324, F64.max_value())
  quality = each(5e-324, F64.max_value())
  pool = Pool.new([item([scale, scale], quality), item([1.0, 1.0]), item([1.0, 0.0])])
  expect pool.largest_size() == 2
  expect Pool.new([item([scale, scale], quality), item([1.0, 0.0])]).largest_size() == 2
}

test "required and banned items have to exist, and can't be both" {
  items = [item([1.0, 0.0]), item([0.0, 1.0])]
  missing = each(-1, 2)
  expect Pool.new(items, required: [0, missing]) fails :no_such_item(missing)
  expect Pool.new(items, banned: [0, missing]) fails :no_such_item(missing)
  expect Pool.new(items, required: [0, 1], banned: [1]) fails :required_and_banned(1)
}

test "required items that span no volume together are refused" {
  items =
    [[1.0, 0.0], [1.0, -0.0], [0.0, 0.0], [0.0, 1.0], [1.0, 1.0], [-2.0, 0.0]].map(row => item(row))
  expect Pool.new(items, required: [0, 1]) fails :required_too_alike(1)
  expect Pool.new(items, required: [2]) fails :required_too_alike(2)
  expect Pool.new(items, required: [0, 3, 4]) fails :required_too_alike(4)
  expect Pool.new(items, required: [0, 5]) fails :required_too_alike(5)
  expect Pool.new(items, required: [0, 5, 3]) fails :required_too_alike(5)
}

test "the largest size is that of the largest subset with any volume" (seed: Int) {
  var rng = random.new(seed)
  for _ in 0..20 {
    wholes = awkward_items(edit rng)
    positions = List.filled_by(wholes.size, at => at)
    required = positions.filter(_ => rng.chance(0.2))
    banned = positions.filter(at => rng.chance(0.2) and not required.has(at))
    items = model.as_items(wholes)
    if model.largest_size(model.possible_subsets(wholes, required, banned)) is some(largest) {
      expect Pool.new(items, required, banned).largest_size() == largest
    } else {
      expect Pool.new(items, required, banned) fails :required_too_alike(_)
    }
  }
}

test "a required item that's named as too alike is a mix of the others" (seed: Int) {
  var rng = random.new(seed)
  for _ in 0..5 {
    wholes = awkward_items(edit rng)
    positions = List.filled_by(wholes.size, at => at)
    expect_fair_verdict(wholes, rng.sample(positions, rng.between(1, 4)))
  }
}

test "far more required items than features are refused without comparing every pair" {
  items = List.filled_by(100_000, at => item([1.0, F64(at)]))
  expect Pool.new(items, required: List.filled_by(items.size, at => at)) fails :required_too_alike(
    _
  )
}
