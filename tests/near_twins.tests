// Items that are so alike that rounding shows in their chances, down to the tolerance and past it.

import random
import variety { Pool }
import ./expectations { allowed_error, expect_fair_verdict, expect_frequencies, expect_near }
import ./generators { edgy_numbers, near_twins, outside_tolerance }
import ./model { Subset, Whole }
import ./samples { item }

// Returns a pool whose items are all outside the tolerance, if only just, with the subsets that the
// model says it can give, and its narrowest gap.
fn pool_outside_tolerance(edit rng: random.Rng) -> (Pool, List<Subset>, F64) {
  loop {
    (wholes, gap) = outside_tolerance(near_twins, edit rng)
    required = List.filled_by(rng.below(3), at => at)
    subsets = model.possible_subsets(wholes, required, [])
    if not subsets.is_empty() {
      return (Pool.new(model.as_items(wholes), required), subsets, gap)
    }
  }
}

test "three items that are 1e-8 apart have chances that are right to within 1e-8" {
  rows = [[0.3, 0.7, 0.1], [0.30000001, 0.7, 0.1], [0.3, 0.7, 0.10000001]]
  chances = Pool.new(rows.map(row => item(row))).chances(size: 2)
  expect_near(chances, [108.0 / 222.0, 164.0 / 222.0, 172.0 / 222.0], 1e-8)
}

test "the tolerance is 1e-9, for the largest size and for required items" {
  outside = [item([1.0, 0.0]), item([1.0, 1.01e-9])]
  expect Pool.new(outside).largest_size() == 2
  expect Pool.new(outside, required: [0, 1]).largest_size() == 2

  inside = [item([1.0, 0.0]), item([1.0, 0.99e-9])]
  expect Pool.new(inside).largest_size() == 1
  expect Pool.new(inside, required: [0, 1]) fails :required_too_alike(1)
}

test "a good item that's within the tolerance of two others doesn't merge them" {
  pool = Pool.new([item([1.0, 0.0]), item([1.0, 0.9e-9], 100.0), item([1.0, 1.8e-9])])
  expect pool.largest_size() == 2
  expect_near(
    pool.chances(size: 2),
    [10_004.0, 20_000.0, 10_004.0].map(weight => weight / 20_004.0),
  )
}

test "near twins' chances match the model, as closely as their gap allows" (seed: Int) {
  var rng = random.new(seed)
  for _ in 0..5 {
    (pool, subsets, gap) = pool_outside_tolerance(edit rng)
    expect pool.largest_size() == model.largest_size(subsets)
    expect_near(pool.chances(), model.item_chances(subsets, pool.items.size), allowed_error(gap))
    for size in pool.required.size..=pool.largest_size() {
      expected = model.item_chances(model.of_size(subsets, size), pool.items.size)
      expect_near(pool.chances(size), expected, allowed_error(gap))
    }
  }
}

test "subsets of near twins come up in proportion to their squared volumes" {
  var rng = random.new(each(0..60))
  (pool, subsets, _) = pool_outside_tolerance(edit rng)
  size = pool.largest_size()
  expect_frequencies(model.of_size(subsets, size), () => pool.draw(edit rng, size))
}

test "however near the twins are, the largest size fits the tolerance, and can be drawn" (
  seed: Int,
) {
  var rng = random.new(seed)
  for _ in 0..3 {
    wholes = near_twins(edit rng)
    pool = Pool.new(model.as_items(wholes))
    largest = pool.largest_size()
    expect model.most_apart(wholes, 1e-8) <= largest <= model.most_apart(wholes, 1e-10)
    expect largest == Pool.new(pool.items.map(twin => item(twin.features))).largest_size()
    expect pool.chances(largest).sum().is_near(F64(largest), 1e-10)
    for _ in 0..10 {
      numbers = edgy_numbers(edit rng, pool.numbers_needed())
      expect pool.draw_with(numbers, largest).size == largest
    }
  }
}

test "required near twins are refused only if they're within the tolerance" (seed: Int) {
  var rng = random.new(seed)
  for _ in 0..5 {
    wholes = near_twins(edit rng)
    positions = List.filled_by(wholes.size, at => at)
    expect_fair_verdict(wholes, rng.sample(positions, rng.between(1, 4)))
  }
}
