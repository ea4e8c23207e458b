import random
import variety { Pool, SizeError }
import ./expectations { expect_frequencies }
import ./generators { awkward_pool, edgy_numbers }
import ./model
import ./samples { item }

test "subsets of free size come up in proportion to their squared volumes" {
  var rng = random.new(each(0..100))
  (pool, subsets) = awkward_pool(edit rng)
  expect_frequencies(subsets, () => pool.draw(edit rng))
}

test "subsets of a fixed size come up in proportion to their squared volumes" {
  var rng = random.new(each(0..100))
  (pool, subsets) = awkward_pool(edit rng)
  for size in pool.required.size..=pool.largest_size() {
    expect_frequencies(model.of_size(subsets, size), () => pool.draw(edit rng, size))
  }
}

// Only `draw`'s subsets are counted above, so this extends those tests to `draw_with`.
test "your own numbers give the subset that a generator's do, and extra ones aren't used" (
  seed: Int,
) {
  var rng = random.new(seed)
  (pool, _) = awkward_pool(edit rng)
  for size in [none, some(rng.between(pool.required.size, pool.largest_size()))] {
    var same_rng = copy rng
    numbers = List.filled_by(pool.numbers_needed() + 3, _ => same_rng.float())
    expect pool.draw_with(numbers, size) == pool.draw(edit rng, size)
  }
}

test "a pool with no items has only the empty draw" {
  pool = Pool.new([])
  var rng = random.new(1)
  size = each(none, some(0))
  expect pool.draw(edit rng, size) == []
  expect pool.draw_with([], size) == []
  expect pool.chances(size) == []
  expect pool.draw(edit rng, size: 1) fails :too_large(0)
}

test "no random numbers give a subset without volume" (seed: Int) {
  var rng = random.new(seed)
  (pool, subsets) = awkward_pool(edit rng)
  for _ in 0..50 {
    drawn = pool.draw_with(edgy_numbers(edit rng, pool.numbers_needed()))
    expect subsets.any(subset => subset.members == drawn)

    size = rng.between(pool.required.size, pool.largest_size())
    fixed = pool.draw_with(edgy_numbers(edit rng, pool.numbers_needed()), size)
    expect model.of_size(subsets, size).any(subset => subset.members == fixed)
  }
}

test "a list of random numbers is refused if it's short or has one out of range" {
  pool = Pool.new([item([1.0])])
  expect pool.draw_with([0.4, 0.0]) == [0]
  expect pool.draw_with([0.6, 0.0, 0.5]) == []
  expect pool.draw_with([0.4]) fails :too_few_numbers(2)
  expect pool.draw_with([0.4, each(1.0, -0.1, F64.nan())]) fails :bad_number(1)
}

test "a size that's too large is refused with the largest size, which works" {
  pool = Pool.new([item([1.0, 0.0, 0.0]), item([0.0, 1.0, 0.0]), item([1.0, 1.0, 0.0])])
  var rng = random.new(1)
  size = each(3, 4, Int.max_value())
  expect pool.draw(edit rng, size) fails :too_large(2)
  expect pool.draw_with([0.5; 4], size) fails SizeError.too_large(2)
  expect pool.chances(size) fails :too_large(2)
  expect pool.draw(edit rng, size: 2).size == 2
  expect pool.draw(edit rng, size: each(-1, Int.min_value())) fails :too_small(0)
}

test "a very poor item is drawn when the size can't be reached without it" {
  twin = item([0.1, 0.7, 0.3], F64.max_value())
  pool = Pool.new([twin, twin, item([0.3, 0.3, 0.9], 5e-324)])
  var rng = random.new(each(0..20))
  expect pool.draw(edit rng, size: 2) is [0 | 1, 2]
}

test "an item with a chance of 1e-12 can be drawn, but not one with a chance of 1e-14" {
  expect Pool.new([item([1.0], 1e-6), item([1.0])]).draw_with([0.0, 0.0], size: 1) == [0]
  expect Pool.new([item([1.0], 1e-7), item([1.0])]).draw_with([0.0, 0.0], size: 1) == [1]
}

test "required items count toward the size, and banned ones don't" {
  items = [item([1.0, 0.0, 0.0]), item([0.0, 1.0, 0.0]), item([0.0, 0.0, 1.0])]
  pool = Pool.new(items, required: [2, 2], banned: [1, 1])
  var rng = random.new(1)
  expect pool.draw(edit rng, size: 0) fails :too_small(1)
  expect pool.draw(edit rng, size: 1) == [2]
  expect pool.draw(edit rng, size: 2) == [0, 2]
  expect pool.draw(edit rng, size: 3) fails :too_large(2)
}
