// Draws in which the unlikeliest items are picked, which magnifies rounding errors the most.

import random
import variety { Pool, Visit }
import ./generators { edgy_numbers, outside_tolerance, possible_request, sizes_of, visit_for }
import ./model { Subset, Whole }
import ./samples { item }

test "the difference of near twins isn't drawn with both of them" {
  rows = [
    [0.0, 0.0, 0.0, 0.0],
    [4.0, 3.0, 1.0, 2.0],
    [-4.0, -2.0, -2.0, 2.0],
    [400_003.0, 299_999.0, 100_000.0, 199_996.0],
    [399_999.0, 299_997.0, 99_998.0, 199_998.0],
  ]
  pool = Pool.new(rows.map(row => item(row)))
  top = 0.9999999999999999
  numbers = [0.0, top, 0.0, top, top, top]
  expect pool.draw_with(numbers, size: 3) is [1, 2, 3] | [1, 2, 4] | [1, 3, 4]
  expect Visit.new(pool).draw_with(numbers, size: 3) is [1, 2, 3] | [1, 2, 4] | [1, 3, 4]
}

// Returns near twins of one item, and the differences of some of them, in any order. Many of their
// subsets have no volume.
fn twins_and_differences(edit rng: random.Rng) -> List<Whole> {
  width = rng.between(3, 5)
  base = List.filled_by(width, _ => rng.between(-4, 4))
  scale = 10.pow(rng.between(3, 8))
  var rows = List.filled_by(rng.between(3, 4), _ => base.map(n => scale * n + rng.between(-4, 4)))
  for _ in 0..rng.between(1, 2) {
    pair = rng.sample(rows, 2)
    rows.push(List.filled_by(width, at => pair[0][at] - pair[1][at]))
  }

  if rng.chance(0.5) { rows.push(List.filled_by(width, _ => rng.between(-4, 4))) }
  rng.shuffle(edit rows)
  spread = [0.0, 0.0, 2.0, 6.0, 30.0][rng.below(5)]
  rows.map(features => Whole { quality: 10.0.pow(spread * rng.float()), features })
}

fn expect_only(subsets: [Subset], edit rng: random.Rng, draw_with: fn([F64]) -> List<Int>) {
  for _ in 0..40 {
    drawn = draw_with(edgy_numbers(edit rng, 10))
    expect subsets.any(subset => subset.members == drawn)
  }
}

test "outside the tolerance, no random numbers give a subset without volume" (seed: Int) {
  var rng = random.new(seed)
  for _ in 0..5 {
    (wholes, _) = outside_tolerance(twins_and_differences, edit rng)
    (pool, request) = possible_request(wholes, edit rng)
    subsets = model.possible_subsets(wholes, pool.required, pool.banned)
    expect_only(subsets, edit rng, numbers => pool.draw_with(numbers))
    for size in pool.required.size..=pool.largest_size() {
      expect_only(subsets, edit rng, numbers => pool.draw_with(numbers, size))
    }

    visit = visit_for(pool, request)
    for size in sizes_of(visit) {
      expect_only(request.subsets(size), edit rng, numbers => visit.draw_with(numbers, size))
    }
  }
}
