// The checks that several files of tests make.

import variety { Pool }
import ./model { Subset, Whole }

// README.md gives this limit.
pub fn allowed_error(gap: F64) -> F64 { max(1e-10, 1e-14 / gap) }

pub fn expect_near(actual: [F64], expected: [F64], tolerance: F64 = 1e-10) {
  expect actual.size == expected.size
  for at, value in actual { expect (value - expected[at]).abs() <= tolerance }
}

// Expects a count to be within five standard deviations of its mean, with some room for rare
// events.
pub fn expect_count(count: Int, tries: Int, chance: F64) {
  mean = chance * F64(tries)
  expect (F64(count) - mean).abs() <= 5.0 * (mean * (1.0 - chance)).sqrt() + 3.0
}

// Expects only these subsets to be drawn, each about as often as the model says.
pub fn expect_frequencies(subsets: [Subset], draw: fn() -> List<Int>) {
  draw_count = 2_000
  var counts = List.filled(subsets.size, 0)
  for _ in 0..draw_count {
    drawn = draw()
    index = subsets.find_where(subset => subset.members == drawn) else panic("{drawn} can't be")
    counts[index] += 1
  }

  for index, chance in model.subset_chances(subsets) {
    expect_count(counts[index], draw_count, chance)
  }
}

// Expects the required items to be refused only for one that's in the others' span, and accepted
// only if none is. The tolerance is 1e-9, and within ten times that either way, both answers are
// right.
pub fn expect_fair_verdict(wholes: [Whole], required: [Int]) {
  distances = required.map(at => {
    model.distance(wholes[at], required.filter(other => other != at).map(other => wholes[other]))
  })

  _ = Pool.new(model.as_items(wholes), required) catch :required_too_alike(at) {
    expect required.find(at) is some(index) and distances[index] < 1e-8
    return
  }

  expect distances.all(distance => distance > 1e-10)
}
