// Helpers that the tests share.

import random
import variety { Item, Pool }
import ./model { Subset, Whole }

// Returns up to 7 items, with many twins, near twins, sums of other items and zeros.
pub fn awkward_items(edit rng: random.Rng) -> List<Whole> {
  width = rng.between(0, 5)
  spread = [0.0, 1.0, 1.0, 8.0, 30.0, 300.0][rng.below(6)]
  var wholes = List<Whole>()
  for _ in 0..rng.between(0, 7) {
    quality = if rng.chance(0.08) { 0.0 } else { 10.0.pow(spread * (2.0 * rng.float() - 1.0)) }
    fresh = List.filled_by(width, _ => rng.between(-3, 3))
    plain = wholes.map(whole => whole.features).filter(row => row.all(n => n.abs() <= 3))
    a = rng.choice(plain) else fresh
    b = rng.choice(plain) else fresh
    features = match rng.below(8) {
      0 => a
      1 => List.filled_by(width, at => a[at] - 2 * b[at])
      2 => List.filled_by(width, at => 100 * a[at] + fresh[at])
      else => fresh
    }

    wholes.push(Whole { quality, features })
  }

  wholes
}

// Returns a pool of awkward items, of which some may be required or banned, and the subsets that
// the model says it can give.
pub fn awkward_pool(edit rng: random.Rng) -> (Pool, List<Subset>) {
  loop {
    wholes = awkward_items(edit rng)
    positions = List.filled_by(wholes.size, at => at)
    required = rng.sample(positions, [0, 0, 1, 2][rng.below(4)])
    banned = rng.sample(positions, rng.below(2))
    subsets = model.possible_subsets(wholes, required, banned)
    if not subsets.is_empty() {
      return (Pool.new(model.as_items(wholes), required, banned), subsets)
    }
  }
}

pub fn item(take features: List<F64>, quality: F64 = 1.0) -> Item { Item { quality, features } }

pub fn expect_near(actual: [F64], expected: [F64], tolerance: F64 = 1e-10) {
  expect actual.size == expected.size
  for at, value in actual { expect (value - expected[at]).abs() <= tolerance }
}

// Expects a count to be within five standard deviations of its mean, with some room for rare
// events.
pub fn expect_count(count: Int, tries: Int, chance: F64) {
  mean = chance * F64(tries)
  expect (F64(count) - mean).abs() <= 5.0 * (mean * (1.0 - chance)).sqrt() + 3.0
}

// Expects only these subsets to be drawn, each about as often as the model says.
pub fn expect_frequencies(subsets: [Subset], draw: fn() -> List<Int>) {
  draw_count = 2_000
  var counts = List.filled(subsets.size, 0)
  for _ in 0..draw_count {
    drawn = draw()
    index = subsets.find_where(subset => subset.members == drawn) else panic("{drawn} can't be")
    counts[index] += 1
  }

  for index, chance in model.subset_chances(subsets) {
    expect_count(counts[index], draw_count, chance)
  }
}

// Returns random numbers of which many are at the ends of their range.
pub fn edgy_numbers(edit rng: random.Rng, count: Size) -> List<F64> {
  List.filled_by(count, _ => [0.0, 1.0.nextafter(0.0), rng.float()][rng.below(3)])
}

// Expects the required items to be refused only for one that's in the others' span, and accepted
// only if none is. The tolerance is 1e-9, and within ten times that either way, both answers are
// right.
pub fn expect_fair_verdict(wholes: [Whole], required: [Int]) {
  distances = required.map(at => {
    model.distance(wholes[at], required.filter(other => other != at).map(other => wholes[other]))
  })

  _ = Pool.new(model.as_items(wholes), required) catch :required_too_alike(at) {
    expect required.find(at) is some(index) and distances[index] < 1e-8
    return
  }

  expect distances.all(distance => distance > 1e-10)
}
