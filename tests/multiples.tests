// Features that are multiples of each other but for rounding, as decimals and scaled copies are.

import math
import random
import variety { Pool, Visit }
import ./expectations { expect_near }
import ./samples { item }

test "a decimal multiple of a seen or dismissed item is shut out, unless it's required" {
  multiple = each([0.3, 0.6, 0.9], [-0.3, -0.6, -0.9])
  pool = Pool.new([item([0.1, 0.2, 0.3]), item(multiple)])
  var rng = random.new(1)
  expect Visit.new(pool).swap(edit rng, [0], 0) fails :no_replacement
  expect Visit.new(pool, required: [1]).swap(edit rng, [0], 0) fails :no_replacement
  expect Visit.new(pool, seen: [0]).largest_size() == 0
  expect Visit.new(pool, required: [1], seen: [0]).draw(edit rng, size: 1) == [1]
}

test "a look-alike that's no multiple stays on offer" {
  rows = [[0.1, 0.2, 0.3], [0.3, 0.6, 0.9], [0.3, 0.2, 0.1], [0.1, 0.2, 0.300001]]
  pool = Pool.new(rows.map(row => item(row)))
  visit = Visit.new(pool, seen: [0])
  expect visit.largest_size() == 2
  expect_near(visit.chances(size: 1), [0.0, 0.0, 0.5, 0.5])
  expect_near(pool.chances(size: 1), [0.25; 4])
}

test "decimal multiples share one chance, and banning one doesn't shut out the other" {
  pool = Pool.new([[0.1, 0.2, 0.3], [0.3, 0.6, 0.9], [0.3, 0.2, 0.1]].map(row => item(row)))
  expect_near(pool.chances(size: 2), [0.5, 0.5, 1.0])
  expect_near(Visit.new(pool, banned: [0]).chances(size: 1), [0.0, 0.5, 0.5])
}

test "an embedding and its copy of length 1 shut each other out" {
  var rng = random.new(each(0..300))
  features = List.filled_by(128, _ => rng.normal())
  length = features.sum(x => x * x).sqrt()
  pool = Pool.new([item(features), item(features.map(x => x / length))])
  expect Visit.new(pool, seen: [each(0, 1)]).largest_size() == 0
}

fn unit(features: [F64]) -> List<F64> {
  length = math.exact_dot(features, features).sqrt()
  features.map(x => x / length)
}

// Returns two perpendicular vectors of length 1. The first may have ties, zeros or tiny entries.
fn perpendicular_pair(edit rng: random.Rng) -> (List<F64>, List<F64>) {
  width = [2, 3, 16, 128, 5_000][rng.below(5)]
  kind = rng.below(4)
  base = unit(List.filled_by(width, at => match kind {
    0 => rng.normal()
    1 => if rng.chance(0.5) { 0.1 } else { -0.1 }
    2 => if at == width - 1 { 1.0 } else { 0.0 }
    else => rng.normal() * 10.0.pow(-20.0 * rng.float())
  }))

  other = List.filled_by(width, _ => rng.normal())
  overlap = math.exact_dot(base, other)
  (base, unit(List.filled_by(width, at => other[at] - overlap * base[at])))
}

// Rounding moves each item by up to 2e-16 more, which leaves it on the same side of the limits.
test "an item within 1e-15 of a seen one is shut out, and one over 1e-12 away isn't" (seed: Int) {
  var rng = random.new(seed)
  (base, side) = perpendicular_pair(edit rng)
  for distance in [0.0, 6e-16 * rng.float(), 6e-16, 1.001e-12, 1e-11] {
    pool = Pool.new([0.0, distance].map(offset => {
      scale = 10.0.pow(400.0 * rng.float() - 200.0).copysign(rng.normal())
      item(List.filled_by(base.size, at => scale * (base[at] + offset * side[at])))
    }))

    gone = rng.below(2)
    visit = Visit.new(pool, seen: [gone], recent: rng.below(2))
    if distance < 1e-15 {
      expect visit.largest_size() == 0
      expect Visit.new(pool).swap(edit rng, [gone], gone) fails :no_replacement
    } else {
      expect visit.draw(edit rng, size: 1) == [1 - gone]
      expect Visit.new(pool).swap(edit rng, [gone], gone) == [1 - gone]
    }
  }
}

test "a chain of multiples is shut out only near the items that were seen" {
  step = 0.99e-15
  pool = Pool.new(List.filled_by(6_000, at => item([F64(at - 3_000) * step, 1.0])), banned: [0])
  seen = [0, each(2_999, 3_000, 3_001, 4_567)]
  for at, chance in Visit.new(pool, seen: seen).chances(size: 1) {
    distance = F64(min(at, (at - seen[1]).abs())) * step
    expect distance > 1e-15 or chance == 0.0
    expect distance <= 1e-12 or chance > 0.0
  }
}
