// Generates items, pools and requests that are small enough for the model.

import random
import variety { Pool, Visit }
import ./model { Request, Subset, Whole }

// Returns up to 7 items, with many twins, near twins, sums of other items and zeros.
pub fn awkward_items(edit rng: random.Rng) -> List<Whole> {
  width = rng.between(0, 5)
  spread = [0.0, 1.0, 1.0, 8.0, 30.0, 300.0][rng.below(6)]
  var wholes = List<Whole>()
  for _ in 0..rng.between(0, 7) {
    quality = if rng.chance(0.08) { 0.0 } else { 10.0.pow(spread * (2.0 * rng.float() - 1.0)) }
    fresh = List.filled_by(width, _ => rng.between(-3, 3))
    plain = wholes.map(whole => whole.features).filter(row => row.all(n => n.abs() <= 3))
    a = rng.choice(plain) else fresh
    b = rng.choice(plain) else fresh
    features = match rng.below(8) {
      0 => a
      1 => List.filled_by(width, at => a[at] - 2 * b[at])
      2 => List.filled_by(width, at => 100 * a[at] + fresh[at])
      else => fresh
    }

    wholes.push(Whole { quality, features })
  }

  wholes
}

// Returns up to 6 items, of which about half differ from another by as little as one part in 1e13.
// That difference is often along a third item.
pub fn near_twins(edit rng: random.Rng) -> List<Whole> {
  scale = 10.pow(rng.between(3, 13))
  width = rng.between(2, 4)
  spread = [0.0, 1.0, 8.0, 30.0, 300.0][rng.below(5)]
  bases = List.filled_by(4, _ => List.filled_by(width, _ => rng.between(-3, 3)))
  List.filled_by(rng.between(3, 6), _ => {
    (a, b) = (bases[rng.below(2)], bases[rng.below(4)])
    Whole {
      quality: 10.0.pow(spread * (2.0 * rng.float() - 1.0)),
      features: if rng.chance(0.5) {
        b
      } else {
        List.filled_by(width, at => scale * a[at] + b[at])
      },
    }
  })
}

fn plus(large: [Int], factor: Int, small: [Int]) -> List<Int> {
  List.filled_by(large.size, at => factor * large[at] + small[at])
}

// Returns two near twins, and then some of these in any order: their difference, two other items,
// and mixes of the difference with a little of one or both of those.
pub fn twins_and_mixes(edit rng: random.Rng) -> List<List<Int>> {
  width = rng.between(3, 5)
  [base, difference, second, third] = List.filled_by(
    4,
    _ => List.filled_by(width, _ => rng.between(-9, 9)),
  ) else panic("there are four")
  twin = plus(base, 10.pow(rng.between(5, 8)), List.filled(width, 0))
  mix = plus(difference, 10.pow(rng.between(1, 6)), second)
  others = [difference, second, third, mix, plus(mix, 10.pow(rng.between(1, 4)), third)]
  unrelated = List.filled_by(width, _ => rng.between(-9, 9))
  [twin, plus(twin, 1, difference)]
    + rng.sample(others, rng.between(2, 5))
    + [plus(twin, 1, unrelated)]
}

// Returns items of any of the kinds that pools are tested with. Half get new qualities, which are
// about as far apart as a pool's summary can take. Some get far more features than there are items.
pub fn any_items(edit rng: random.Rng) -> List<Whole> {
  var wholes = match rng.below(4) {
    0 => near_twins(edit rng)
    1 => twins_and_mixes(edit rng).map(features => Whole { quality: 1e30, features })
    else => awkward_items(edit rng)
  }

  if rng.chance(0.5) {
    spread = rng.between(0, 7)
    for edit whole in wholes { whole.quality = 10.0.pow(F64(spread) * rng.float()) }
  }

  // Repeating the features changes no angle.
  if rng.chance(0.3) {
    for edit whole in wholes {
      whole.features = [1, -1, 0, 2].flat_map(factor => whole.features.map(n => factor * n))
    }
  }

  wholes
}

// Returns generated items that are all outside the tolerance, if only just, and their narrowest
// gap. The model knows nothing of the tolerance, so it can't give the chances of nearer items.
pub fn outside_tolerance(
  generate: fn(edit random.Rng) -> List<Whole>,
  edit rng: random.Rng,
) -> (List<Whole>, F64) {
  loop {
    wholes = generate(edit rng)
    gap = model.narrowest_gap(wholes)
    if gap >= 1.01e-9 { return (wholes, gap) }
  }
}

// Returns a pool of awkward items, of which some may be required or banned, and the subsets that
// the model says it can give.
pub fn awkward_pool(edit rng: random.Rng) -> (Pool, List<Subset>) {
  loop {
    wholes = awkward_items(edit rng)
    positions = List.filled_by(wholes.size, at => at)
    required = rng.sample(positions, [0, 0, 1, 2][rng.below(4)])
    banned = rng.sample(positions, rng.below(2))
    subsets = model.possible_subsets(wholes, required, banned)
    if not subsets.is_empty() {
      return (Pool.new(model.as_items(wholes), required, banned), subsets)
    }
  }
}

// Returns up to `most` positions, which may repeat.
fn some_of(wholes: [Whole], most: Int, edit rng: random.Rng) -> List<Int> {
  if wholes.is_empty() { return [] }
  List.filled_by(rng.between(0, most), _ => rng.below(wholes.size))
}

// Returns a pool, and a request that includes the pool's own lists. The request may be impossible.
pub fn any_request(wholes: [Whole], edit rng: random.Rng) -> (Pool, Request) {
  loop {
    required = some_of(wholes, rng.below(2), edit rng)
    banned = some_of(wholes, rng.below(2), edit rng)
    pool = Pool.new(model.as_items(wholes), required, banned) catch _ { continue }
    return (
      pool,
      Request {
        wholes,
        required: required + some_of(wholes, rng.below(3), edit rng),
        banned: banned + some_of(wholes, rng.below(2), edit rng),
        seen: some_of(wholes, 3, edit rng),
        recent: rng.below(5),
      },
    )
  }
}

pub fn visit_for(pool: Pool, request: Request) -> Visit {
  from pool

  required = request.required[pool.required.size..]
  Visit.new(pool, required, request.banned[pool.banned.size..], request.seen, request.recent)
}

pub fn possible_request(wholes: [Whole], edit rng: random.Rng) -> (Pool, Request) {
  loop {
    (pool, request) = any_request(wholes, edit rng)
    if not request.unseen_subsets().is_empty() { return (pool, request) }
  }
}

// Returns a free size, and every fixed size that the visit supports.
pub fn sizes_of(visit: Visit) -> List<Int?> {
  var sizes: List<Int?> = [none]
  for size in visit.required.size..=visit.largest_size() { sizes.push(size) }
  sizes
}

// Returns random numbers of which many are at the ends of their range.
pub fn edgy_numbers(edit rng: random.Rng, count: Size) -> List<F64> {
  List.filled_by(count, _ => [0.0, 1.0.nextafter(0.0), rng.float()][rng.below(3)])
}
