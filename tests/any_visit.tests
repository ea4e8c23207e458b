// Generated visits to small pools, compared with the model and with new pools.

import random
import variety { Pool, PoolError, Visit }
import ./cases { expect_near }
import ./mixes
import ./model { Request, Whole }
import ./near_twins

// Returns items of any of the kinds that pools are tested with. Half get new qualities, which are
// about as far apart as a pool's summary can take. Some get far more features than there are items.
pub fn any_items(edit rng: random.Rng) -> List<Whole> {
  var wholes = match rng.below(4) {
    0 => near_twins.near_twins(edit rng)
    1 => mixes.twins_and_mixes(edit rng).map(features => Whole { quality: 1e30, features })
    else => cases.awkward_items(edit rng)
  }

  if rng.chance(0.5) {
    spread = rng.between(0, 7)
    for edit whole in wholes { whole.quality = 10.0.pow(F64(spread) * rng.float()) }
  }

  // Repeating the features changes no angle.
  if rng.chance(0.3) {
    for edit whole in wholes {
      whole.features = [1, -1, 0, 2].flat_map(factor => whole.features.map(n => factor * n))
    }
  }

  wholes
}

// The model knows nothing of the tolerance, so it can't give the chances of nearer items.
pub fn items_outside_tolerance(edit rng: random.Rng) -> (List<Whole>, F64) {
  loop {
    wholes = any_items(edit rng)
    gap = model.narrowest_gap(wholes)
    if gap >= 1.01e-9 { return (wholes, gap) }
  }
}

// Returns up to `most` positions, which may repeat.
fn some_of(wholes: [Whole], most: Int, edit rng: random.Rng) -> List<Int> {
  if wholes.is_empty() { return [] }
  List.filled_by(rng.between(0, most), _ => rng.below(wholes.size))
}

// Returns a pool, and a request that includes the pool's own lists. The request may be impossible.
pub fn any_request(wholes: [Whole], edit rng: random.Rng) -> (Pool, Request) {
  loop {
    required = some_of(wholes, rng.below(2), edit rng)
    banned = some_of(wholes, rng.below(2), edit rng)
    pool = Pool.new(model.as_items(wholes), required, banned) catch _ { continue }
    return (
      pool,
      Request {
        wholes,
        required: required + some_of(wholes, rng.below(3), edit rng),
        banned: banned + some_of(wholes, rng.below(2), edit rng),
        seen: some_of(wholes, 3, edit rng),
        recent: rng.below(5),
      },
    )
  }
}

pub fn visit_for(pool: Pool, request: Request) -> Visit {
  from pool

  required = request.required[pool.required.size..]
  Visit.new(pool, required, request.banned[pool.banned.size..], request.seen, request.recent)
}

pub fn possible_request(wholes: [Whole], edit rng: random.Rng) -> (Pool, Request) {
  loop {
    (pool, request) = any_request(wholes, edit rng)
    if not request.unseen_subsets().is_empty() { return (pool, request) }
  }
}

// Returns a free size, and every fixed size that the visit supports.
pub fn sizes_of(visit: Visit) -> List<Int?> {
  var sizes: List<Int?> = [none]
  for size in visit.required.size..=visit.largest_size() { sizes.push(size) }
  sizes
}

test "with nothing seen, a visit answers and refuses as a new pool does" (seed: Int) {
  var rng = random.new(seed)
  for _ in 0..20 {
    wholes = any_items(edit rng)
    (pool, request) = any_request(wholes, edit rng)
    unseen = Request { ..request, seen: [] }
    joined = Pool.new(pool.items, request.required, request.banned) catch refusal {
      expect visit_for(pool, unseen) fails PoolError(problem) and problem == refusal
      continue
    }

    visit = visit_for(pool, unseen)
    expect visit.largest_size() == joined.largest_size()
    gap = model.narrowest_gap(wholes)
    for size in sizes_of(visit) {
      expect_near(visit.chances(size), joined.chances(size), near_twins.allowed_error(gap))
    }
  }
}

test "a visit's chances match a sum over every subset" (seed: Int) {
  var rng = random.new(seed)
  for _ in 0..10 {
    (wholes, gap) = items_outside_tolerance(edit rng)
    (pool, request) = possible_request(wholes, edit rng)
    visit = visit_for(pool, request)
    expect visit.largest_size() == model.largest_size(request.unseen_subsets())
    for size in sizes_of(visit) {
      expected = model.item_chances(request.subsets(size), wholes.size)
      expect_near(visit.chances(size), expected, near_twins.allowed_error(gap))
    }
  }
}

test "a visit's subsets come up in proportion to their squared volumes" {
  var rng = random.new(each(0..100))
  (pool, request) = possible_request(cases.awkward_items(edit rng), edit rng)
  visit = visit_for(pool, request)
  for size in sizes_of(visit) {
    cases.expect_frequencies(request.subsets(size), () => visit.draw(edit rng, size))
  }
}

test "no random numbers give a visitor a subset that the model rules out" (seed: Int) {
  var rng = random.new(seed)
  (pool, request) = possible_request(cases.awkward_items(edit rng), edit rng)
  visit = visit_for(pool, request)
  for size in sizes_of(visit) {
    subsets = request.subsets(size)
    for _ in 0..20 {
      drawn = visit.draw_with(cases.edgy_numbers(edit rng, visit.numbers_needed()), size)
      expect subsets.any(subset => subset.members == drawn)
    }

    // Only `draw`'s subsets are counted above, so this extends that test to `draw_with`.
    var same_rng = copy rng
    numbers = List.filled_by(visit.numbers_needed() + 3, _ => same_rng.float())
    expect visit.draw_with(numbers, size) == visit.draw(edit rng, size)
  }
}

test "however near the twins are, pushing leaves the largest size alone, and every size works" (
  seed: Int,
) {
  var rng = random.new(seed)
  for _ in 0..10 {
    (pool, request) = any_request(any_items(edit rng), edit rng)
    visit = visit_for(pool, request) catch _ { continue }
    expect visit.largest_size() == visit_for(pool, Request { ..request, recent: 0 }).largest_size()
    for size in visit.required.size..=visit.largest_size() {
      expect visit.chances(size).sum().is_near(F64(size), 1e-10)
      numbers = cases.edgy_numbers(edit rng, visit.numbers_needed())
      expect visit.draw_with(numbers, size).size == size
    }
  }
}

// Any arithmetic of its own would show in the last bits.
test "a visit with no lists does no work that its pool has done" (seed: Int) {
  var rng = random.new(seed)
  for _ in 0..10 {
    (pool, _) = any_request(any_items(edit rng), edit rng)
    visit = Visit.new(pool, recent: rng.below(3))
    expect visit.largest_size() == pool.largest_size()
    for size in sizes_of(visit) { expect visit.chances(size) == pool.chances(size) }
  }
}
