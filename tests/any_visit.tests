// Generated visits to small pools, compared with the model and with new pools.

import random
import variety { Pool, PoolError, Visit }
import ./cases { expect_near }
import ./model { Request, Whole }

// Returns up to `most` positions, which may repeat.
fn some_of(wholes: [Whole], most: Int, edit rng: random.Rng) -> List<Int> {
  if wholes.is_empty() { return [] }
  List.filled_by(rng.between(0, most), _ => rng.below(wholes.size))
}

// Returns a pool, and a request that includes the pool's own lists. The request may be impossible.
fn any_request(wholes: [Whole], edit rng: random.Rng) -> (Pool, Request) {
  loop {
    required = some_of(wholes, rng.below(2), edit rng)
    banned = some_of(wholes, rng.below(2), edit rng)
    pool = Pool.new(model.as_items(wholes), required, banned) catch _ { continue }
    return (
      pool,
      Request {
        wholes,
        required: required + some_of(wholes, rng.below(3), edit rng),
        banned: banned + some_of(wholes, rng.below(2), edit rng),
        seen: some_of(wholes, 3, edit rng),
        recent: rng.below(5),
      },
    )
  }
}

fn visit_for(pool: Pool, request: Request) -> Visit {
  from pool

  required = request.required[pool.required.size..]
  Visit.new(pool, required, request.banned[pool.banned.size..], request.seen, request.recent)
}

fn possible_request(wholes: [Whole], edit rng: random.Rng) -> (Pool, Request) {
  loop {
    (pool, request) = any_request(wholes, edit rng)
    if not request.unseen_subsets().is_empty() { return (pool, request) }
  }
}

// Returns a free size, and every fixed size that the visit supports.
fn sizes_of(visit: Visit) -> List<Int?> {
  var sizes: List<Int?> = [none]
  for size in visit.required.size..=visit.largest_size() { sizes.push(size) }
  sizes
}

test "with nothing seen, a visit answers and refuses as a new pool does" (seed: Int) {
  var rng = random.new(seed)
  for _ in 0..20 {
    (pool, request) = any_request(cases.awkward_items(edit rng), edit rng)
    unseen = Request { ..request, seen: [] }
    joined = Pool.new(pool.items, request.required, request.banned) catch refusal {
      expect visit_for(pool, unseen) fails PoolError(problem) and problem == refusal
      continue
    }

    visit = visit_for(pool, unseen)
    expect visit.largest_size() == joined.largest_size()
    for size in sizes_of(visit) { expect_near(visit.chances(size), joined.chances(size)) }
  }
}

test "a visit's chances match a sum over every subset" (seed: Int) {
  var rng = random.new(seed)
  for _ in 0..10 {
    (pool, request) = possible_request(cases.awkward_items(edit rng), edit rng)
    visit = visit_for(pool, request)
    expect visit.largest_size() == model.largest_size(request.unseen_subsets())
    for size in sizes_of(visit) {
      expect_near(visit.chances(size), model.item_chances(request.subsets(size), pool.items.size))
    }
  }
}

test "a visit's subsets come up in proportion to their squared volumes" {
  var rng = random.new(each(0..100))
  (pool, request) = possible_request(cases.awkward_items(edit rng), edit rng)
  visit = visit_for(pool, request)
  for size in sizes_of(visit) {
    cases.expect_frequencies(request.subsets(size), () => visit.draw(edit rng, size))
  }
}

test "no random numbers give a visitor a subset that the model rules out" (seed: Int) {
  var rng = random.new(seed)
  (pool, request) = possible_request(cases.awkward_items(edit rng), edit rng)
  visit = visit_for(pool, request)
  for size in sizes_of(visit) {
    subsets = request.subsets(size)
    for _ in 0..20 {
      drawn = visit.draw_with(cases.edgy_numbers(edit rng, visit.numbers_needed()), size)
      expect subsets.any(subset => subset.members == drawn)
    }

    // Only `draw`'s subsets are counted above, so this extends that test to `draw_with`.
    var same_rng = copy rng
    numbers = List.filled_by(visit.numbers_needed() + 3, _ => same_rng.float())
    expect visit.draw_with(numbers, size) == visit.draw(edit rng, size)
  }
}
