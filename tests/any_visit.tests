// Generated visits to small pools, compared with the model and with new pools.

import random
import variety { Pool, PoolError, Visit }
import ./expectations { allowed_error, expect_frequencies, expect_near }
import ./generators {
  any_items, any_request, awkward_items, edgy_numbers, outside_tolerance, possible_request,
  sizes_of, visit_for,
}
import ./model { Request, Whole }

test "with nothing seen, a visit answers and refuses as a new pool does" (seed: Int) {
  var rng = random.new(seed)
  for _ in 0..20 {
    wholes = any_items(edit rng)
    (pool, request) = any_request(wholes, edit rng)
    unseen = Request { ..request, seen: [] }
    joined = Pool.new(pool.items, request.required, request.banned) catch refusal {
      expect visit_for(pool, unseen) fails PoolError(problem) and problem == refusal
      continue
    }

    visit = visit_for(pool, unseen)
    expect visit.largest_size() == joined.largest_size()
    gap = model.narrowest_gap(wholes)
    for size in sizes_of(visit) {
      expect_near(visit.chances(size), joined.chances(size), allowed_error(gap))
    }
  }
}

test "a visit's chances match a sum over every subset" (seed: Int) {
  var rng = random.new(seed)
  for _ in 0..10 {
    (wholes, gap) = outside_tolerance(any_items, edit rng)
    (pool, request) = possible_request(wholes, edit rng)
    visit = visit_for(pool, request)
    expect visit.largest_size() == model.largest_size(request.unseen_subsets())
    for size in sizes_of(visit) {
      expected = model.item_chances(request.subsets(size), wholes.size)
      expect_near(visit.chances(size), expected, allowed_error(gap))
    }
  }
}

test "a visit's subsets come up in proportion to their squared volumes" {
  var rng = random.new(each(0..100))
  (pool, request) = possible_request(awkward_items(edit rng), edit rng)
  visit = visit_for(pool, request)
  for size in sizes_of(visit) {
    expect_frequencies(request.subsets(size), () => visit.draw(edit rng, size))
  }
}

test "no random numbers give a visitor a subset that the model rules out" (seed: Int) {
  var rng = random.new(seed)
  (pool, request) = possible_request(awkward_items(edit rng), edit rng)
  visit = visit_for(pool, request)
  for size in sizes_of(visit) {
    subsets = request.subsets(size)
    for _ in 0..20 {
      drawn = visit.draw_with(edgy_numbers(edit rng, visit.numbers_needed()), size)
      expect subsets.any(subset => subset.members == drawn)
    }

    // Only `draw`'s subsets are counted above, so this extends that test to `draw_with`.
    var same_rng = copy rng
    numbers = List.filled_by(visit.numbers_needed() + 3, _ => same_rng.float())
    expect visit.draw_with(numbers, size) == visit.draw(edit rng, size)
  }
}

test "however near the twins are, pushing leaves the largest size alone, and every size works" (
  seed: Int,
) {
  var rng = random.new(seed)
  for _ in 0..10 {
    (pool, request) = any_request(any_items(edit rng), edit rng)
    visit = visit_for(pool, request) catch _ { continue }
    expect visit.largest_size() == visit_for(pool, Request { ..request, recent: 0 }).largest_size()
    for size in visit.required.size..=visit.largest_size() {
      expect visit.chances(size).sum().is_near(F64(size), 1e-10)
      numbers = edgy_numbers(edit rng, visit.numbers_needed())
      expect visit.draw_with(numbers, size).size == size
    }
  }
}

// Any arithmetic of its own would show in the last bits.
test "a visit with no lists does no work that its pool has done" (seed: Int) {
  var rng = random.new(seed)
  for _ in 0..10 {
    (pool, _) = any_request(any_items(edit rng), edit rng)
    visit = Visit.new(pool, recent: rng.below(3))
    expect visit.largest_size() == pool.largest_size()
    for size in sizes_of(visit) { expect visit.chances(size) == pool.chances(size) }
  }
}
