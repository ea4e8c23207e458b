// Generated swaps, compared with the model, or in larger pools with a new visit.

import ./tests/expectations { allowed_error, expect_frequencies, expect_near }
import ./tests/generators {
  any_items, any_request, awkward_items, outside_tolerance, possible_request, visit_for,
}
import ./tests/model { Request, Whole }
import ./tests/samples { Kind, items_of }

// Returns each item's chance of being on the page that a swap gives.
fn Visit.swap_chances(self, page: [Int], dismissed: Int) -> List<F64> {
  @after_dismissing(page, dismissed).chances(page.size)
}

// Returns a page in any order, and an item to dismiss. The swap may have any fault.
fn any_swap(request: Request, edit rng: random.Rng) -> (List<Int>, Int) {
  positions = List.filled_by(request.wholes.size, at => at)
  var page = rng.sample(positions, rng.between(1, 3))
  dismissed = page.first() else 0
  for at in request.required {
    if rng.chance(0.7) { _ = page.push_unique(at) }
  }

  if rng.chance(0.05) { page.push(rng.between(-1, positions.size)) }
  rng.shuffle(edit page)
  (page, if rng.chance(0.05) { rng.between(-1, positions.size) } else { dismissed })
}

fn possible_swap(edit rng: random.Rng) -> (Pool, Request, List<Int>, Int) {
  loop {
    (pool, request) = possible_request(awkward_items(edit rng), edit rng)
    (page, dismissed) = any_swap(request, edit rng)
    if not request.swaps(page, dismissed).is_empty() { return (pool, request, page, dismissed) }
  }
}

test "a swap is refused just when the model has no page, and else has its chances" (seed: Int) {
  var rng = random.new(seed)
  for _ in 0..5 {
    (wholes, gap) = outside_tolerance(any_items, edit rng)
    (pool, request) = possible_request(wholes, edit rng)
    visit = visit_for(pool, request)
    for _ in 0..4 {
      (page, dismissed) = any_swap(request, edit rng)
      pages = request.swaps(page, dismissed)
      swapped = visit.swap(edit rng, page, dismissed) catch _ {
        expect pages.is_empty()
        continue
      }

      expect pages.any(possible => possible.members == swapped)
      expected = model.item_chances(pages, wholes.size)
      expect_near(visit.swap_chances(page, dismissed), expected, allowed_error(gap))
    }
  }
}

test "swapped pages come up in proportion to their squared volumes" {
  var rng = random.new(each(0..60))
  (pool, request, page, dismissed) = possible_swap(edit rng)
  visit = visit_for(pool, request)
  pages = request.swaps(page, dismissed)
  expect_frequencies(pages, () => visit.swap(edit rng, page, dismissed))
}

fn distance(wholes: [Whole], at: Int, others: [Int]) -> F64 {
  model.distance(wholes[at], others.filter(other => other != at).map(other => wholes[other]))
}

// The tolerance is 1e-9, and within ten times that either way, both answers are right.
test "however near the twins are, a swap is only refused for items within the tolerance" (
  seed: Int,
) {
  var rng = random.new(seed)
  for _ in 0..20 {
    wholes = any_items(edit rng)
    (pool, request) = any_request(wholes, edit rng)
    visit = visit_for(pool, Request { ..request, seen: [] }) catch _ { continue }
    (page, dismissed) = any_swap(request, edit rng)
    kept = Set.of(request.required + page.filter(at => at != dismissed)).keys()
    _ = visit.swap(edit rng, page, dismissed) catch problem {
      if problem is :too_alike(at) { expect distance(wholes, at, kept) < 1e-8 }
      if problem == :no_replacement and kept.size < page.size {
        for at, whole in wholes {
          if whole.quality == 0.0 or page.has(at) or request.banned.has(at) { continue }
          if distance(wholes, at, [dismissed]) <= 1e-12 { continue }
          swapped = kept + [at]
          expect swapped.any(member => distance(wholes, member, swapped) < 1e-8)
        }
      }

      continue
    }

    expect kept.all(at => distance(wholes, at, kept) > 1e-10)
  }
}

test "in a larger pool, a swap's chances are those of a visit that requires the items that stay" {
  var rng = random.new(1)
  kind = each(Kind.scattered, :one_hot, :flat)
  pool = Pool.new(items_of(kind, each(0.0, 0.35, 3.0, 30.0), edit rng))
  seen = List.filled_by(35, at => at)
  recent = each(0, 35)
  visit = Visit.new(pool, [], [50], seen, recent)
  page = visit.draw(edit rng, min(each(1, 3, 10, 40), visit.largest_size()))
  same = Visit.new(pool, page[1..], [50], seen + [page[0]], recent + 1)
  if same.largest_size() < page.size {
    expect visit.swap(edit rng, page, page[0]) fails :no_replacement
  } else {
    expect_near(visit.swap_chances(page, page[0]), same.chances(page.size))
  }
}
