// Makes pools, visits and swaps from every mix of long and short arguments, whether they're
// accepted or not. Each takes a fraction of a second, and would take minutes if its time grew with
// the square of a list.

import random
import tasks
import variety { Item, Pool, PoolError, Visit }

const half = 200_000

type Features = different | identical | zero
type Positions = empty | one_repeated | many

fn features_of(kind: Features, at: Int) -> List<F64> {
  match kind {
    :different => [1.0, F64(at)]
    :identical => [1.0, 2.0]
    :zero => [0.0, 0.0]
  }
}

fn positions(kind: Positions, first: Int) -> List<Int> {
  match kind {
    :empty => []
    :one_repeated => List.filled(half, first)
    :many => List.filled_by(half, at => first + at)
  }
}

fn is_accepted(items: [Item], required: [Int], banned: [Int]) -> Bool {
  pool = Pool.new(items.list(), required, banned) catch :required_too_alike(_) { return false }
  _ = pool.chances(pool.largest_size())
  _ = pool.draw_with(List.filled(pool.numbers_needed(), 0.5), pool.largest_size())
  true
}

// With a long list pushing, the largest size needs a search for how many entries have to stop.
fn is_visit_accepted(pool: Pool, required: [Int], banned: [Int], seen: [Int]) -> Bool {
  visit = Visit.new(
    pool,
    required,
    banned,
    seen,
    recent: seen.size,
  ) catch PoolError.required_too_alike(_) {
    return false
  }

  _ = visit.chances(visit.largest_size())
  _ = visit.draw_with(List.filled(visit.numbers_needed(), 0.5), visit.largest_size())
  true
}

fn is_swap_accepted(pool: Pool, staying: [Int], seen: [Int]) -> Bool {
  var rng = random.new(1)
  visit = Visit.new(pool, seen: seen, recent: seen.size)
  last = pool.items.size - 1
  _ = visit.swap(edit rng, staying + [last], last) catch _ { return false }
  true
}

// The copies are from well within the limits for multiples to just outside them.
fn check_noisy_copies() {
  var rng = random.new(1)
  original = List.filled_by(32, _ => rng.normal())
  for noise in [1e-16, 1e-14, 1e-13, 1e-12] {
    Log.line("copies with a noise of {noise}")
    pool = Pool.new(List.filled_by(half, _ => Item {
      quality: 1.0,
      features: original.map(feature => feature + noise * rng.normal()),
    }))

    seen = List.filled_by(half / 2, at => at)
    _ = tasks.isolated(
      limits: tasks.Limits { cpu: :total(10s) },
      () => Visit.new(pool, seen: seen).largest_size(),
    )
  }
}

fn main() {
  check_noisy_copies()
  for features in Features.all {
    items =
      List.filled_by(2 * half, at => Item { quality: 1.0, features: features_of(features, at) })
    pool = Pool.new(items)
    for required in Positions.all {
      for banned in Positions.all {
        Log.line("{features.name} features, {required.name} required, {banned.name} banned")
        accepted = tasks.isolated(
          limits: tasks.Limits { cpu: :total(10s) },
          () => is_accepted(items, positions(required, 0), positions(banned, half)),
        )
        is_possible = required == :empty or (required == :one_repeated and features != :zero)
        if accepted != is_possible { panic("the request got the wrong verdict") }

        for seen in Positions.all {
          visited = tasks.isolated(
            limits: tasks.Limits { cpu: :total(10s) },
            () => is_visit_accepted(
              pool,
              positions(required, 0),
              positions(banned, half),
              positions(seen, half / 2),
            ),
          )
          if visited != is_possible { panic("the visit got the wrong verdict") }
        }
      }
    }

    for staying in Positions.all {
      for seen in Positions.all {
        Log.line("{features.name} features, {staying.name} staying, {seen.name} seen")
        swapped = tasks.isolated(
          limits: tasks.Limits { cpu: :total(10s) },
          () => is_swap_accepted(pool, positions(staying, 0), positions(seen, half / 2)),
        )
        is_possible = staying == :empty and features == :different
        if swapped != is_possible { panic("the swap got the wrong verdict") }
      }
    }
  }
}
