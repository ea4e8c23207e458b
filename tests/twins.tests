// Items with identical features, in pools that magnify rounding error as much as any can.

import random
import variety { Item, Pool }
import ./samples { Kind, item, items_of, leaning_items }

test "a draw of the largest size works when leaning items are each listed twice" {
  items = leaning_items(140, each(0.48, 0.493, 0.506))
  pool = Pool.new(items + items.map(twin => item(twin.features, 0.9 * twin.quality)))
  var rng = random.new(1)
  for _ in 0..5 {
    expect pool.draw(edit rng, pool.largest_size()).size == pool.largest_size()
  }
}

// Lists each item again at another quality, with features that are an exact multiple of its own.
// Twins span no volume together, so they have at most one chance between them, and a subset can
// swap one for the other without any change in its shape.
fn expect_twins_to_share_a_chance(items: [Item], edit rng: random.Rng, multiple: F64 = 1.0) {
  ratios = items.map(_ => 0.5 + 0.5 * rng.float())
  twins = List.filled_by(items.size, at => {
    item(items[at].features.map(feature => multiple * feature), ratios[at] * items[at].quality)
  })

  pool = Pool.new(items + twins)
  for size in [none, some(rng.below(pool.largest_size())), some(pool.largest_size())] {
    chances = pool.chances(size)
    for at, ratio in ratios {
      (first, second) = (chances[at], chances[items.size + at])
      expect first + second <= 1.0 + 1e-10
      expect (second - ratio * ratio * first).abs() <= 1e-10
    }

    drawn = pool.draw(edit rng, size)
    expect size is none or size == drawn.size
  }
}

test "twins share one chance by their squared qualities, in any kind of pool" {
  var rng = random.new(1)
  expect_twins_to_share_a_chance(
    items_of(each(Kind.all), each(0.0, 5.0, 300.0), edit rng),
    edit rng,
  )
}

test "twins share one chance by their squared qualities, however their items lean" {
  var rng = random.new(each(0..30))
  items = leaning_items(rng.between(80, 130), 0.35 + 0.2 * rng.float())
  expect_twins_to_share_a_chance(items, edit rng)
}

// Whether the items are taken in order depends on how their lengths round. With these, they are.
test "items that are multiples of each other share one chance, where errors grow the most" {
  var rng = random.new(1)
  items = leaning_items(140, each(0.48, 0.493, 0.506))
  expect_twins_to_share_a_chance(items, edit rng, multiple: each(1.0, 4.0, -1.0))
}
