// Items with identical features, in pools that magnify rounding error as much as any can.

import random
import variety { Item, Pool }
import ./cases { item }

// Returns Kahan's matrix, in which each item leans away from every direction before its own. None
// is near the span of those before it, but errors grow by a factor of 1 + `lean` at each. The first
// feature and the qualities are there to have them taken in order.
fn leaning_items(count: Size, lean: F64) -> List<Item> {
  shrink = (1.0 - lean * lean).sqrt()
  leaning = List.filled_by(count, row => {
    features = List.filled_by(count, at => {
      shrink.pow(F64(at)) * if at < row { -lean } else if at == row { 1.0 } else { 0.0 }
    })

    item([0.001 * F64(row).sqrt()] + features, 0.9999.pow(F64(row + 1)))
  })

  [item([1.0] + List.filled(count, 0.0))] + leaning
}

test "a draw of the largest size works when leaning items are each listed twice" {
  items = leaning_items(140, each(0.48, 0.493, 0.506))
  pool = Pool.new(items + items.map(twin => item(twin.features, 0.9 * twin.quality)))
  var rng = random.new(1)
  for _ in 0..5 {
    expect pool.draw(edit rng, pool.largest_size()).size == pool.largest_size()
  }
}
