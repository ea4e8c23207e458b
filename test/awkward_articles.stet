// Checks that pages and swaps take at most half the time of a new pool that has far more features
// than items, with each kind of item and list that could defeat a shortcut.

import random
import variety { Pool, Visit }
import ./paging
import ./samples

type Oddity = plain | blank | twin | scaled_copy | sum | ranked | required | withdrawn

fn main() {
  var rng = random.new(1)
  for oddity in Oddity.all {
    Log.line("{oddity.name} articles")
    var items = samples.articles(250, :varied, edit rng)
    if oddity == :ranked {
      for at in 0..items.size { items[at].quality = 1.0 / F64(at + 1).powi(3) }
    }

    items[0].features = List.filled_by(samples.word_count, word => match oddity {
      :blank => 0.0
      :twin => items[1].features[word]
      :scaled_copy => 0.3 * items[1].features[word]
      :sum => items[1].features[word] + items[2].features[word]
      else => items[0].features[word]
    })

    start = Clock.monotonic()
    pool = Pool.new(
      items,
      required: if oddity == :required { [5] } else { [] },
      banned: if oddity == :withdrawn { [10] } else { [] },
    )
    check_page(pool, (Clock.monotonic() - start) / 2)
  }
}

fn check_page(pool: Pool, limit: Duration) {
  var rng = random.new(2)
  seen = List.filled_by(10, at => 10 + at)
  page = paging.page_within(limit, "a page", () => {
    Visit.new(pool, seen: seen, recent: 10).draw(edit rng, size: 10)
  })

  visit = Visit.new(pool, seen: seen, recent: 10)
  _ = paging.page_within(limit, "a swap", () => visit.swap(edit rng, page, page[9]))
}
