// Checks that pages and swaps stay quick with qualities of 1/rank.

import random
import variety { Item }
import ./paging

fn main() {
  var rng = random.new(1)
  paging.check_catalog(at => Item {
    quality: 1.0 / F64(at + 1),
    features: List.filled_by(128, _ => rng.normal()),
  })
}
