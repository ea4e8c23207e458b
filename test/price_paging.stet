// Checks that pages and swaps stay quick with a price among the features.

import random
import variety { Item }
import ./paging

fn main() {
  var rng = random.new(1)
  paging.check_catalog(_ => Item {
    quality: F64(rng.between(1, 5)),
    features: List.filled_by(127, _ => rng.normal() / 11.3) + [F64(rng.between(2_000, 9_000))],
  })
}
