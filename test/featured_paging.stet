// Checks that pages and swaps stay quick once a hundred featured items have been seen.

import random
import variety { Item }
import ./paging

fn main() {
  var rng = random.new(1)
  paging.check_catalog(at => Item {
    quality: if at < 100 { 100.0 } else { 1.0 },
    features: List.filled_by(128, _ => rng.normal()),
  })
}
