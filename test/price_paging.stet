// Checks that pages and swaps stay quick with a price among the features.

import ./paging

fn main() { paging.check_catalog(:price) }
