// Checks that pages and swaps stay quick once a hundred featured items have been seen.

import ./paging

fn main() { paging.check_catalog(:featured) }
