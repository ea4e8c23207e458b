// Checks that pages and swaps stay quick with a year among the features.

import ./paging

fn main() { paging.check_catalog(:year) }
