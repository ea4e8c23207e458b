// Checks that pages and swaps stay quick with qualities of 1/rank.

import ./paging

fn main() { paging.check_catalog(:ranked) }
