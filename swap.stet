// Replaces one item on a visitor's page, and leaves the others where they are.

part of variety

// Why a swap was refused. A case that holds a number names the item at fault, by its position in
// the pool.
pub type SwapError =
  | not_in_pool(Int)
  | not_on_page(Int)
  | repeated(Int)
  | required_dismissed(Int)
  | required_missing(Int)  // The page lacks another required item too, and only one can be added.
  | banned(Int)            // It would have stayed on the page.
  | too_alike(Int)         // Its features are all 0, or a mix of others' that stay or are required.
  | no_replacement

SwapError is Shown {
  fn text(self) -> Text {
    match self {
      :not_in_pool(item) => "there's no item {item} in the pool"
      :not_on_page(item) => "item {item} isn't on the page"
      :repeated(item) => "item {item} is on the page more than once"
      :required_dismissed(item) => "item {item} is required, so it can't be dismissed"
      :required_missing(item) => "the page lacks item {item} and another required item"
      :banned(item) => "item {item} is banned, so it can't stay on the page"
      :too_alike(item) => "item {item}'s features add no direction to the rest of the page's"
      :no_replacement => "nothing can take the dismissed item's place"
    }
  }
}

// Returns the page with a new item in the dismissed one's place. The page may be in any order, and
// needn't have come from this visit. `dismissed` is a position in the pool, like the page's items.
//
// The new item is drawn as for a page of that size, with the items that stay required. The
// dismissed item counts as just seen, and pushes along with the recent ones. The visit doesn't
// remember it, so add it to the next visit's seen or banned items.
pub fn Visit.swap(self, edit rng: random.Rng, page: [Int], dismissed: Int) -> List<Int>
    fails SwapError {
  claim terminates
  claim never panics except [no_row_is_left, rotations_did_not_converge]
  claim if succeeds {
    is_one_change(page, dismissed, result) and not result.has(dismissed)
  }

  // The new page keeps the rules for a draw, with the items that stay taken as required.
  claim if succeeds { is_allowed(@items(), @banned, result) }
  claim if succeeds {
    every at in @required { result.has(at) }
  }

  claim if succeeds {
    every at in result {
      page.has(at)
        or @required.has(at)
        or (@items()[at].quality > 0.0 and is_new(@items(), @seen + [dismissed], at))
    }
  }

  claim if fails problem {
    problem.is_true_of(self, page, dismissed) and identical(rng, old rng)
  }

  @check_swap(page, dismissed)
  next = @after_dismissing(page, dismissed) catch problem {
    match problem {
      :required_and_banned(at) => fail :banned(at)
      :required_too_alike(at) => fail :too_alike(at)
      else => panic("the items and the positions have been checked")
    }
  }

  if next.largest_size() < page.size { fail :no_replacement }

  // Each required item has a place of its own.
  proof pigeonhole(next.required, at => if page.has(at) { at } else { dismissed }, page)
  numbers = List.filled_by(next.numbers_needed(), _ => rng.float())
  drawn = next.subset_for(page.size - next.required.size, numbers)
  prove is_allowed(@items(), @banned, drawn)

  in_page_order(drawn, page, dismissed)
}

// Puts the drawn items where they were on the page, and the new one where the dismissed item was.
fn in_page_order(drawn: [Int], page: [Int], dismissed: Int) -> List<Int> {
  proved require drawn.size == page.size, drawn.all_distinct(at => at), page.all_distinct(at => at)
  proved require page.has(dismissed), every at in page { drawn.has(at) == (at != dismissed) }
  claim is_one_change(page, dismissed, result) and result.all_distinct(at => at)
  claim every at in result { drawn.has(at) }
  claim every at in drawn { result.has(at) }

  prove if drawn.all(at => page.has(at)) { false } by { pigeonhole(drawn, at => at, page) }
  newcomer = drawn.filter(at => not page.has(at))[0]
  swapped = page.map(at => if at == dismissed { newcomer } else { at })
  proof pigeonhole(swapped, at => at, drawn)
  swapped
}

// Checks for the faults that take no arithmetic to find.
fn Visit.check_swap(self, page: [Int], dismissed: Int) fails SwapError {
  claim if fails problem { problem.is_true_of(self, page, dismissed) }
  claim if succeeds { all_exist(@items(), page) and page.all_distinct(at => at) }
  claim if succeeds { page.has(dismissed) and not @required.has(dismissed) }
  claim if succeeds {
    every a in @required {
      every b in @required { a == b or page.has(a) or page.has(b) }
    }
  }

  pool = @offer.pool
  for at in page + [dismissed] {
    if not (0 <= at < pool.items.size) { fail :not_in_pool(at) }
  }

  if not page.has(dismissed) { fail :not_on_page(dismissed) }
  if @required.has(dismissed) { fail :required_dismissed(dismissed) }

  var is_on_page = List.filled(pool.items.size, false)
  for place, at in page {
    invariant every other in 0..is_on_page.size { is_on_page[other] == page[..place].has(other) }

    if is_on_page[at] { fail :repeated(at) }
    is_on_page[at] = true
  }

  // A required item that the page lacks has to be the new one.
  missing = @required.first_where(at => not is_on_page[at]) else return
  if @required.any(at => at != missing and not is_on_page[at]) { fail :required_missing(missing) }
  if pool.multiples.flags_for([dismissed])[missing] { fail :no_replacement }
}

// Returns the visit that a swap draws from. It requires the items that stay, and has just seen the
// dismissed one. It's only good for a draw of the page's size.
fn Visit.after_dismissing(self, page: [Int], dismissed: Int) -> Visit fails PoolError {
  from self
  proved require all_exist(@items(), page), page.has(dismissed)
  claim if succeeds {
    identical(result.items(), @items())
      and result.banned == @banned
      and result.seen == @seen + [dismissed]
  }

  claim if succeeds {
    every at: Int { result.required.has(at) == @keeps(page, dismissed, at) }
  }

  claim succeeds
    or (fails :required_and_banned(at) and @keeps(page, dismissed, at) and @banned.has(at))
    or (fails :required_too_alike(at) and @keeps(page, dismissed, at))

  pool = @offer.pool
  is_banned = banned_flags(@banned, pool.items.size)
  kept = checked_required(pool.items, @required + page.filter(at => at != dismissed), is_banned)
  offer = @offer_beside(kept, dismissed)
  Visit.from_offer(offer, kept, @banned, @seen + [dismissed], @recent + 1)
}

// Returns what could take the dismissed item's place, beside the items that are kept.
fn Visit.offer_beside(self, kept: [Int], dismissed: Int) -> Offer fails PoolError {
  from self
  proved require all_exist(@items(), kept), 0 <= dismissed < @items().size
  claim succeeds or (fails :required_too_alike(at) and kept.has(at))
  claim if succeeds {
    identical(result.pool, @offer.pool) and result.leaves_out(@banned, @seen + [dismissed])
  }

  // If there's room beside the dismissed item, it never has to stop pushing for one new item.
  if @offer.beside(kept + [dismissed]) is some(quick) and quick.room() > 0 { return quick }
  Offer.new(@offer.pool, kept, @banned, @seen + [dismissed])
}

// The claims above are written in terms of these definitions.

// The pages differ at exactly one place, which is where the dismissed item was.
pub spec fn is_one_change(page: [Int], dismissed: Int, swapped: [Int]) -> Bool {
  swapped.size == page.size
    and page.find(dismissed) is some(place)
    and every index in 0..page.size { (swapped[index] != page[index]) == (index == place) }
}

// The item has to be on the new page, because it stays or is required.
pub spec fn Visit.keeps(self, page: [Int], dismissed: Int, at: Int) -> Bool {
  @required.has(at) or (page.has(at) and at != dismissed)
}

pub spec fn SwapError.is_true_of(self, visit: Visit, page: [Int], dismissed: Int) -> Bool {
  match self {
    :not_in_pool(at) => (page.has(at) or at == dismissed) and not (0 <= at < visit.items().size)
    :not_on_page(at) => at == dismissed and not page.has(at)
    :repeated(at) => any place, other in page { other == at and page[..place].has(at) }
    :required_dismissed(at) => at == dismissed and visit.required.has(at)
    :required_missing(at) => visit.required.has(at)
      and not page.has(at)
      and any other in visit.required { other != at and not page.has(other) }
    :banned(at) => page.has(at) and at != dismissed and visit.banned.has(at)

    // The rest of what these two say is only tested.
    :too_alike(at) => visit.keeps(page, dismissed, at)
    :no_replacement => all_exist(visit.items(), page) and page.has(dismissed)
  }
}
