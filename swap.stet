// Replaces one item on a visitor's page, and leaves the others where they are.

part of variety

// Why a swap was refused. A case that holds a number names the item at fault, by its position in
// the pool.
pub type SwapError =
  | not_in_pool(Int)
  | not_on_page(Int)
  | repeated(Int)
  | required_dismissed(Int)
  | required_missing(Int)  // The page lacks another required item too, and only one can be added.
  | banned(Int)            // It would have stayed on the page.
  | too_alike(Int)         // Its features are all 0, or a mix of others' that stay or are required.
  | no_replacement

SwapError is Shown {
  fn text(self) -> Text {
    match self {
      :not_in_pool(item) => "there's no item {item} in the pool"
      :not_on_page(item) => "item {item} isn't on the page"
      :repeated(item) => "item {item} is on the page more than once"
      :required_dismissed(item) => "item {item} is required, so it can't be dismissed"
      :required_missing(item) => "the page lacks item {item} and another required item"
      :banned(item) => "item {item} is banned, so it can't stay on the page"
      :too_alike(item) => "item {item}'s features add no direction to the rest of the page's"
      :no_replacement => "nothing can take the dismissed item's place"
    }
  }
}

// Returns the page with a new item in the dismissed one's place. The page may be in any order, and
// needn't have come from this visit. `dismissed` is a position in the pool, like the page's items.
//
// The new item is drawn as for a page of that size, with the items that stay required. The
// dismissed item counts as just seen, and pushes along with the recent ones. The visit doesn't
// remember it, so add it to the next visit's seen or banned items.
pub fn Visit.swap(self, edit rng: random.Rng, page: [Int], dismissed: Int) -> List<Int>
    fails SwapError {
  @check_swap(page, dismissed)
  next = @after_dismissing(page, dismissed) catch problem {
    match problem {
      :required_and_banned(at) => fail :banned(at)
      :required_too_alike(at) => fail :too_alike(at)
      else => panic("the items and the positions have been checked")
    }
  }

  if next.largest_size() < page.size { fail :no_replacement }

  numbers = List.filled_by(next.numbers_needed(), _ => rng.float())
  drawn = next.subset_for(page.size - next.required.size, numbers)
  newcomer = drawn.filter(at => not page.has(at))[0]
  page.map(at => if at == dismissed { newcomer } else { at })
}

// Checks for the faults that take no arithmetic to find.
fn Visit.check_swap(self, page: [Int], dismissed: Int) fails SwapError {
  pool = @offer.pool
  for at in page + [dismissed] {
    if not (0 <= at < pool.items.size) { fail :not_in_pool(at) }
  }

  if not page.has(dismissed) { fail :not_on_page(dismissed) }
  if @required.has(dismissed) { fail :required_dismissed(dismissed) }

  var is_on_page = List.filled(pool.items.size, false)
  for at in page {
    if is_on_page[at] { fail :repeated(at) }
    is_on_page[at] = true
  }

  // A required item that the page lacks has to be the new one.
  missing = @required.first_where(at => not is_on_page[at]) else return
  if @required.any(at => at != missing and not is_on_page[at]) { fail :required_missing(missing) }
  if pool.twin_labels[missing] == pool.twin_labels[dismissed] { fail :no_replacement }
}

// Returns the visit that a swap draws from. It requires the items that stay, and has just seen the
// dismissed one. It's only good for a draw of the page's size.
fn Visit.after_dismissing(self, page: [Int], dismissed: Int) -> Visit fails PoolError {
  from self

  pool = @offer.pool
  seen = @seen + [dismissed]
  is_banned = banned_flags(@banned, pool.items.size)
  kept = checked_required(pool.items, @required + page.filter(at => at != dismissed), is_banned)

  // If there's room beside the dismissed item, it never has to stop pushing for one new item.
  offer = if @offer.beside(kept + [dismissed]) is some(quick) and quick.room() > 0 {
    quick
  } else {
    Offer.new(pool, kept, pool.shut_out_flags(is_banned, seen + kept))
  }

  pushing = seen.last_items(@recent + 1)
  all_pushing = Frozen.of(offer.kernel(kept, pushing))
  Visit { required: kept, banned: @banned, seen, recent: pushing.size, offer, all_pushing }
}
