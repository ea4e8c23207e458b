// The cases that swaps were asked for with, and other small ones.

import random
import variety { Item, Pool, SwapError, Visit }
import ./expectations { expect_frequencies }
import ./model { Subset }
import ./samples { axes_diagonals_and_slant, five_in_a_plane, item, subset }

fn expect_swaps(visit: Visit, page: [Int], dismissed: Int, pages: [Subset]) {
  var rng = random.new(1)
  expect_frequencies(pages, () => visit.swap(edit rng, page, dismissed))
}

fn expect_refusal(visit: Visit, page: [Int], dismissed: Int, reason: SwapError) {
  var rng = random.new(1), unused = random.new(1)
  expect visit.swap(edit rng, page, dismissed) fails problem and problem == reason
  expect rng.float() == unused.float()
}

test "the dismissed item pushes its look-alikes away, even with nothing recent" {
  pool = Pool.new(five_in_a_plane())
  expect_swaps(Visit.new(pool), [0], 0, [subset([1], 50.0), subset([2], 25.0), subset([4], 128.0)])
}

test "the dismissed item stops pushing if it has to, but its multiples stay out" {
  pool = Pool.new(five_in_a_plane())
  expect_swaps(Visit.new(pool), [1, 0], 0, [subset([1, 2], 25.0), subset([1, 4], 72.0)])
}

test "a banned item never takes the place, even if nothing else can" {
  pool = Pool.new(five_in_a_plane())
  expect_swaps(Visit.new(pool, banned: [4]), [1, 0], 0, [subset([1, 2], 1.0)])
  expect_refusal(Visit.new(pool, banned: [2, 4]), [1, 0], 0, :no_replacement)
}

test "the items that stay push too, and keep their places" {
  pool = Pool.new(axes_diagonals_and_slant())
  visit = Visit.new(pool)
  expect_swaps(visit, [1, 0], 1, [subset([2, 0], 18.0), subset([4, 0], 9.0), subset([5, 0], 32.0)])

  pages = [subset([2, 3, 1], 9.0), subset([2, 4, 1], 9.0), subset([2, 5, 1], 8.0)]
  expect_swaps(visit, [2, 0, 1], 0, pages)
}

test "the dismissed item pushes as well as the recent ones, and no other seen item does" {
  pool = Pool.new(axes_diagonals_and_slant())
  visit = Visit.new(pool, seen: [0], recent: each(1, Int.max_value()))
  expect_swaps(visit, [1], 1, [subset([2], 18.0), subset([4], 9.0), subset([5], 32.0)])

  pages = [subset([2], 18.0), subset([3], 9.0), subset([4], 18.0), subset([5], 40.0)]
  expect_swaps(Visit.new(pool, seen: [0]), [1], 1, pages)
}

test "the dismissed item is the last to stop pushing, even if it was seen before" {
  pool = Pool.new(axes_diagonals_and_slant())
  seen = each([0].list(), [1, 0].list(), [0, 1, 2].list())
  pages = [subset([3, 2], 9.0), subset([4, 2], 9.0), subset([5, 2], 8.0)]
  expect_swaps(Visit.new(pool, seen: seen, recent: seen.size), [1, 2], 1, pages)
}

test "an item that isn't on the page can't be dismissed" {
  pool = Pool.new(five_in_a_plane())
  expect_refusal(Visit.new(pool), [1, 0], 2, :not_on_page(2))
  expect_refusal(Visit.new(pool), [], 2, :not_on_page(2))
}

test "a swap names a position that isn't in the pool" {
  pool = Pool.new(five_in_a_plane())
  visit = Visit.new(pool)
  missing = each(5, -1, Int.max_value(), Int.min_value())
  expect_refusal(visit, [0, missing], 0, :not_in_pool(missing))
  expect_refusal(visit, [0, missing], missing, :not_in_pool(missing))
  expect_refusal(visit, [0, 0], missing, :not_in_pool(missing))
}

test "a page that has an item twice is refused" {
  pool = Pool.new(axes_diagonals_and_slant())
  expect_refusal(Visit.new(pool), [1, 0, 1], each(0, 1), :repeated(1))
}

test "a required item can't be dismissed, whether it's the pool's or the visit's" {
  pool = Pool.new(axes_diagonals_and_slant(), required: [0])
  dismissed = each(0, 1)
  expect_refusal(Visit.new(pool, required: [1]), [1, 0], dismissed, :required_dismissed(dismissed))
}

test "a banned item can be dismissed, but can't stay" {
  pool = Pool.new(five_in_a_plane(), banned: [0])
  visit = Visit.new(pool, banned: [3])
  banned = each(0, 3)
  expect_swaps(visit, [1, banned], banned, [subset([1, 2], 25.0), subset([1, 4], 72.0)])
  expect_refusal(visit, [1, banned], 1, :banned(banned))
}

test "a required item that the page lacks takes the place, if it can" {
  pool = Pool.new(five_in_a_plane())
  visit = Visit.new(pool, required: [3])
  expect_swaps(visit, [2, 1], 2, [subset([3, 1], 1.0)])
  expect_refusal(visit, [1, 0], 0, :no_replacement)
  expect_refusal(visit, [1, 0], 1, :too_alike(0))
  expect_refusal(Visit.new(pool, required: [3, 4]), [2, 1], 2, :required_missing(3))
}

test "items that are too alike can't stay, but one of them can be dismissed" {
  pool = Pool.new(axes_diagonals_and_slant() + [item([each(1.0, -2.0, 0.0), 0.0, 0.0])])
  visit = Visit.new(pool)
  expect_refusal(visit, [0, 6, 1], 1, :too_alike(6))

  pages = [subset([0, 2, 1], 18.0), subset([0, 4, 1], 9.0), subset([0, 5, 1], 32.0)]
  expect_swaps(visit, [0, 6, 1], 6, pages)
}

test "an item whose features are all 0 can be dismissed" {
  pool = Pool.new([item([0.0, 0.0]), item([1.0, 0.0]), item([0.0, 1.0])])
  expect_swaps(Visit.new(pool), [0, 1], 0, [subset([2, 1], 1.0)])
}

test "an item can't take the place if it would leave one that stays within the tolerance" {
  // Item 2 is 1e-5 from the near twins' span, but each twin is 5e-14 from the other two's.
  rows = [
    [-8e8, 8e8, -8e8, 1e8],
    [-8e8 + 3.0, 8e8 - 6.0, -8e8, 1e8 + 3.0],
    [299_993.0, -599_992.0, 2.0, 300_003.0],
    [-7.0, 5.0, 2.0, -2.0],
  ]
  pool = Pool.new(rows.map(row => item(row, 1e30)))
  expect Visit.new(pool, required: [0, 1], seen: [3]).largest_size() == 2
  expect_refusal(Visit.new(pool), [0, 1, 3], 3, :no_replacement)
}

test "a dismissed item can come back, unless the next visit has seen it" {
  pool = Pool.new(axes_diagonals_and_slant()[..3].list())
  visit = Visit.new(pool)
  var rng = random.new(1)
  expect visit.swap(edit rng, [1, 0], 1) == [2, 0]
  expect visit.swap(edit rng, [2, 0], 2) == [1, 0]
  expect_refusal(Visit.new(pool, seen: [1]), [2, 0], 2, :no_replacement)
}

test "a refused swap says why" {
  expect "{SwapError.not_in_pool(3)}" == "there's no item 3 in the pool"
  expect "{SwapError.not_on_page(3)}" == "item 3 isn't on the page"
  expect "{SwapError.repeated(3)}" == "item 3 is on the page more than once"
  expect "{SwapError.required_dismissed(3)}" == "item 3 is required, so it can't be dismissed"
  expect "{SwapError.required_missing(3)}" == "the page lacks item 3 and another required item"
  expect "{SwapError.banned(3)}" == "item 3 is banned, so it can't stay on the page"
  expect "{SwapError.too_alike(3)}".starts_with("item 3's features add no direction")
  expect "{SwapError.no_replacement}" == "nothing can take the dismissed item's place"
}
