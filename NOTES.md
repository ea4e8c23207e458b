# Notes

## Open questions about the spec
None.

## Rules that must always hold
Rules 1 to 6 hold for a pool and for a visit. In a visit, rule 5's volume includes the items that
push. Rules 1, 2, 3, 5 and 7 hold for a swap too, with the items that stay taken as required.

1. If I ask for a size, I get exactly that many items, and none of them twice.
2. Every draw has all of my required items, and none that I banned.
3. Items with identical features never appear together.
4. If I ask for more than the features can support, I'm refused and told the largest size, and a
   draw of that size works.
5. A subset comes up in proportion to its squared volume, however far apart the qualities are. Above
   a gap of 1e-9, one with no volume never comes up, whatever the random numbers are.
6. The chance that's reported for an item is how often it really appears.
7. A visitor is never shown an item that they've seen, or a multiple of one, unless it's required.
   In a swap, the dismissed item counts as seen.
8. A visit never changes its pool or another visit, and a swap never changes its visit.
9. A swap changes exactly one place on the page, and every other item stays where it was.
10. The page that comes back from a swap doesn't have the dismissed item.
11. A visit's and a swap's answers are as exact as README.md's table says, however quickly they
    come.

## Other rules
- A feature vector's length doesn't count, and twice the quality is four times the weight.
- Required items that can't appear together, as when two have identical features, are refused.
- Features count as a new direction only if, scaled to a length of 1, they're more than about 1e-9
  from the span of the others. That decides the largest size, and whether required items are too
  alike. Nearer items, down to 1e-12, can still appear together by their tiny volume, if others span
  that direction.
- An item whose distance from the others' span can't be told from rounding error, as when it's the
  difference of two near twins, joins them only if a fixed size can't be reached without it.
- An item whose features are all 0 is never drawn, and can't be required. One with a quality of 0
  doesn't count toward the largest size, unless it's required.
- A required item's quality makes no difference to any draw.
- Naming an item twice as required, or twice as banned, is the same as naming it once. Naming it as
  both, or naming a position that isn't in the list, is refused.
- Every item is checked, even a banned one, and all must have the same number of features.
- A list with no items is allowed, and its only draw is empty.
- An item isn't picked when its chance at that step is below about 1e-13, which is rounding error.
- If rounding lets in an item that adds no volume, the one that would add the most takes its place.
- `draw_with` checks any extra numbers, but doesn't use them.

### Visits
- Only a seen item's own multiples are shut out, and not the multiples of those in turn.
- Recent items push whatever their quality, and even if banned. They're never refused for repeating,
  being alike or being like required items. One that's within the tolerance of the others adds no
  push.
- The largest size is the one with nothing pushing. A `recent` that's longer than the seen list
  means all of it.
- The joined lists have the pool's items first, which can decide the item that a refusal names.
- The same numbers give the same subset from the same visit, but not always the one that a new pool
  gives.

### Swaps
- A page that has an item twice is refused.
- A required item can't be dismissed.
- An item can't stay if the visit bans it. The dismissed item may be banned.
- A required item that the page lacks takes the place, as it would in a draw. The swap is refused if
  it's a multiple of the dismissed item, or if two are missing.
- Items that stay may have been seen, or have a quality of 0. They're refused if they're too alike
  to be required, even if a draw once gave them together by their tiny volume.
- The dismissed item is never refused for its features or its quality, or for having been seen.
- A position that isn't in the pool is reported before any other fault, even if it's the dismissed
  one and isn't on the page either.
- A swap that's refused uses no random numbers.

### Limits that the owner has accepted
- We work in 64-bit floats, so rules 5 and 6 hold only as closely as README.md's table says.
- Below a gap of 1e-9, chances can be wholly wrong if near twins are required, pushing or far better
  than the rest:
  - With `[1, 0]` and `[1, 1e-13]` at a quality of 1e20, and `[0, 1]` at 1, a draw of 2 should be
    the first two. We treat them as identical.
  - Require `[8e8, -8e8, -4e8, 7e8]` and that plus `[-6, 8, -4, -3]`. Offer that difference, and a
    million times it plus `[4, -3, 2, 3]`. A draw of 3 takes the first offer, which adds no volume.
- At or below that gap, which a raw timestamp among the features can reach:
  - Chances can be far off even with equal qualities and no lists.
  - Seeing or banning items can raise the largest size, or get the pool's own required items
    refused.
  - A swap can refuse a page that the pool drew.
- Each new direction is tested only against the ones before it. In a pool that's built to defeat
  that (`leaning_items` in tests/twins.tests), the qualities change the largest size by one, and
  required items with next to no volume can be accepted.
- The tolerance is fixed at 1e-9, but 32-bit features are rounded by about 1e-7. So
  `[0.1, 0.2, 0.3]` and `[0.3, 0.6, 0.9]` support a size of 2 if they were once stored in 32 bits.
