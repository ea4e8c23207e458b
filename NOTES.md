# Notes

## Open questions about the spec
None.

## Rules that must always hold
Rules 1 to 5 hold for a pool and for a visit. Rules 1, 2, 3, 5 and 6 hold for a swap too, with the
items that stay taken as required.

1. If I ask for a size, I get exactly that many items, and none of them twice.
2. Every draw has all of my required items, and none that I banned.
3. Items with identical features never appear together.
4. If I ask for more than the features can support, I'm refused and told the largest size, and a
   draw of that size works.
5. A subset comes up in proportion to its squared volume, counting any items that push, and an
   item's reported chance is how often it really appears. Both are as exact as README.md's table
   says, however far apart the qualities are and however quickly the answer comes. Above a gap of
   1e-9, a subset with no volume never comes up, whatever the random numbers are.
6. A visitor is never shown an item that they've seen, or a multiple of one, unless it's required.
   In a swap, the dismissed item counts as seen.
7. A visit never changes its pool or another visit, and a swap never changes its visit.
8. A swap changes only the dismissed item's place, and the page that comes back doesn't have that
   item.

## Other rules
### Items and lists
- Every item is checked, even a banned one.
- An item whose features are all 0 is never drawn, and can't be required.
- An item with a quality of 0 doesn't count toward the largest size, unless it's required. A
  required item's quality makes no difference to any draw.
- Naming an item twice as required, or twice as banned, is the same as naming it once.
- A list with no items is allowed, and its only draw is empty.
- `draw_with` checks any extra numbers, but doesn't use them.

### Rounding
The owner has accepted the limits on accuracy that README.md gives, and the last one here.

- The tolerance decides the largest size, and whether required items are too alike. Items within it,
  down to 1e-12, can still appear together by their tiny volume, if others span that direction.
- An item whose distance from the others' span can't be told from rounding error, as when it's the
  difference of two near twins, joins them only if a fixed size can't be reached without it.
- An item isn't picked when its chance at that step is below about 1e-13. If rounding still lets in
  one that adds no volume, the one that would add the most takes its place.
- Each new direction is tested only against the ones before it. In a pool that's built to defeat
  that, as the tests' `leaning_items` are, the qualities change the largest size by one, and
  required items with next to no volume can be accepted.

### Visits
- Only a seen item's own multiples are shut out, and not the multiples of those in turn.
- Recent items push whatever their quality, and even if banned. They're never refused for repeating,
  being alike or being like required items. One that's within the tolerance of the others adds no
  push.
- A `recent` that's longer than the seen list means all of it.
- The joined lists have the pool's items first, which can decide the item that a refusal names.
- The same numbers give the same subset from the same visit, but not always the one that a new pool
  gives.

### Swaps
- The dismissed item is never refused for its features or its quality, or for being banned or seen.
- A swap is refused if the page lacks a required item that's a multiple of the dismissed one.
- Items that stay may have a quality of 0. They're refused if they're too alike to be required, even
  if a draw once gave them together by their tiny volume.
- A position that isn't in the pool is reported before any other fault, even if it's the dismissed
  one and isn't on the page either.
