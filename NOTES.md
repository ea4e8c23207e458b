# Notes

## Open questions about the spec
- **Does a feature vector's length count?** We say no, as is usual for this process. Each vector is
  scaled to its item's quality, so an item isn't favored just because its features are large.
- **How strong is quality?** We take the usual rule, that a subset's chance is in proportion to its
  squared volume. So twice the quality is four times the weight.
- **What if the required items can't appear together,** as when two have identical features? We
  refuse the request, since any draw would break one rule or the other.
- **How exact must the chances of near twins be?** We work in 64-bit floats, so rules 5 and 6 hold
  only as closely as README.md's table says. Doing better would take slower arithmetic, and writing
  a feature such as 0.30000001 as a float already loses about as much.
- **Is it acceptable that chances can be wholly wrong below a gap of 1e-9?** We accept it, since the
  cure is slower arithmetic. It takes near twins that are required or far better than the rest:
  - With `[1, 0]` and `[1, 1e-13]` at a quality of 1e20, and `[0, 1]` at 1, a draw of 2 should be the
    first two. We treat them as identical.
  - Require `[8e8, -8e8, -4e8, 7e8]` and that plus `[-6, 8, -4, -3]`. Offer that difference, and a
    million times it plus `[4, -3, 2, 3]`. A draw of 3 takes the first offer, which adds no volume.
- **Should the tolerance hold for every item against all the others?** We test each new direction
  only against the ones before it. In a pool that's built to defeat that (`leaning_items` in
  tests/twins.tests), the qualities change the largest size by one, and required items with next to
  no volume can be accepted. Testing them all would make `Pool.new` slower.
- **Should a caller be able to set the tolerance?** It's fixed at 1e-9, but 32-bit features are
  rounded by about 1e-7. So `[0.1, 0.2, 0.3]` and `[0.3, 0.6, 0.9]` support a size of 2 if they were
  once stored in 32 bits, and a draw of 2 returns both where it would otherwise be refused.

## Rules that must always hold
1. If I ask for a size, I get exactly that many items, and none of them twice.
2. Every draw has all of my required items, and none that I banned.
3. Items with identical features never appear together.
4. If I ask for more than the features can support, I'm refused and told the largest size, and a
   draw of that size works.
5. A subset comes up in proportion to its squared volume, however far apart the qualities are.
6. The chance that's reported for an item is how often it really appears.

## Other rules
- Features count as a new direction only if, scaled to a length of 1, they're more than about 1e-9
  from the span of the others. That decides the largest size, and whether required items are too
  alike. Nearer items, down to 1e-12, can still appear together by their tiny volume, if others span
  that direction.
- An item whose distance from the others' span can't be told from rounding error, as when it's the
  difference of two near twins, joins them only if a fixed size can't be reached without it.
- An item whose features are all 0 is never drawn, and can't be required. One with a quality of 0
  doesn't count toward the largest size, unless it's required.
- A required item's quality makes no difference to any draw.
- Naming an item twice as required, or twice as banned, is the same as naming it once. Naming it as
  both, or naming a position that isn't in the list, is refused.
- Every item is checked, even a banned one, and all must have the same number of features.
- A list with no items is allowed, and its only draw is empty.
- An item isn't picked when its chance at that step is below about 1e-13, which is rounding error.
- `draw_with` checks any extra numbers, but doesn't use them.
