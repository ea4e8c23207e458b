# Notes

## Open questions about the spec
- **Does a feature vector's length count?** We say no, as is usual for this process. Each vector is
  scaled to its item's quality, so an item isn't favored just because its features are large.
- **How strong is quality?** We take the usual rule, that a subset's chance is in proportion to its
  squared volume. So twice the quality is four times the weight.
- **What if the required items can't appear together,** as when two have identical features? We
  refuse the request, since any draw would break one rule or the other.

## Rules that must always hold
1. If I ask for a size, I get exactly that many items, and none of them twice.
2. Every draw has all of my required items, and none that I banned.
3. Items with identical features never appear together.
4. If I ask for more than the features can support, I'm refused and told the largest size, and a
   draw of that size works.
5. A subset comes up in proportion to its squared volume, however far apart the qualities are.
6. The chance that's reported for an item is how often it really appears.
