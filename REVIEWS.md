# Reviews

## 2027-01-08, at 1178957
One bug, in a swap's speed. I saw no panic, and no wrong answer within README.md's limits.

### Bug: a swap can take 300 times as long as a visit and its draw
**Input.** A catalog rated 1 to 5, whose features are an embedding of length about 1 and a year:

```stet
var rng = random.new(1)
pool = Pool.new(List.filled_by(100_000, _ => Item {
  quality: F64(rng.between(1, 5)),
  features: List.filled_by(127, _ => rng.normal() / 11.3) + [F64(rng.between(1950, 2026))],
}))
for _ in 0..8 {
  visit = Visit.new(pool)
  page = visit.draw(edit rng, size: 10)
  _ = visit.swap(edit rng, page, page[0])
}
```

**Right answer.** The ticket says "A swap should take about as long as making a visit and drawing
from it", and makes no exception. Here that's 41 to 68 ms.

**What it did.** The third swap took 14.9 s and the fifth 10.8 s, where `Pool.new` took 10.5 s. The
other six took under 40 ms. With a price from 2,000 to 9,000 in place of the year, all eight took 16
to 22 s, against 51 to 92 ms for the visit and its draw.

README.md admits that a page of nearly alike items makes a swap slow. I count it as a bug because
these are pages that the visit had just drawn quickly, and it isn't among the limits that the owner
has accepted. A page of the largest size misses too, by less: with 40,000 items of 128 normal
features and qualities of 1/rank, a swap took about 3.7 s, against 0.7 s.

### Gaps for the owner to decide
1. **A dismissed item's multiple can take its place, if the features are decimals.** Take just
   `[0.1, 0.2, 0.3]` and `[0.3, 0.6, 0.9]`, in 64 bits. Swapping 0 on page `[0]` gives `[1]`, and a
   visit that has seen 0 draws 1. With `[1, 2, 3]` and `[3, 6, 9]`, the swap is refused. Only exact
   multiples are promised, but README.md's warning about this very pair blames 32 bits.
2. **With many features, every visit is slow.** With 2,000 items of 1,536 normal features, rated 1
   to 5, a pool took 22 s, a visit with no lists and a draw of 10 took 10 s, and a swap 18 to 21 s.
   README.md's table stops at 384 features, and "When a visit is slow" doesn't have this case.
3. **A swap can refuse a page that the pool drew, even with equal qualities.** NOTES.md allows it. A
   timestamp among the features is enough. With t = 1.7e9, take `[t, 0, 0]`, `[t, 1, 0]`,
   `[t, 5, 0]`, `[t, 0, 5]` and `[t, 3, 4]`. About 1% of draws of 3 are `[0, 1, 3]`, and dismissing
   3 is refused as `too_alike(1)`. Features that are mixes of each other, rounded to a fixed number
   of places, can do it too.

Three of the limits that the owner has accepted were tried, and are as NOTES.md says: both examples
below a gap of 1e-9, and the 32-bit pair.

### What I tried
- 12,000 pools of up to 9 items, with 29,000 visits and 104,000 swaps, against a model of my own in
  exact fractions. They had twins, mixes, zeros, ties and qualities from 5e-324 to 1.8e308. Sizes,
  refusals and counted draws all agreed, and chances did to within 2e-12. 29,000 of the swaps were
  possible.
- About 3,000 pools of 16 to 60 items, against a 500-digit model. Tags, categories, prices, topics,
  places and low-rank features all agreed. Decimal multiples, 32-bit multiples and smooth curves
  sometimes differed. Each case that I followed up came from gap 1, or from items near or within the
  tolerance.
- 27,000 pools of up to 200 items, many with nearly dependent features. A visit always matched a new
  pool with the joined lists, and the qualities never changed the largest size.
- 512 features with many ties, 300,000 items in 12 groups of twins, no items, no features, the
  largest Int as a size and as `recent`, and random numbers at both ends of their range.
- Swaps' times against visits', in ten kinds of large pool. README.md's three examples and the demo.
