# Reviews

## 2027-01-08, at 1178957
One bug, in a swap's speed. I saw no panic, and no wrong answer within README.md's limits.

### Bug: a swap can take 300 times as long as a visit and its draw
**Input.** A catalog rated 1 to 5, whose features are an embedding of length about 1 and a year:

```stet
var rng = random.new(1)
pool = Pool.new(List.filled_by(100_000, _ => Item {
  quality: F64(rng.between(1, 5)),
  features: List.filled_by(127, _ => rng.normal() / 11.3) + [F64(rng.between(1950, 2026))],
}))
for _ in 0..8 {
  visit = Visit.new(pool)
  page = visit.draw(edit rng, size: 10)
  _ = visit.swap(edit rng, page, page[0])
}
```

**Right answer.** The ticket says "A swap should take about as long as making a visit and drawing
from it", and makes no exception. Here that's 41 to 68 ms.

**What it did.** The third swap took 14.9 s and the fifth 10.8 s, where `Pool.new` took 10.5 s. The
other six took under 40 ms. With a price from 2,000 to 9,000 in place of the year, all eight took 16
to 22 s, against 51 to 92 ms for the visit and its draw.

README.md admits that a page of nearly alike items makes a swap slow. I count it as a bug because
these are pages that the visit had just drawn quickly, and it isn't among the limits that the owner
has accepted. A page of the largest size misses too, by less: with 40,000 items of 128 normal
features and qualities of 1/rank, a swap took about 3.7 s, against 0.7 s.

### Gaps for the owner to decide
1. **A dismissed item's multiple can take its place, if the features are decimals.** Take just
   `[0.1, 0.2, 0.3]` and `[0.3, 0.6, 0.9]`, in 64 bits. Swapping 0 on page `[0]` gives `[1]`, and a
   visit that has seen 0 draws 1. With `[1, 2, 3]` and `[3, 6, 9]`, the swap is refused. Only exact
   multiples are promised, but README.md's warning about this very pair blames 32 bits.
2. **With many features, every visit is slow.** With 2,000 items of 1,536 normal features, rated 1
   to 5, a pool took 22 s, a visit with no lists and a draw of 10 took 10 s, and a swap 18 to 21 s.
   README.md's table stops at 384 features, and "When a visit is slow" doesn't have this case.
3. **A swap can refuse a page that the pool drew, even with equal qualities.** NOTES.md allows it. A
   timestamp among the features is enough. With t = 1.7e9, take `[t, 0, 0]`, `[t, 1, 0]`,
   `[t, 5, 0]`, `[t, 0, 5]` and `[t, 3, 4]`. About 1% of draws of 3 are `[0, 1, 3]`, and dismissing
   3 is refused as `too_alike(1)`. Features that are mixes of each other, rounded to a fixed number
   of places, can do it too.

Three of the limits that the owner has accepted were tried, and are as NOTES.md says: both examples
below a gap of 1e-9, and the 32-bit pair.

### What I tried
- 12,000 pools of up to 9 items, with 29,000 visits and 104,000 swaps, against a model of my own in
  exact fractions. They had twins, mixes, zeros, ties and qualities from 5e-324 to 1.8e308. Sizes,
  refusals and counted draws all agreed, and chances did to within 2e-12. 29,000 of the swaps were
  possible.
- About 3,000 pools of 16 to 60 items, against a 500-digit model. Tags, categories, prices, topics,
  places and low-rank features all agreed. Decimal multiples, 32-bit multiples and smooth curves
  sometimes differed. Each case that I followed up came from gap 1, or from items near or within the
  tolerance.
- 27,000 pools of up to 200 items, many with nearly dependent features. A visit always matched a new
  pool with the joined lists, and the qualities never changed the largest size.
- 512 features with many ties, 300,000 items in 12 groups of twins, no items, no features, the
  largest Int as a size and as `recent`, and random numbers at both ends of their range.
- Swaps' times against visits', in ten kinds of large pool. README.md's three examples and the demo.

## 2027-01-08, a second review, at 2e91662
Two bugs, both in a visit's speed. I saw no panic, and no wrong answer within README.md's limits.

The visits' ticket (e155e54) says that a visit "must be quick enough for each request". It may take
about as long as a new pool only "where exactness needs it", and "the README should say when".

### Bug 1: with a feature for each word, every visit is slower than a new pool
**Input.** 1,000 articles rated 1 to 5, each with about 200 of 20,000 words:

```stet
var rng = random.new(1)
pool = Pool.new(List.filled_by(1000, _ => Item {
  quality: F64(rng.between(1, 5)),
  features: List.filled_by(20_000, _ => if rng.float() < 0.01 { 1.0 } else { 0.0 }),
}))
first = pool.draw(edit rng, size: 10)
_ = Visit.new(pool).draw(edit rng, size: 10)
_ = Visit.new(pool, seen: first, recent: 10).draw(edit rng, size: 10)
```

**Right answer.** The visit with no lists should be quick. It has the same chances as the pool,
whose draw took 0.2 ms, so exactness needs no more work. No case in "When a visit is slow" fits it.

**What it did.** That visit and its draw took 24 s, and the one with a page seen took 29 s, where
`Pool.new` took 18 s. With 500 articles, they took 8 s and 10 s, against 5.4 s.

This is a worse case of the first review's gap 2, in which a visit still took half a pool's time.

### Bug 2: paging turns nearly 200 times slower, outside the cases that README.md gives
**Input.** 100 featured items in a catalog of 100,000, paged as in README.md:

```stet
var rng = random.new(1), seen = List<Int>()
pool = Pool.new(List.filled_by(100_000, at => Item {
  quality: if at < 100 { 100.0 } else { 1.0 },
  features: List.filled_by(128, _ => rng.normal()),
}))
for _ in 0..15 { seen += Visit.new(pool, seen: seen, recent: 10).draw(edit rng, size: 10) }
```

**Right answer.** Every page should be quick. README.md says that a visit is slow if it removes over
99.9% of a direction's weight. In a pool made this way, I measured that all 100 featured items
together hold at most 98% of any direction, which leaves 20 times the stated limit.

**What it did.** Pages 1 to 12 took 36 to 45 ms each. Pages 13 to 15 took about 8.4 s each, where
making the pool took 5.7 s.

With qualities of 1/rank^0.75, a visit that had seen the best 30 took 15 s, at 99.8% of a direction.

### Gaps for the owner to decide
The first two use a timestamp as a feature, t = 1.7e9, with every quality 1.

1. **Paging can fail on the second page, blaming the pool's own required item.** Take `[t, 3, 4]`,
   `[t, 3, 0]`, `[t, 0, 2]` and `[t, 0, 4]`, in a pool that requires 2 and 3. It's accepted, and a
   visit draws `[0, 2, 3]` or `[1, 2, 3]`. A visit that has seen either page is then refused as
   `required_too_alike(3)`, so README.md's paging loop would end with a failure. README.md allows
   that refusal this near the tolerance, but doesn't warn that seen or banned items can cause it.
2. **Chances can be far off with nothing required, pushing or better than the rest.** README.md's
   table sets no limit here, but its warning, and the limit that the owner accepted, name only those
   three cases. With `[t, 0, 0]`, `[t, 2, 0]` and `[t, 0, 1.5]`, 18% of draws of 2 should be
   `[0, 2]`, but item 1 gets a chance of 1. Take 300 items, each a timestamp and 63 normal features
   of length about 1. At a size of 2, their chances should run from 0.5% to 0.9%, and they ran from
   0.3% to 15%.
3. **With qualities that follow popularity, a returning visitor is slow.** README.md gives this
   case, but it takes very little. With 100,000 items of 128 normal features, and qualities of
   `(2.0 * rng.normal()).exp()`, a visit that had seen the best 10 took 15 s, and the pool 9 s. With
   20,000 items and qualities of 1/rank, three pages seen took a visit from 10 ms to 0.8 s.

### What I tried
- Programs that import the package: an HTTP server with a pool of 100,000 and 8 callers at once,
  100,000 visits and swaps on several threads, and a JavaScript build. The same seed always gave the
  same page. A million draws from consecutive seeds matched the reported chances.
- 1,500 sparse pools of up to 1,000 items and 250 features, such as tags, word counts, recipes and
  intervals, against ranks found in whole numbers. No draw that I checked lacked volume. Three pools
  differed in a size or a refusal, and each had a gap below 2e-9.
- 2,500 pools of sliding windows with steadily falling qualities, against a model with 60 digits or
  more. Free chances agreed to 1e-8 in all but 13, which had a gap below 2e-9 and qualities about
  1e10 or more apart.
- About 12,000 awkward pools, with visits and swaps at up to the largest size: powers, sine waves,
  rounded mixes, noisy copies and features of very different scales. Chances added up to the size,
  and a visit's bans matched a new pool's.
- Times for 21 kinds of catalog, including features of only 1 and -1, softmax outputs and qualities
  that decay to 0, and for catalogs with more features than items. Five rows of README.md's table of
  times held to within a factor of 3.
