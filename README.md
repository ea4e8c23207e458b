# variety
This Stet package draws random subsets in which similar items seldom appear together. Use it for a
page of suggestions that changes on each visit without showing five nearly identical things. You
give each item a quality and some features, and it favors good items whose features differ.

## Draw a page
Make a program and add the package to it, with this folder's path in place of DIR:

```sh
stet new shop tool empty
cd shop
stet add DIR local/variety
```

Put this in src/main.stet, and run it with `stet run`:

```stet
import local/variety { Item, Pool }
import random

fn main() {
  names = ["margherita", "funghi", "ramen", "pho", "sorbet"]
  items = [
    Item { quality: 4.9, features: [9.0, 0.0, 1.0] },
    Item { quality: 4.8, features: [9.0, 1.0, 0.0] },
    Item { quality: 4.5, features: [0.0, 9.0, 1.0] },
    Item { quality: 4.1, features: [0.0, 9.0, 2.0] },
    Item { quality: 3.6, features: [0.0, 1.0, 9.0] },
  ]

  // Items are named by their positions. Make the pool once, and draw from it for each page.
  pool = Pool.new(items, required: [4], banned: [3])
  var rng = random.new(Random.bytes(8).load_le64(0))
  page = pool.draw(edit rng, size: 3)
  Console.print(page.map(at => names[at]).join(", "))
  Console.print("{pool.chances(size: 3).map(chance => chance.round_to(2))}")
}
```

It prints a page, which nearly always has one of the two pizzas, and then each item's chance:

```text
funghi, ramen, sorbet
[0.51, 0.49, 0.99, 0, 1]
```

demo/main.stet is a longer example, which you can run from this folder with
`stet run demo/main.stet`.

## What you can rely on
**These rules are proved,** for any items and any random numbers:

- A draw of a fixed size has exactly that many items. Every draw has all the required items, no
  banned one, no item twice and no two items with identical features.
- A size that's larger than `largest_size()` is refused, and the refusal gives that size.
- A draw for a visitor never has an item that they've seen, unless it's required.
- A swap changes only the dismissed item's place on the page.
- Every call ends, and can only panic in two ways, which both depend on floating-point arithmetic.

**The arithmetic is only tested,** against a slow model that works out small pools exactly. So it
isn't proved that look-alikes seldom appear together, that the reported chances are right, that
`largest_size()` is the most that the features support, or that those two panics never happen. In
the tests, chances are right to within 1e-10 unless an item is very nearly a mix of others without
being one. Speed is only tested too.

[What's proved](#whats-proved) and [What's only tested](#whats-only-tested) give the full lists.

## A pool's calls
| Call | What it does |
|-|-|
| `Pool.new(items, required, banned)` | Checks and prepares the items. The last two are optional. It fails with a `PoolError` that names the item at fault. |
| `pool.draw(edit rng, size)` | Returns a subset's positions, in rising order. The size counts the required items. Leave it out for a free size. |
| `pool.draw_with(numbers, size)` | The same, from `pool.numbers_needed()` random numbers of your own, each at least 0 and less than 1. |
| `pool.chances(size)` | Returns each item's chance of being in such a draw. It's calculated, not sampled. |
| `pool.largest_size()` | The most items that a draw can have. It's never more than the number of features. |

A size that's too large fails with `SizeError.too_large(largest)`, and one below the number of
required items with `SizeError.too_small(smallest)`.

## A visitor's next page
A *visit* is one visitor's view of a pool. Make the pool once, and a visit for each request.

```stet
import local/variety { Item, Pool, Visit }
import random

fn main() {
  var rng = random.new(Random.bytes(8).load_le64(0))
  pool = Pool.new(List.filled_by(25, _ => Item {
    quality: F64(rng.between(1, 5)),
    features: List.filled_by(32, _ => rng.normal()),
  }))

  // Keep these two lists for each visitor. This one gets pages of 10, 10 and 3.
  disliked = [3, 14]
  var seen = List<Int>()
  loop {
    visit = Visit.new(pool, banned: disliked, seen: seen, recent: 10)
    if visit.largest_size() == 0 { break }
    page = visit.draw(edit rng, size: min(10, visit.largest_size()))
    Console.print("{page}")
    seen += page
  }
}
```

`Visit.new(pool, required, banned, seen, recent)` needs only the pool. A visit has the same `draw`,
`draw_with`, `numbers_needed`, `chances` and `largest_size` as a pool, with the same positions. It
borrows its pool and never changes it, so one pool serves any number of visits at once.

- **`required` and `banned` join the pool's.** With nothing seen, the chances, largest size and
  refusals are those of a new pool with the joined lists.
- **`seen` items are shut out,** and so is any item whose features are the same as theirs or a
  multiple. A required item still appears. List them oldest first.
- **A multiple needn't be exact.** Features count as multiples if, scaled to a length of 1 and
  ignoring an overall sign, they're within 1e-15 of each other, and never if they're over 1e-12
  apart. Between those, they may or may not. So seeing `[0.1, 0.2, 0.3]` shuts out
  `[0.3, 0.6, 0.9]`, and seeing an embedding shuts out a scaled copy of it.
- **The last `recent` of those push away their look-alikes,** as required items do, but they aren't
  in the draw. It's 0 if you leave it out.
- **Pushing never costs a page.** If a fixed size can't be reached, the oldest stop pushing, one at
  a time, until it can. With a free size they all push.
- A position that isn't in the pool fails with `PoolError.no_such_item`, and a negative `recent`
  with `RecentError.negative_recent`.

**Choose a `recent` of one or two pages,** and keep it well below the number of features. Each item
that pushes uses up a direction, and when few are left, it's mostly noise that tells items apart.
These are for a page of 10 after 110 seen, from 10,000 items of 128 features in 50 clusters:

| `recent` | Items from the same cluster as one on the last page | Pages with three from one cluster |
|-:|-:|-:|
| 0 | 2.0 | 0.1% |
| 10 | 0.4 | 0.2% |
| 20 | 0.6 | 0.3% |
| 50 | 1.1 | 1% |
| 110 | 1.6 | 4% |

## Swapping one item
When a visitor taps "not this one", `visit.swap(edit rng, page, dismissed)` returns their page with
a new item in that place, and the rest where they were. It doesn't change the visit, so add the
dismissed item to the next visit's `seen` or `banned` items, and then it can't come back.

```stet
import local/variety { Item, Pool, Visit }
import random

fn main() {
  var rng = random.new(Random.bytes(8).load_le64(0))
  pool = Pool.new(List.filled_by(25, _ => Item {
    quality: F64(rng.between(1, 5)),
    features: List.filled_by(32, _ => rng.normal()),
  }))

  // Keep these two lists for each visitor.
  var page = pool.draw(edit rng, size: 5)
  var seen = List<Int>()
  Console.print("{page}")

  // This visitor taps the middle item, and then the one that took its place.
  for _ in 0..2 {
    dismissed = page[2]
    visit = Visit.new(pool, seen: seen, recent: 10)
    page = visit.swap(edit rng, page, dismissed)
    seen.push(dismissed)  // Without this, the second swap could bring the first item back.
    Console.print("{page}")
  }
}
```

The page is a list of the pool's positions in any order, and needn't have come from this visit.
`dismissed` is one of those positions, and not an index into the page.

- **The new item is drawn as for a page of that size,** with the items that stay taken as required.
  So it's fine if those are among the `seen` items.
- **The dismissed item counts as just seen,** so neither it nor a multiple can be the new item.
- **It pushes its look-alikes away,** along with the recent items, and even if `recent` is 0. If
  items have to stop pushing, it's the last to stop.
- **The visit's required and banned items still count,** with the pool's. If the page lacks a
  required item, that's the new one.

A swap that can't be made fails with a `SwapError`. Each case but the last names an item.

| Case | What's wrong |
|-|-|
| `not_in_pool(item)` | It's on the page or dismissed, but isn't a position in the pool. |
| `not_on_page(item)` | It's dismissed, but isn't on the page. |
| `repeated(item)` | It's on the page more than once. |
| `required_dismissed(item)` | It's dismissed, but it's required. |
| `required_missing(item)` | The page lacks it and another required item, and only one can be added. |
| `banned(item)` | It would stay, but it's banned. |
| `too_alike(item)` | It would stay or is required, but adds no direction to the other such items. |
| `no_replacement` | Nothing can take the place. |

## How items are weighed
Each item is a vector that points along its features and is as long as its quality. A subset's
chance is in proportion to the square of the volume that its vectors span. This is a determinantal
point process, or with a fixed size a k-DPP.

- **Only the direction of the features counts.** `[1, 2]`, `[2, 4]` and `[-1, -2]` are all alike,
  and such exact multiples are called *twins*. To tell opposites apart, give every item one more
  feature with the same value.
- **Twice the quality is four times the weight.** Any finite quality of 0 or more will do. An item
  whose quality is 0 is never drawn unless it's required.
- **With a free size, higher qualities give larger subsets,** and a subset may be empty. The sum of
  `chances()` is the average size. With a fixed size, only the qualities' ratios matter.
- **Required items push away the items that are like them.** They're refused if they span no volume
  together, as when two have identical features.
- **Beware of features that were once stored in 32 bits.** That rounds them by about 1e-7, and
  anything over a fixed tolerance of 1e-9 is a new direction. So multiples that were
  each rounded to 32 bits can count as separate directions: they can be drawn together, and seeing
  one doesn't shut out the other. `[0.1, 0.2, 0.3]` and `[0.3, 0.6, 0.9]` then support a size of 2.

### Scale a feature that dwarfs the rest
A raw timestamp, such as 1.7e9 beside features of about 1, leaves all the items pointing the same
way to within about the tolerance of 1e-9. At or below the tolerance:

- Chances can be far off, even with equal qualities and no lists.
- Seeing or banning items can raise the largest size, or get the pool's own required items refused.
- A swap can refuse a page that the pool drew.

So scale such a feature to about the size of the others, as by subtracting its mean and dividing by
its range.

## Speed
These are the best of a few runs of bench/main.stet, on one core, with items rated 1 to 5. Each
visit has 2 required items, 100 banned, 500 seen and a `recent` of 10. Making a pool takes time in
proportion to the items times the features squared.

| Items | Features | `Pool.new` | Its draw of 10 | `Visit.new` and a draw of 10 | A visit's `chances` |
|-:|-:|-:|-:|-:|-:|
| 1,000 | 64 | 14 ms | 0.05 ms | 3 ms | 1 ms |
| 10,000 | 128 | 0.3 s | 0.3 ms | 15 ms | 26 ms |
| 10,000 | 384 | 2.5 s | 0.4 ms | 0.2 s | 0.3 s |
| 100,000 | 128 | 7 s | 5 ms | 46 ms | 0.3 s |
| 100,000 | 384 | 55 s | 5 ms | 0.4 s | 3 s |
| 1,000,000 | 16 | 2.7 s | 130 ms | 130 ms | 70 ms |

Long lists cost more. With 100,000 items of 128 features, a visit and its draw take about 70 ms with
a `recent` of 500, 0.2 s with 50,000 seen, and as long as a new pool if nearly every item pushes.

A swap on a page of 10 takes no longer than such a visit and its draw, at each size in the table.
With 100,000 items of 128 features, it takes about half as long.

These are for paging, with a new visit for each page of 10, the earlier pages seen and a `recent` of
10. The first page's visit has no lists. Each article has about 1% of the words.

| Catalog | `Pool.new` | The first page | A later page | A swap |
|-|-:|-:|-:|-:|
| 100,000 items of 128 features, 100 of them 100 times as good | 8 s | 8 ms | 50 ms | 25 ms |
| The same size, with qualities of 1/rank | 8 s | 8 ms | 60 ms | 25 ms |
| The same size, with a year or a price as a feature | 8 s | 8 ms | 60 ms | 25 ms |
| 1,000 articles, with a feature for each of 20,000 words | 16 s | under 1 ms | 0.2 s | 0.2 s |
| 2,000 items of 1,536 features | 21 s | under 1 ms | 19 s | 19 s |

### When a visit is slow
Most visits and swaps take a small part of the time of a new pool, and a visit with no lists is
never slow. In the cases below they can take about as long as a new pool, which is seconds for a
large one. Their answers are just as exact.

**In these catalogs, every swap and every visit with a list is slow.** Unless it says otherwise,
each takes from half to about twice as long as a new pool.

- **There are about as many features as items,** as in the table's last row. A visit's time grows
  with the cube of the number of features, so use fewer of them, such as a shorter embedding.
- **The qualities or the features differ hugely in size.** A few items may be a million times better
  than the rest, or one feature may be 100,000 times the size of the others. Milder cases multiply,
  so a year as a feature together with qualities of 1/rank is enough. Scale each feature to about
  the size of the others, and keep the qualities closer together, as by taking their square roots.
- **Some features are mixes of others, but have been rounded,** as when they were stored in 32 bits.
  Leave out a feature that's worked out from the others, such as their total.

**With more features than items, it depends on the items.** If none is nearly a mix of the others
and their qualities are close, as with the articles above, a visit is quick. Its time grows with the
cube of the number of items, and each draw or call of `chances` does part of that work again.

A visit to the articles takes about 4 s instead, or a quarter of the pool's time, in these cases:

- Their qualities are far apart, as with 1/rank. Keep them closer together.
- One is a scaled copy of another, or the visit bans one and leaves a far worse twin. Drop the
  copies.
- One that's recent, or that the visit requires, has a quality of 0 or is banned by the pool. Ban
  withdrawn articles in the visit instead.
- The pool's required ones are nearly alike.

Those cases take about as long as a new pool if there are fewer than twice as many features as
items. So does any visit with a list if some items are very nearly mixes of others without being so.

**In any other catalog, only these visits are slow,** and take from half to about twice as long as a
new pool:

- **The visit takes away the last items of some kind.** It may ban, require or have seen the last
  item with some tag, or items that far outweigh the rest, or leave fewer items than the pool's
  largest size. If every visitor has the same bans, give them to `Pool.new` instead.
- **Its required or recent items are very nearly mixes of each other,** without being so. Near
  copies that differ by a millionth can do it, or by a thousandth if the qualities or the features
  differ a lot in size. Merge near copies before you make the pool.
- **It's refused as `required_too_alike`.** That refusal is slow in the articles too, but it's
  always quick if the features are identical.

If items have to stop pushing for a size, each call with that size weighs the items again. In the
slow cases, that can take as long as a new pool too, or a few times that. To avoid it, keep `recent`
plus the size of the page below `largest_size()`.

A swap is slow in the same cases, with the items on its page taken as required, even if its visit
has no lists. But having the last items of some kind on the page only makes it slow if the page is
of the largest size, or the dismissed item is a mix of those that stay.

## What's proved
Every call ends, and no index or integer in it is ever out of range. A pool's `chances` never
panics. Just two panics aren't ruled out, and both depend on floating-point arithmetic. `Pool.new`,
`Visit.new` and a visit's draws, swaps and chances panic if their eigenvalues don't converge, and a
draw or a swap panics if no item has any weight left before it's full.

The rules below hold for every call that doesn't panic, whatever the random numbers are. In them,
*identical* features are equal number for number. It's only tested that other twins, such as
`[1, 2]` and `[2, 4]`, are kept apart too, and that look-alikes seldom appear together.

**Making a pool**
- It's refused if a quality or a feature is invalid, the feature counts differ, a position isn't in
  the list, or an item is both required and banned. The item that's named really has that fault.
- Any other request is accepted, or else refused as `required_too_alike`, which names one of the
  required items. So a valid request with no required items is always accepted.
- `largest_size()` is never more than an item's number of features. It's only tested that it's the
  most that the features can support.

**Making a visit**
- Those three rules hold for a visit too, counting both its own required and banned items and its
  pool's.
- It's also refused if a seen position isn't in the pool or `recent` is negative. The number that's
  named really has that fault.

**Sizes, for pools and visits**
- `draw` and `chances` accept a free size, and every size from the number of required items up to
  `largest_size()`. So does `draw_with`, if its numbers are valid.
- All three refuse a larger size with `largest_size()`, and a smaller one with the number of
  required items.
- `draw_with` refuses too few numbers with how many it needs, and a bad one with its position.

**Draws and chances, for pools and visits**
- A draw of a fixed size has exactly that many items.
- Every draw is in rising order. It has all the required items, no banned one, no item twice, no
  other item of quality 0, and no two items with identical features. Each pick is checked against
  the earlier ones as it's made, so rounding can't let in a repeat or a twin.
- No reported chance is below 0 or above 1, because each is clamped to that range. A required item's
  is exactly 1, and a banned item's is exactly 0.
- A visit never draws an item that was seen, or one with identical features, unless it's required.
  Each pick is checked for that too. A seen item's chance is exactly 0, unless it's required.

**Swaps**
- A swap changes exactly one place, which is the dismissed item's, and every other item stays where
  it was. The page that comes back doesn't have the dismissed item.
- That page has all the required items, no banned one, no item twice, and no two items with
  identical features.
- Unless it's required, the new item has a quality above 0, wasn't seen, and doesn't have the same
  features as a seen item or the dismissed one. As in a draw, the pick is checked as it's made.
- A refusal names an item that really has that fault, except for `too_alike` and `no_replacement`.
  `too_alike` names an item that would stay or is required, but neither is proved to be deserved. So
  it's only tested that a swap succeeds when something can take the place.
- A swap that's refused uses no random numbers.

The compiler checks that a visit only reads its pool, and that a swap only reads its visit.

## What's only tested
The floating-point arithmetic isn't proved. So it's only tested that no chance is a NaN, and that
the two panics, which are checked for at run time, never happen.

The tests compare small pools with a model that works out every subset's volume exactly, with twins,
near twins and qualities from 1e-300 to 1e300. How closely they agree depends on a pool's *gap*,
which is the nearest that any item's features come to the span of some others without being in it,
when each is scaled to a length of 1. For two items, that's about the angle between them.

| Gap | The reported chances are right to within | `largest_size()` is |
|-|-|-|
| 1e-4 or more | 1e-10 | exact |
| From 1e-4 down to 1.01e-9 | 1e-14 divided by the gap, so 1e-6 at a gap of 1e-8 | exact |
| Less | no limit, but at the largest size they add up to it | right for some tolerance from 1e-10 to 1e-8 |

Below that last gap, chances can be far off even with equal qualities and no lists, and wholly wrong
if near twins are required, pushing or far better than the rest. A subset with no volume can be
drawn too. Here are two examples:

- With `[1, 0]` and `[1, 1e-13]` at a quality of 1e20, and `[0, 1]` at 1, a draw of 2 should be the
  first two, but they're treated as identical.
- Require `[8e8, -8e8, -4e8, 7e8]` and that plus `[-6, 8, -4, -3]`. Offer that difference, and a
  million times it plus `[4, -3, 2, 3]`. A draw of 3 takes the first offer, which adds no volume.

These are tested against that model too:
- Subsets come up in proportion to their squared volumes, for gaps down to 1.01e-9.
- Down to that gap, no random numbers give a subset with no volume, counting any items that push. A
  draw in which rounding could have passed for weight is checked against the features, and an item
  that adds no volume is replaced. The limit that rounding leaves is about 1e-14 times the number of
  items drawn, and a subset with a smaller gap can't be told from one with no volume.
- An item that's refused as `required_too_alike` is within 1e-8 of the other required items' span,
  and none that's accepted is within 1e-10 of it.
- With two near twins required and equal qualities, a draw of free size has some volume, whatever
  mixes of them are on offer.

Visits are tested against the same model, to the same limits. It's only tested that multiples of a
seen item are shut out, that its twins' chances are 0, that the right items push and leave the
largest size alone, and that with nothing seen a visit answers and refuses as a new pool does.

Swaps are tested against it too. It's only tested that a swap is refused as `too_alike` or
`no_replacement` just when it has to be, that the dismissed item's multiples are shut out, and that
each new item has the right chance.

Those limits are for small pools. Larger ones are tested against the textbook formula, by counting
draws, by drawing their largest size with random numbers at the ends of the range, and by checking
that twins share one chance. Generated catalogs are paged through, and compared with new pools.
Multiples are tested on both sides of their limits. Scripts check that:
- No long list of items or positions makes a call slow.
- A visit takes at most a twentieth of the time of a pool of 100,000, and so do the first 20 pages
  and their swaps in each such catalog above.
- In the two catalogs with many features, so does the first page, and the articles' second page and
  swaps take at most half. That script is slow/many_features.stet, which you build and run by hand.
- With 250 articles, a page and a swap take at most half too, even with twins, blanks or mixes.
- A swap takes at most twice as long as a visit with lists and its draw.

## Where things are
| Path | What's there |
|-|-|
| variety.stet, visit.stet, swap.stet | The public calls, and the claims that are proved of them. |
| checks.stet | The checks on a request, and most of the refusals. |
| prepare.stet | Making a pool from items that have been checked. |
| offer.stet | What a visit has left to offer, and which recent items push. |
| ways.stet, kernel.stet | The ways for a visit to weigh its items, and when each is taken. |
| draw.stet | Draws and chances. |
| numerics/ | The arithmetic, with each threshold beside the code that uses it. |
| X.tests, beside X.stet | Tests that look at that file's private parts. |
| tests/ | Tests of the public calls. Their helpers are model.tests, generators.tests, samples.tests and expectations.tests. |
| test/ | Scripts that time large pools, and one that imports the package. |
| slow/ | A script that takes minutes, which you build and run by hand. |

`stet prove --thorough` checks the proofs, and `stet test --thorough --scripts` runs the tests.
