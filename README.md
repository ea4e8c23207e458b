# variety
Draws random subsets in which similar items seldom appear together, such as a page of suggestions
that changes on each visit without showing five nearly identical things.

Add this folder to your program with `stet add DIR local/variety`, and then:

```stet
import local/variety { Item, Pool }
import random

fn main() {
  names = ["margherita", "funghi", "ramen", "pho", "sorbet"]
  items = [
    Item { quality: 4.9, features: [9.0, 0.0, 1.0] },
    Item { quality: 4.8, features: [9.0, 1.0, 0.0] },
    Item { quality: 4.5, features: [0.0, 9.0, 1.0] },
    Item { quality: 4.1, features: [0.0, 9.0, 2.0] },
    Item { quality: 3.6, features: [0.0, 1.0, 9.0] },
  ]

  // Items are named by their positions. Make the pool once, and draw from it on each visit.
  pool = Pool.new(items, required: [4], banned: [3])
  var rng = random.new(Random.bytes(8).load_le64(0))
  page = pool.draw(edit rng, size: 3)
  Console.print(page.map(at => names[at]).join(", "))  // Nearly always one pizza, ramen and sorbet.
  Console.print("{pool.chances(size: 3).map(chance => chance.round_to(2))}")
}
```

demo/main.stet is a longer example. Build it with `stet build demo/main.stet -o tmp/demo`.

| Call | What it does |
|-|-|
| `Pool.new(items, required, banned)` | Checks and prepares the items. The last two are optional. It fails with a `PoolError` that names the item at fault. |
| `pool.draw(edit rng, size)` | Returns a subset's positions, in rising order. The size counts the required items. Leave it out for a free size. |
| `pool.draw_with(numbers, size)` | The same, from `pool.numbers_needed()` random numbers of your own, each at least 0 and less than 1. |
| `pool.chances(size)` | Returns each item's chance of being in such a draw. It's calculated, not sampled. |
| `pool.largest_size()` | The most items that a draw can have. It's never more than the number of features. |

A size that's too large fails with `SizeError.too_large(largest)`, and one below the number of
required items with `SizeError.too_small(smallest)`.

## How items are weighed
Each item is a vector that points along its features and is as long as its quality. A subset's
chance is in proportion to the square of the volume that its vectors span. This is a determinantal
point process, or with a fixed size a k-DPP.

- **Only the direction of the features counts.** `[1, 2]`, `[2, 4]` and `[-1, -2]` are all alike. To
  tell opposites apart, give every item one more feature with the same value.
- **Twice the quality is four times the weight.** Any finite quality of 0 or more will do. An item
  whose quality is 0 is never drawn unless it's required.
- **With a free size, higher qualities give larger subsets,** and a subset may be empty. The sum of
  `chances()` is the average size. With a fixed size, only the qualities' ratios matter.
- **Required items push away the items that are like them.** They're refused if they span no volume
  together, as when two have identical features.

## Speed
These are from bench/main.stet, on one core. Making a pool takes time in proportion to the items
times the features squared. To change what's required or banned, make a new pool.

| Items | Features | `Pool.new` | A draw of 10 |
|-:|-:|-:|-:|
| 1,000 | 64 | 10 ms | 0.05 ms |
| 10,000 | 128 | 0.4 s | 0.4 ms |
| 10,000 | 384 | 3.3 s | 0.5 ms |
| 100,000 | 128 | 7 s | 5 ms |
| 100,000 | 384 | 51 s | 5 ms |
| 1,000,000 | 16 | 2.4 s | 120 ms |

## What's proved
Every call ends, and no index or integer in it is ever out of range. `chances` never panics. Just
two panics aren't ruled out, and both depend on floating-point arithmetic: `Pool.new` panics if its
eigenvalues don't converge, and a draw panics if no item has any weight left before it's full.

The rest holds for every other call, whatever the random numbers are.

**Making a pool**
- It's refused if a quality or a feature is invalid, the feature counts differ, a position isn't in
  the list, or an item is both required and banned. The item that's named really has that fault.
- Any other request is accepted, or else refused as `required_too_alike`, which names one of the
  required items. So a valid request with no required items is always accepted.
- `largest_size()` is never more than an item's number of features.

**Sizes**
- `draw` and `chances` accept a free size, and every size from the number of required items up to
  `largest_size()`. So does `draw_with`, if its numbers are valid.
- All three refuse a larger size with `largest_size()`, and a smaller one with the number of
  required items.
- `draw_with` refuses too few numbers with how many it needs, and a bad one with its position.

**Draws and chances**
- A draw of a fixed size has exactly that many items.
- Every draw is in rising order. It has all the required items, no banned one, no item twice, no
  other item of quality 0, and no two items with identical features. Each pick is checked against
  the earlier ones as it's made, so rounding can't let in a repeat or a twin.
- No reported chance is below 0 or above 1, because each is clamped to that range. A required item's
  is exactly 1, and a banned item's is exactly 0.

## What's only tested
The floating-point arithmetic isn't proved. So it's only tested that no chance is a NaN, and that
the two panics, which are checked for at run time, never happen.

The tests compare small pools with a model that works out every subset's volume exactly, with twins,
near twins and qualities from 1e-300 to 1e300. How closely they agree depends on a pool's *gap*,
which is the nearest that any item's features come to the span of some others without being in it,
when each is scaled to a length of 1. For two items, that's about the angle between them.

| Gap | The reported chances are right to within | `largest_size()` is |
|-|-|-|
| 1e-4 or more | 1e-10 | exact |
| From 1e-4 down to 1.01e-9 | 1e-14 divided by the gap, so 1e-6 at a gap of 1e-8 | exact |
| Less | no limit, but at the largest size they add up to it | right for some tolerance from 1e-10 to 1e-8 |

Below that last gap, chances can be wholly wrong if near twins are required or far better than the
rest, and a subset with no volume can be drawn. NOTES.md has examples.

These are tested against that model too:
- Subsets come up in proportion to their squared volumes, for gaps down to 1.01e-9.
- An item that's refused as `required_too_alike` is within 1e-8 of the other required items' span,
  and none that's accepted is within 1e-10 of it.
- With two near twins required and equal qualities, a draw of free size has some volume, whatever
  mixes of them are on offer.

Those limits are for small pools. Larger ones are tested against the textbook formula, by counting
draws, by drawing their largest size with random numbers at the ends of the range, and by checking
that twins share one chance. A script checks that no long list of items or positions makes a call
slow.
