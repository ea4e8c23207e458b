# variety
Draws random subsets in which similar items seldom appear together, such as a page of suggestions
that changes on each visit without showing five nearly identical things.

Add this folder to your program with `stet add DIR local/variety`, and then:

```stet
import local/variety { Item, Pool }
import random

fn main() {
  names = ["margherita", "funghi", "ramen", "pho", "sorbet"]
  items = [
    Item { quality: 4.9, features: [9.0, 0.0, 1.0] },
    Item { quality: 4.8, features: [9.0, 1.0, 0.0] },
    Item { quality: 4.5, features: [0.0, 9.0, 1.0] },
    Item { quality: 4.1, features: [0.0, 9.0, 2.0] },
    Item { quality: 3.6, features: [0.0, 1.0, 9.0] },
  ]

  // Items are named by their positions. Make the pool once, and draw from it on each visit.
  pool = Pool.new(items, required: [4], banned: [3])
  var rng = random.new(Random.bytes(8).load_le64(0))
  page = pool.draw(edit rng, size: 3)
  Console.print(page.map(at => names[at]).join(", "))  // Nearly always one pizza, ramen and sorbet.
  Console.print("{pool.chances(size: 3).map(chance => chance.round_to(2))}")
}
```

demo/main.stet is a longer example. Build it with `stet build demo/main.stet -o tmp/demo`.

| Call | What it does |
|-|-|
| `Pool.new(items, required, banned)` | Checks and prepares the items. The last two are optional. It fails with a `PoolError` that names the item at fault. |
| `pool.draw(edit rng, size)` | Returns a subset's positions, in rising order. The size counts the required items. Leave it out for a free size. |
| `pool.draw_with(numbers, size)` | The same, from `pool.numbers_needed()` random numbers of your own, each at least 0 and less than 1. |
| `pool.chances(size)` | Returns each item's chance of being in such a draw. It's calculated, not sampled. |
| `pool.largest_size()` | The most items that a draw can have. It's never more than the number of features. |

A size that's too large fails with `SizeError.too_large(largest)`, and one below the number of
required items with `SizeError.too_small(smallest)`.

## How items are weighed
Each item is a vector that points along its features and is as long as its quality. A subset's
chance is in proportion to the square of the volume that its vectors span. This is a determinantal
point process, or with a fixed size a k-DPP.

- **Only the direction of the features counts.** `[1, 2]`, `[2, 4]` and `[-1, -2]` are all alike. To
  tell opposites apart, give every item one more feature with the same value.
- **Twice the quality is four times the weight.** Any finite quality of 0 or more will do. An item
  whose quality is 0 is never drawn unless it's required.
- **With a free size, higher qualities give larger subsets,** and a subset may be empty. The sum of
  `chances()` is the average size. With a fixed size, only the qualities' ratios matter.
- **Required items push away the items that are like them.** They're refused if they span no volume
  together, as when two have identical features.

## Speed
These are from bench/main.stet, on one core. Making a pool takes time in proportion to the items
times the features squared. To change what's required or banned, make a new pool.

| Items | Features | `Pool.new` | A draw of 10 |
|-:|-:|-:|-:|
| 1,000 | 64 | 10 ms | 0.05 ms |
| 10,000 | 128 | 0.4 s | 0.4 ms |
| 10,000 | 384 | 3.3 s | 0.5 ms |
| 100,000 | 128 | 7 s | 5 ms |
| 100,000 | 384 | 51 s | 5 ms |
| 1,000,000 | 16 | 2.4 s | 120 ms |

## What's proved
These hold for every call that returns, whatever the random numbers are:
- A draw of a fixed size has exactly that many items.
- Every draw has all the required items, no banned one, no item twice, and no two items with
  identical features. Each pick is checked against the earlier ones, so rounding can't break that.
- A size above `largest_size()` is refused with that number. `draw` and `chances` accept every size
  from the number of required items up to it, and so does `draw_with` if its numbers are valid.
- A required item's reported chance is exactly 1, and a banned item's is exactly 0.

## What's only tested
The floating-point arithmetic isn't proved. These are tested against a model that works out every
subset's volume exactly, on small pools with twins, near twins and qualities from 1e-300 to 1e300:
- `largest_size()` is the most that the features can support.
- Subsets come up in proportion to their squared volumes, and the reported chances are right to
  within 1e-10.
- `Pool.new` accepts the required items if they span any volume, and refuses them if not.

Larger pools are tested against the textbook formula and by counting draws, and the refusal of bad
numbers by examples. It's also only tested that every call ends without a panic. Indexes are checked
at run time, and a call panics if the eigenvalues don't converge or a draw runs out of items, which
no test has seen.
