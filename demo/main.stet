// Suggests four dishes on each of five visits. The best-rated dishes are nearly all pizzas, but a
// page seldom has two of them. To get the same pages again, pass a whole number as the seed.

import random
import variety { Item, Pool }

// The features say how cheesy, spicy, soupy, fresh and sweet a dish is.
table Dish         | rating: F64 | features: [F64; 5] {
  margherita       | 4.9         | [9.0, 0.0, 0.0, 2.0, 0.0]
  quattro_formaggi | 4.8         | [9.0, 0.0, 0.0, 0.0, 0.0]
  funghi           | 4.8         | [9.0, 0.0, 0.0, 1.0, 0.0]
  diavola          | 4.7         | [9.0, 2.0, 0.0, 0.0, 0.0]
  vindaloo         | 4.4         | [0.0, 9.0, 2.0, 0.0, 0.0]
  mapo_tofu        | 4.2         | [0.0, 8.0, 3.0, 0.0, 0.0]
  ramen            | 4.5         | [0.0, 2.0, 9.0, 1.0, 0.0]
  pho              | 4.1         | [0.0, 1.0, 9.0, 3.0, 0.0]
  tabbouleh        | 3.9         | [0.0, 0.0, 0.0, 9.0, 1.0]
  poke             | 4.0         | [0.0, 1.0, 0.0, 9.0, 2.0]
  baklava          | 4.3         | [0.0, 0.0, 0.0, 0.0, 9.0]
  sorbet           | 3.6         | [0.0, 0.0, 1.0, 3.0, 8.0]
}

fn main() -> u8 {
  seed: Int? = match Env.args() {
    [] => Random.below(Int.max_value())
    [word] => word.to_int()
    else => none
  }

  var rng = random.new(seed else {
    Log.line("usage: demo [SEED]")
    return 2
  })

  // Ramen is today's special, and the baklava has sold out.
  items = Dish.all.map(dish => Item { quality: dish.rating, features: dish.features.list() })
  pool = Pool.new(items, required: [Int(Dish.ramen)], banned: [Int(Dish.baklava)])
  for visit in 1..=5 {
    page = pool.draw(edit rng, size: 4)
    Console.print("Visit {visit}: {page.map(at => Dish.all[at].name).join(", ")}")
  }

  Console.print("\nChance of being on a page:")
  for at, chance in pool.chances(size: 4) {
    Console.print("{(100.0 * chance).to_fixed(0).pad_start(5)}%  {Dish.all[at].name}")
  }

  _ = pool.draw(edit rng, size: 8) catch e { Console.print("\nA page of 8 is refused: {e}") }
  0
}
