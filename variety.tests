// The arithmetic gives a twin no weight, so this swaps in items that it never saw.
test "identical items stay apart even if the arithmetic gives both some weight" {
  honest =
    Pool.new([[1.0, 0.0], [0.0, 1.0], [1.0, 1.0]].map(row => Item { quality: 1.0, features: row }))
  var items = copy honest.items
  items[1] = items[0]
  pool = Pool { ..honest, items }
  var rng = random.new(each(0..50))
  expect pool.draw(edit rng, size: 2) is [0 | 1, 2]
}

test "a refusal says what to change" {
  expect "{PoolError.bad_quality(3)}" == "item 3 needs a finite quality of 0 or more"
  expect "{PoolError.bad_feature(3)}" == "item 3 has a feature that isn't finite"
  expect "{PoolError.wrong_feature_count(3)}".ends_with("same number of features as item 0")
  expect "{PoolError.no_such_item(3)}" == "there's no item 3"
  expect "{PoolError.required_and_banned(3)}" == "item 3 is both required and banned"
  expect "{PoolError.required_too_alike(3)}".starts_with("item 3's features add no direction")
  expect "{SizeError.too_small(2)}" == "the size has to be at least 2"
  expect "{NumbersError.too_few_numbers(8)}" == "a draw needs 8 random numbers"
  expect "{NumbersError.bad_number(1)}" == "random number 1 has to be at least 0 and less than 1"
}

fn Visit.is_quick(self) -> Bool { @all_pushing.way is not :items(_) }

// Returns 300 items of 12 features, rated 1 to 5, which span `rank` directions.
fn rated_items(rank: Size) -> List<Item> {
  var rng = random.new(1)
  List.filled_by(300, _ => {
    parts = List.filled_by(rank, _ => rng.normal())
    Item {
      quality: F64(rng.between(1, 5)),
      features: List.filled_by(12, at => F64(at + 1) * parts[at % rank]),
    }
  })
}

test "an ordinary visit works from its pool's summary" {
  pool = Pool.new(rated_items(each(12, 7)), required: [0])
  seen = List.filled_by(100, at => 100 + at)
  expect Visit.new(pool, [1, 2], [3, 4], seen, recent: each(0, 3, 100)).is_quick()
}

test "a visit doesn't trust the summary once an item that outweighed the rest is gone" {
  var items = rated_items(12)
  items[0].quality = 2e5
  pool = Pool.new(items)
  expect Visit.new(pool, banned: [1]).is_quick()
  expect not Visit.new(pool, banned: [0]).is_quick()
}

// As above, this swaps in an item that the arithmetic never saw.
test "an item that's identical to a seen one stays out even if the arithmetic gives it some weight" {
  honest = Pool.new(rated_items(12)[..20].list())
  var items = copy honest.items
  items[1] = items[0]
  pool = Pool { ..honest, items }
  var rng = random.new(each(0..50))
  expect not Visit.new(pool, seen: [0]).draw(edit rng, size: 10).has(1)
}

test "more entries stop pushing if the likely room was too hopeful" {
  // The pool's last item adds a direction, but it isn't on offer.
  rows = [
    [1.0, 0.0, 0.0, 0.0],
    [0.0, 1.0, 0.0, 0.0],
    [0.0, 0.0, 1.0, 0.0],
    [1.0, 1.0, 1.0, 0.0],
    [1.0, 2.0, 4.0, 0.0],
    [0.0, 0.0, 0.0, 1.0],
  ]
  pool = Pool.new(rows.map(row => Item { quality: 1.0, features: row }), banned: [5])
  honest = Visit.new(pool, seen: [3, 4], recent: 2)
  misled = Visit { ..honest, offer: Offer { ..honest.offer, spanning: [0, 1, 2, 5] } }
  chances = misled.chances(size: 2)

  // Only [1, 2, 4, 0] pushes.
  for at, weight in [20.0, 17.0, 5.0] { expect chances[at].is_near(weight / 21.0, 1e-12) }
}
