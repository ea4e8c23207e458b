import ./tests/samples { rated_items }

// The arithmetic gives an identical item no weight, so this swaps in items that it never saw.
test "identical items stay apart even if the arithmetic gives both some weight" {
  honest =
    Pool.new([[1.0, 0.0], [0.0, 1.0], [1.0, 1.0]].map(row => Item { quality: 1.0, features: row }))
  var items = copy honest.items
  items[1] = items[0]
  pool = Pool { ..honest, items }
  var rng = random.new(each(0..50))
  expect pool.draw(edit rng, size: 2) is [0 | 1, 2]
}

// As above, this swaps in an item that the arithmetic never saw.
test "an item that's identical to a seen one stays out even if the arithmetic gives it some weight" {
  honest = Pool.new(rated_items(12)[..20].list())
  var items = copy honest.items
  items[1] = items[0]
  pool = Pool { ..honest, items }
  var rng = random.new(each(0..50))
  expect not Visit.new(pool, seen: [0]).draw(edit rng, size: 10).has(1)
}
