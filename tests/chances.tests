import random
import variety { Pool }
import ./expectations { expect_near }
import ./generators { awkward_pool }
import ./model
import ./samples { item }

test "an item that's unlike the rest has odds of its quality squared" {
  pool = Pool.new([item([5.0, 0.0], 1.0), item([0.0, 0.1], 3.0), item([0.0, 0.0], 9.0)])
  expect_near(pool.chances(), [0.5, 0.9, 0.0])
}

test "twins share one chance" {
  pool = Pool.new([item([1.0, 2.0], 1.0), item([1.0, 2.0], 2.0)])
  expect_near(pool.chances(), [1.0 / 6.0, 4.0 / 6.0])
}

test "rounding error in very good twins doesn't crowd out an ordinary item" {
  twin = item([0.1, 0.7, 0.3], each(1e20, F64.max_value()))
  pool = Pool.new([twin, twin, item([0.7, -0.1, 0.0])])
  expect_near(pool.chances(), [0.5, 0.5, 0.5])
}

// In these two, item 2 is the difference of items 0 and 1, so those three span no volume.
test "required near twins rule out an item that's a mix of them" {
  rows = [[3e7, 7e7, 1e7], [3e7 + 1.0, 7e7, 1e7], [1.0, 0.0, 0.0], [3e7, 7e7, 1e7 + 1.0]]
  var items = rows.map(row => item(row))
  items[2].quality = each(1.0, F64.max_value())
  items[3].quality = each(1.0, 5e-324)
  pool = Pool.new(items, required: [0, 1])
  expect_near(pool.chances(size: 3), [1.0, 1.0, 0.0, 1.0])
}

test "rounding error in a mix of very good near twins doesn't crowd out an ordinary item" {
  pool = Pool.new([
    item([3e5, 7e5, 1e5], 1e30),
    item([3e5 + 1.0, 7e5, 1e5], 1e30),
    item([1.0, 0.0, 0.0], 1e15),
    item([0.0, 0.0, 1.0]),
  ])
  expect_near(pool.chances(size: 3), [1.0, 1.0, 0.0, 1.0])
}

test "an item that's all but a mix of near twins is drawn if the size needs it" {
  pool = Pool.new([
    item([1.0, 0.0, 0.0], 1e30),
    item([1.0, 1e-8, 0.0], 1e30),
    item([0.0, 1.0, 0.0]),
    item([0.0, 1.0, 1e-8]),
  ])
  expect pool.largest_size() == 3
  expect_near(pool.chances(size: 3), [1.0, 1.0, 0.0, 1.0])

  // Two such items share that place by their volumes.
  wider = Pool.new(pool.items + [item([0.0, 1.0, 2e-8])])
  expect_near(wider.chances(size: 3), [1.0, 1.0, 0.0, 0.2, 0.8])
}

test "chances match a sum over every subset" (seed: Int) {
  var rng = random.new(seed)
  for _ in 0..20 {
    (pool, subsets) = awkward_pool(edit rng)
    expect_near(pool.chances(), model.item_chances(subsets, pool.items.size))
    for size in pool.required.size..=pool.largest_size() {
      expect_near(
        pool.chances(size),
        model.item_chances(model.of_size(subsets, size), pool.items.size),
      )
    }
  }
}

test "look-alikes lose chance to an item that's different" {
  pool = Pool.new([item([1.0, 0.0]), item([1.0, 0.0]), item([1.0, 0.0]), item([0.0, 1.0])])
  expect_near(pool.chances(size: 1), [0.25, 0.25, 0.25, 0.25])
  expect_near(pool.chances(size: 2), [1.0 / 3.0, 1.0 / 3.0, 1.0 / 3.0, 1.0])
}

test "a required item is certain, and pushes away the items that are like it" {
  items = [
    item([1.0, 0.0], 0.0),
    item([1.0, 0.0]),
    item([1.0, 1.0]),
    item([0.0, 1.0]),
    item([0.0, 1.0]),
  ]
  pool = Pool.new(items, required: [0], banned: [4])
  expect_near(pool.chances(size: 2), [1.0, 0.0, 1.0 / 3.0, 2.0 / 3.0, 0.0])
}

test "twins' qualities can add up to more than a float can hold" {
  (a, b) = (item([1.0, 0.0], F64.max_value()), item([0.0, 1.0], F64.max_value()))
  expect_near(Pool.new([a, a, b, a]).chances(size: 1), [0.25; 4])
}
