// Pools that are too large for the model to list their subsets.

import random
import variety { Item, Pool }
import ./expectations { expect_count, expect_near }
import ./generators { edgy_numbers }
import ./samples { Kind, item, items_of }

// The textbook formula for a free size: the chances are 1 less the diagonal of the inverse of L +
// I.
fn textbook_chances(items: [Item]) -> List<F64> {
  vectors = items.map(item => {
    length = item.features.sum(x => x * x).sqrt()
    item.features.map(x => item.quality * x / length)
  })

  var matrix = vectors.map(a => vectors.map(b => List.filled_by(a.size, at => a[at] * b[at]).sum()))
  for at in 0..items.size { matrix[at][at] += 1.0 }

  // This is Gauss-Jordan inversion, in place.
  for step in 0..items.size {
    pivot = replace(edit matrix[step][step], 1.0)
    top = matrix[step].map(entry => entry / pivot)
    for edit row in matrix {
      factor = replace(edit row[step], 0.0)
      for at, entry in top { row[at] -= factor * entry }
    }

    matrix[step] = top
  }

  List.filled_by(items.size, at => 1.0 - matrix[at][at])
}

test "chances for a free size match the textbook formula" {
  var rng = random.new(1)
  items = items_of(each(Kind.all), each(0.0, 1.0), edit rng)
  expect_near(Pool.new(items).chances(), textbook_chances(items))
}

test "qualities never change the largest size, and it can always be drawn" {
  kind = each(Kind.all)
  var rng = random.new(1), twin_rng = random.new(1)
  pool = Pool.new(items_of(kind, each(3.0, 30.0, 300.0), edit rng))
  largest = Pool.new(items_of(kind, 0.0, edit twin_rng)).largest_size()
  expect pool.largest_size() == largest
  expect kind != :flat or largest == 2
  expect kind is :flat | :smooth | :staircase or largest == 40
  expect pool.draw(edit rng, largest).size == largest
  expect pool.chances().all(chance => 0.0 <= chance <= 1.0)
  for size in 0..=largest {
    expect pool.chances(size).all(chance => 0.0 <= chance <= 1.0)
  }

  expect pool.chances(largest).sum().is_near(F64(largest), 1e-10)
}

// Numbers at the ends of the range pick the least likely rows, which leave the most rounding error.
test "a draw of the largest size doesn't run out of items, whatever its numbers" {
  var rng = random.new(4)
  items = items_of(each(Kind.all), each(0.0, 5.0, 300.0), edit rng)
  pool = Pool.new(items + items, required: [7])
  (size, count) = (pool.largest_size(), pool.numbers_needed())
  for numbers in [
    List.filled(count, 0.0),
    List.filled(count, 1.0.nextafter(0.0)),
    edgy_numbers(edit rng, count),
  ] {
    expect pool.draw_with(numbers, size).size == size
  }
}

test "a mix of many required near twins is ruled out, and an item just outside their span isn't" {
  var rng = random.new(each(0..5))
  scale = each(1e4, 1e8)
  var items = List<Item>(), mix = List.filled(100, 0.0)
  for _ in 0..20 {
    base = List.filled_by(100, _ => scale * F64(rng.between(-9, 9)))
    difference = List.filled_by(100, _ => F64(rng.between(-9, 9)))
    items.push(item(base))
    items.push(item(List.filled_by(100, at => base[at] + difference[at])))
    for at, entry in difference { mix[at] += entry }
  }

  items.push(item(mix, 1e100))
  items.push(item(mix.map(entry => entry + 1e-7 * scale * rng.normal())))
  items.push(item(List.filled_by(100, _ => rng.normal()), 1e-100))
  pool = Pool.new(items, required: List.filled_by(40, at => at))
  expect_near(pool.chances(size: 41)[40..], [0.0, 1.0, 0.0])
}

test "items appear as often as their reported chances" {
  var rng = random.new(2)
  pool = Pool.new(items_of(each(Kind.all), 1.0, edit rng), required: [7], banned: [8, 9])
  size = each(none, some(min(6, pool.largest_size())))
  draw_count = if size is none { 100 } else { 2_000 }
  var counts = List.filled(pool.items.size, 0)
  for _ in 0..draw_count {
    for at in pool.draw(edit rng, size) { counts[at] += 1 }
  }

  for at, chance in pool.chances(size) { expect_count(counts[at], draw_count, chance) }
}

test "scaling every quality leaves a fixed size's chances as they were" {
  var rng = random.new(3)
  items = items_of(:scattered, 1.0, edit rng)
  scale = each(1e-300, 1e300)
  scaled = items.map(item => Item { ..item, quality: item.quality * scale })
  expect_near(Pool.new(scaled).chances(size: 20), Pool.new(items).chances(size: 20))
}
