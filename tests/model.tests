// A slow model of the process, written from its definition. It looks at every subset, works out
// volumes exactly in big integers, and calls none of the package's code.

import big { Integer }
import variety { Item }

// An item whose features are whole numbers.
pub data Whole { quality: F64, features: List<Int> }

pub fn as_items(wholes: [Whole]) -> List<Item> {
  wholes.map(whole => Item { quality: whole.quality, features: whole.features.map(n => F64(n)) })
}

fn dot(a: [Int], b: [Int]) -> Integer {
  var total = Integer.from_int(0)
  for at, n in a { total = total.add(Integer.from_int(n).mul_int(b[at])) }
  total
}

// Expands along the first row.
fn determinant(matrix: [List<Integer>]) -> Integer {
  top = matrix.first() else return Integer.from_int(1)
  var total = Integer.from_int(0)
  for column, entry in top {
    minor = matrix[1..].map(row => row[..column].list() + row[column + 1..].list())
    term = entry.mul(determinant(minor))
    total = if column % 2 == 0 { total.add(term) } else { total.sub(term) }
  }

  total
}

// Returns the squared volume of the vectors, once each is scaled to a length of 1.
fn squared_volume(vectors: [List<Int>]) -> F64 {
  if vectors.any(vector => vector.size < vectors.size) { return 0.0 }
  volume = determinant(vectors.map(a => vectors.map(b => dot(a, b))))
  if volume.is_zero() { return 0.0 }
  var lengths = Integer.from_int(1)
  for vector in vectors { lengths = lengths.mul(dot(vector, vector)) }
  volume.divide_to_float(lengths) else panic("it's at most 1")
}

pub data Subset { members: List<Int>, log_weight: F64 }

// Returns each subset that has a chance of being drawn.
pub fn possible_subsets(wholes: [Whole], required: [Int], banned: [Int]) -> List<Subset> {
  var subsets = List<Subset>()
  for mask in 0..(1 << wholes.size) {
    members = List.filled_by(wholes.size, at => at).filter(at => ((mask >> at) & 1) == 1)
    if required.any(at => not members.has(at)) or banned.any(at => members.has(at)) { continue }

    // The required items' qualities are a factor of every weight, so they cancel.
    qualities = members.filter(at => not required.has(at)).map(at => wholes[at].quality)
    if qualities.has(0.0) { continue }
    volume = squared_volume(members.map(at => wholes[at].features))
    if volume == 0.0 { continue }
    log_weight = volume.ln() + qualities.sum(quality => 2.0 * quality.ln())
    subsets.push(Subset { members, log_weight })
  }

  subsets
}

pub fn of_size(subsets: [Subset], size: Int) -> List<Subset> {
  subsets.filter(subset => subset.members.size == size)
}

pub fn largest_size(subsets: [Subset]) -> Int? { subsets.map(subset => subset.members.size).max() }

// Returns each subset's chance of being drawn, if the draw is one of these.
pub fn subset_chances(subsets: [Subset]) -> List<F64> {
  top = subsets.map(subset => subset.log_weight).max() else return []
  weights = subsets.map(subset => (subset.log_weight - top).exp())
  weights.map(weight => weight / weights.sum())
}

pub fn item_chances(subsets: [Subset], item_count: Size) -> List<F64> {
  var chances = List.filled(item_count, 0.0)
  for index, chance in subset_chances(subsets) {
    for at in subsets[index].members { chances[at] += chance }
  }

  chances
}
