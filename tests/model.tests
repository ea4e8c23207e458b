// A slow model of the process, written from its definition. It looks at every subset, works out
// volumes exactly in big integers, and calls none of the package's code.

import big { Integer }
import variety { Item }

// An item whose features are whole numbers.
pub data Whole { quality: F64, features: List<Int> }

pub fn as_items(wholes: [Whole]) -> List<Item> {
  wholes.map(whole => Item { quality: whole.quality, features: whole.features.map(n => F64(n)) })
}

fn dot(a: [Int], b: [Int]) -> Integer {
  var total = Integer.from_int(0)
  for at, n in a { total = total.add(Integer.from_int(n).mul_int(b[at])) }
  total
}

// Expands along the first row.
fn determinant(matrix: [List<Integer>]) -> Integer {
  top = matrix.first() else return Integer.from_int(1)
  var total = Integer.from_int(0)
  for column, entry in top {
    minor = matrix[1..].map(row => row[..column].list() + row[column + 1..].list())
    term = entry.mul(determinant(minor))
    total = if column % 2 == 0 { total.add(term) } else { total.sub(term) }
  }

  total
}

// Returns the squared volume of the vectors, once each is scaled to a length of 1.
pub fn squared_volume(vectors: [List<Int>]) -> F64 {
  if vectors.any(vector => vector.size < vectors.size) { return 0.0 }
  volume = determinant(vectors.map(a => vectors.map(b => dot(a, b))))
  if volume.is_zero() { return 0.0 }
  var lengths = Integer.from_int(1)
  for vector in vectors { lengths = lengths.mul(dot(vector, vector)) }
  volume.divide_to_float(lengths) else panic("it's at most 1")
}

// Returns how near one of the vectors is to the span of the others, once each is scaled to a length
// of 1.
fn thickness(vectors: [List<Int>]) -> F64 {
  volume = squared_volume(vectors)
  if volume == 0.0 { return 0.0 }
  sides = List.filled_by(
    vectors.size,
    at => squared_volume(vectors[..at].list() + vectors[at + 1..].list()),
  )
  (volume / (sides.max() else 1.0)).sqrt()
}

fn every_subset(item_count: Size) -> List<List<Int>> {
  positions = List.filled_by(item_count, at => at)
  List.filled_by(1 << item_count, mask => positions.filter(at => ((mask >> at) & 1) == 1))
}

// Returns the nearest that any item comes to the span of some others, without being in it.
pub fn narrowest_gap(wholes: [Whole]) -> F64 {
  gaps = every_subset(wholes.size).map(members => thickness(members.map(at => wholes[at].features)))
  gaps.filter(gap => gap > 0.0).min() else panic("the empty subset has a thickness of 1")
}

// Returns how far an item is from the span of some others.
pub fn distance(whole: Whole, others: [Whole]) -> F64 {
  var nearest = 1.0
  for members in every_subset(others.size) {
    vectors = members.map(at => others[at].features)
    base = squared_volume(vectors)
    if base > 0.0 {
      nearest = min(nearest, squared_volume(vectors + [whole.features]) / base)
    }
  }

  nearest.sqrt()
}

// Returns the most items that are each further than `gap` from the span of the others.
pub fn most_apart(wholes: [Whole], gap: F64) -> Int {
  apart = every_subset(wholes.size)
    .filter(members => thickness(members.map(at => wholes[at].features)) > gap)
  apart.map(members => members.size).max() else panic("the empty subset has a thickness of 1")
}

pub data Subset { members: List<Int>, log_weight: F64 }

// Returns each subset that has a chance of being drawn.
pub fn possible_subsets(wholes: [Whole], required: [Int], banned: [Int]) -> List<Subset> {
  var subsets = List<Subset>()
  for members in every_subset(wholes.size) {
    if required.any(at => not members.has(at)) or banned.any(at => members.has(at)) { continue }

    // The required items' qualities are a factor of every weight, so they cancel.
    qualities = members.filter(at => not required.has(at)).map(at => wholes[at].quality)
    if qualities.has(0.0) { continue }
    volume = squared_volume(members.map(at => wholes[at].features))
    if volume == 0.0 { continue }
    log_weight = volume.ln() + qualities.sum(quality => 2.0 * quality.ln())
    subsets.push(Subset { members, log_weight })
  }

  subsets
}

pub fn of_size(subsets: [Subset], size: Int) -> List<Subset> {
  subsets.filter(subset => subset.members.size == size)
}

pub fn largest_size(subsets: [Subset]) -> Int? { subsets.map(subset => subset.members.size).max() }

// Returns each subset's chance of being drawn, if the draw is one of these.
pub fn subset_chances(subsets: [Subset]) -> List<F64> {
  top = subsets.map(subset => subset.log_weight).max() else return []
  weights = subsets.map(subset => (subset.log_weight - top).exp())
  weights.map(weight => weight / weights.sum())
}

pub fn item_chances(subsets: [Subset], item_count: Size) -> List<F64> {
  var chances = List.filled(item_count, 0.0)
  for index, chance in subset_chances(subsets) {
    for at in subsets[index].members { chances[at] += chance }
  }

  chances
}

// What a visitor asks of a pool, with the pool's own required and banned items joined in.
pub data Request {
  wholes: List<Whole>,
  required: List<Int>,
  banned: List<Int>,
  seen: List<Int>,
  recent: Int,
}

// Returns each subset that a visitor may be shown.
pub fn Request.unseen_subsets(self) -> List<Subset> {
  shut_out = List.filled_by(@wholes.size, at => at).filter(at => {
    not @required.has(at) and @seen.any(other => is_multiple(@wholes[at], @wholes[other]))
  })

  possible_subsets(@wholes, @required, @banned + shut_out)
}

// Returns each subset that a visitor's draw of this size may give.
pub fn Request.subsets(self, size: Int?) -> List<Subset> {
  pushing = @seen.last_items(@recent)
  fixed = size else return @pushed_subsets(pushing)
  for stopped in 0..=pushing.size {
    subsets = of_size(@pushed_subsets(pushing[stopped..]), fixed)
    if not subsets.is_empty() { return subsets }
  }

  []
}

// Returns each page that a swap may give, in the page's own order. If there are none, it's refused.
pub fn Request.swaps(self, page: [Int], dismissed: Int) -> List<Subset> {
  place = page.find(dismissed) else return []
  staying = page[..place] + page[place + 1..]
  if Set.of(page).size < page.size or page.any(at => @wholes.get(at) is none) { return [] }

  next = Request {
    ..self,
    required: @required + staying,
    seen: @seen + [dismissed],
    recent: @recent + 1,
  }

  next.subsets(page.size).filter_map(subset => {
    var members = page.list()
    members[place] = subset.members.filter(at => not staying.has(at))[0]

    // Even being required doesn't let these back in.
    if is_multiple(@wholes[members[place]], @wholes[dismissed]) { return none }
    Subset { ..subset, members }
  })
}

// Weighs each subset by the volume that it spans with the pushing items, leaving out those that add
// nothing to the required items or to each other.
fn Request.pushed_subsets(self, pushing: [Int]) -> List<Subset> {
  var extra = List<Int>()
  for at in pushing {
    if @volume_of(Set.of(@required).keys() + extra + [at]) > 0.0 { extra.push(at) }
  }

  @unseen_subsets().filter_map(subset => {
    share = @volume_of(subset.members + extra) / @volume_of(subset.members)
    if share == 0.0 { return none }
    Subset { ..subset, log_weight: subset.log_weight + share.ln() }
  })
}

fn Request.volume_of(self, members: [Int]) -> F64 {
  squared_volume(members.map(at => @wholes[at].features))
}

fn is_multiple(whole: Whole, of: Whole) -> Bool {
  of.features.any(n => n != 0) and squared_volume([whole.features, of.features]) == 0.0
}
