// Turns items that have been checked into what the arithmetic works on.

part of variety

// This is the slow part of making a pool. It takes the arithmetic to see that a required item is a
// mix of the others, so that can still be refused.
fn Pool.prepare(take items: List<Item>, required: [Int], banned: [Int], is_banned: [Bool]) -> Pool
    fails PoolError {
  proved require is_well_formed(items, [], banned), is_allowed(items, banned, required)
  proved require is_banned.size == items.size
  proved require every at in 0..items.size { is_banned[at] == banned.has(at) }
  claim succeeds or (fails :required_too_alike(at) and required.has(at))
  claim if succeeds {
    identical(result.items, old items) and result.required == required and result.banned == banned
  }

  var candidates = List<Int>()
  for at, item in items {
    if item.quality > 0.0 and not is_banned[at] and not required.has(at) { candidates.push(at) }
  }

  multiples = Multiples.new(items.map(item => item.features[..]), feature_count(items))
  groups = grouped(items, multiples.twins, candidates)
  span = span_of(items, required, groups.leaders)
  check_spanned(span, required)
  spanning = span.spanning.map(row => groups.leaders[row])
  (modes, shortcuts) = modes_and_shortcuts(items, multiples.twins, groups, span)
  kernel = Kernel { way: :pool_modes(candidates.size), modes, pushing: [] }
  Pool { items, required, banned, multiples, candidates, kernel, spanning, shortcuts }
}

fn feature_count(items: [Item]) -> Size { items.first()?.features.size else 0 }

fn grouped(items: [Item], twins: Twins, candidates: [Int]) -> Groups {
  proved require twins.labels.size == items.size, all_exist(items, candidates)
  claim result.member_count() == candidates.size and all_exist(items, result.leaders)

  Groups.new(twins, candidates, candidates.map(at => items[at].quality))
}

fn span_of(items: [Item], fixed: [Int], others: [Int]) -> Span {
  proved require every item in items { item.features.size == feature_count(items) }
  proved require all_exist(items, fixed), all_exist(items, others)
  claim result.frame.rows.size == others.size and result.frame.width <= feature_count(items)
  claim every row in result.fixed_pivots { 0 <= row < fixed.size }
  claim every row in result.spanning { 0 <= row < others.size }
  claim if result.basis is some(made) { made.width == feature_count(items) }

  Span.new(features_of(items, fixed), features_of(items, others), feature_count(items))
}

fn features_of(items: [Item], positions: [Int]) -> List<[F64]> {
  proved require all_exist(items, positions)

  positions.map(at => items[at].features[..])
}
