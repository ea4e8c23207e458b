// Draws and chances, which work in the same way for a pool and for a visit.

part of variety

// All that a draw needs to know of its pool or visit.
type Source {
  items: [Item],
  required: [Int],
  seen: [Int],
  candidates: [Int],
  kernel: read Kernel,
  room: Size,  // How many modes the kernel would have if nothing pushed.
}
  claim every item in @items { item.features.size == feature_count(@items) }
  claim is_allowed(@items, [], @required) and all_exist(@items, @seen)
  claim all_exist(@items, @candidates) and all_exist(@items, @kernel.pushing)
  claim @kernel.way.candidate_count() == @candidates.size and @kernel.mode_count() <= @room

// Returns each item's chance, in a draw that adds this many items to the required ones.
fn Source.chances(self, count: Int?) -> List<F64> {
  require 0 <= (count else 0) <= @kernel.mode_count()
  claim result.size == @items.size
  claim every chance in result { 0.0 <= chance <= 1.0 or chance.is_nan() }
  claim every at in @required { result[at] == 1.0 }
  claim every at in 0..@items.size {
    @required.has(at) or @candidates.has(at) or result[at] == 0.0
  }

  modes = @kernel.modes.value
  var chances = if @kernel.is_spread() {
    @candidate_chances(modes, count)
  } else {
    @candidate_chances(@kernel.spread(modes), count)
  }

  // Rounding can take a certain item's total just past 1.
  for edit chance in chances { chance = chance.clamp(0.0, 1.0) }
  for at in @required { chances[at] = 1.0 }
  chances
}

// Returns a chance for each item, which is 0 unless it's a candidate.
fn Source.candidate_chances(self, modes: [Mode], count: Int?) -> List<F64> {
  require 0 <= (count else 0) <= modes.size
  proved require every mode in modes { mode.shape.size == @candidates.size }
  claim result.size == @items.size
  claim every at in 0..@items.size { @candidates.has(at) or result[at] == 0.0 }

  mode_chances = mixture.chances(modes, count)
  var chances = List.filled(@items.size, 0.0)
  for index, mode in modes {
    for row, at in @candidates {
      chances[at] += mode_chances[index] * mode.shape[row] * mode.shape[row]
    }
  }

  chances
}

// Chooses some modes, and then picks an item for each. The first `room` numbers are for the modes,
// and the rest for the picks.
fn Source.subset(self, count: Int?, numbers: [F64]) -> List<Int> {
  require numbers.size >= 2 * @room
  require 0 <= (count else 0) <= @kernel.mode_count()
  claim @could_give(result) and result.is_sorted()
  claim if count is some(fixed) { result.size == @required.size + fixed }
  claim result.size <= @required.size + @room

  modes = @kernel.modes.value
  chosen = mixture.choose(modes, count, numbers)
  pick_numbers = numbers[@room..][..chosen.size]
  if @kernel.is_spread() { return @subset_from(modes, chosen, pick_numbers) }

  spread_modes = @kernel.spread(chosen.map(index => modes[index]))
  @subset_from(spread_modes, List.filled_by(chosen.size, index => index), pick_numbers)
}

// There's a number for each chosen mode.
fn Source.subset_from(self, modes: [Mode], chosen: [Int], numbers: [F64]) -> List<Int> {
  proved require every index in chosen {
    0 <= index < modes.size and modes[index].shape.size == @candidates.size
  }

  claim @could_give(result) and result.is_sorted()
  claim result.size == @required.size + numbers.size

  var projection = Projection.new(modes, chosen, @candidates.size)
  var subset = @picked(edit projection, numbers)
  if projection.is_doubtful { @repair(edit subset) }
  subset.sorted()
}

// Returns the required items, and then a candidate for each number.
fn Source.picked(self, edit projection: Projection, numbers: [F64]) -> List<Int> {
  proved require projection.weights.size == @candidates.size
  claim @could_give(result) and result.size == @required.size + numbers.size
  claim result[..@required.size] == @required

  var subset = copy @required, picks = 0

  // Each pass rules out a row, so there are always enough passes.
  for ruled_out in 0..@candidates.size + 1 {
    invariant subset.size == @required.size + picks and picks <= numbers.size
    invariant is_allowed(@items, [], subset) and subset[..@required.size] == @required
    invariant projection.rows_left() <= @candidates.size - ruled_out

    if picks == numbers.size { break }
    row = projection.propose(numbers[picks])
    at = @candidates[row]
    if @can_add(subset, at) {
      projection.pick(row)
      subset.push(at)
      picks += 1
    }

    projection.rule_out(row)
  }

  subset
}

// An item has no weight if it's identical to one that's in the subset or was seen, but we don't
// leave those rules to the arithmetic.
fn Source.can_add(self, subset: [Int], at: Int) -> Bool {
  proved require 0 <= at < @items.size, all_exist(@items, subset)

  can_join(@items, subset, at) and can_join(@items, @seen, at)
}

// Replaces any picks that add no volume, which rounding can let in.
fn Source.repair(self, edit subset: List<Int>) {
  proved require @could_give(subset), subset.size >= @required.size
  proved require subset[..@required.size] == @required
  claim @could_give(subset) and subset.size == old subset.size

  // Each pass leaves the subset with one more direction.
  for _ in @required.size..subset.size {
    invariant subset.size == old subset.size and subset[..@required.size] == @required
    invariant is_allowed(@items, [], subset)

    // A replacement is held to the same rules as a pick.
    invariant every at in subset {
      @required.has(at) or (@candidates.has(at) and is_new(@items, @seen, at))
    }

    (place, at) = @replacement(subset[@required.size..]) else break
    if not @can_add(subset, at) { break }
    subset[@required.size + place] = at
  }
}

// Goes back to the features to find a pick that adds no volume. Returns its place, and the
// candidate that would add the most instead, if any would. Such a pick only had the chance of a
// rounding error, so its replacement needn't be random.
fn Source.replacement(self, picks: [Int]) -> (Int, Int)? {
  proved require all_exist(@items, picks)
  claim if result is some((place, at)) { 0 <= place < picks.size and @candidates.has(at) }

  (fixed, width) = (@required + @kernel.pushing, feature_count(@items))
  place = try find_mix(features_of(@items, fixed), features_of(@items, picks), width)
  gaps = distances(features_of(@items, fixed + picks), features_of(@items, @candidates), width)
  rows = List.filled_by(gaps.size, row => row).filter(row => gaps[row] > 0.0)
  best = try rows.max_by(row => @items[@candidates[row]].quality.ln() + gaps[row].ln())
  (place, @candidates[best])
}

// The claims above are written in terms of this definition.

// The subset has the required items, and the rest are candidates that the visitor hasn't seen.
spec fn Source.could_give(self, subset: [Int]) -> Bool {
  is_allowed(@items, [], subset)
    and (every at in @required { subset.has(at) })
    and every at in subset {
      @required.has(at) or (@candidates.has(at) and is_new(@items, @seen, at))
    }
}
