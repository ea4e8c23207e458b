// A few rows that stand in for all of a pool's, so that a visit needn't work through those again.
//
// Let A be the matrix of the items' vectors, and U the matrix of the modes' shapes. Apart from the
// required items' directions, A = U M, where M has just a row for each mode. Fixing more items only
// changes M. Leaving items out takes rows from U, and a small matrix makes its columns
// perpendicular again. So the modes of the new M, times the new U, are the modes of the new A.
//
// The price is that M mixes the items together. Its rounding errors are in proportion to all their
// qualities, so it can only be trusted for modes that aren't far weaker than those.

import ./algebra { combine, combine_all, length }
import ./cholesky { Decomposition, decompose }
import ./precise { Precise, Vector }
import ./span { Span }
import ./spectrum { Factors, Mode }
import ./twins { Groups, Quality }

// The weakest that a mode can be, as a fraction of the items' total quality. Errors are about 1e-16
// divided by that fraction.
const least_fraction = 1e-5

// Near twins among the fixed items divide the errors by their distance too. With at least this much
// of the product, an item that's a mix of them keeps too little weight to be picked.
const least_product = 1e-8

// That's the worst case, in which all the quality lies along their difference. Little does if
// every item is nearly alike, as when one feature dwarfs the rest. So for near twins that are well
// clear of the tolerance, it's enough that the errors' real magnification is within a tighter
// limit.
const clear_distance = 1e-6
const most_magnification = 1e7

// What decides how much the summary's rounding errors show in one set of modes.
type Risk {
  fraction: F64,       // The weakest mode, as a fraction of the items' total quality.
  distance: F64,       // The nearest that a fixed item comes to the span of those before it.
  magnification: F64,  // How many times over the fixed items' errors show in the rows.
}

fn Risk.is_acceptable(self) -> Bool {
  is_safe_at_worst = @fraction * @distance >= least_product
  is_safe_as_measured =
    @distance >= clear_distance and @magnification / @fraction <= most_magnification
  @fraction >= least_fraction and (is_safe_at_worst or is_safe_as_measured)
}

// So many rows fit in the processor's nearest cache.
const block_size = 32

// So many entries of every shape fit in the next one.
const stretch_size = 256

// This is U. Its modes have an entry for each group.
type Shapes { groups: Groups, modes: Frozen<List<Mode>> }
  claim every mode in @modes.value { mode.shape.size == @groups.count() }

// Returns each shape's dot products with itself and those before it, counting just these parts of
// these groups.
fn Shapes.overlaps(self, parts: [(Int, F64)]) -> List<List<Precise>> {
  proved require every part in parts { 0 <= part.0 < @groups.count() }
  claim result.size == @modes.value.size and every index, row in result { row.size == index + 1 }

  var totals = List.filled_by(@modes.value.size, index => List.filled(index + 1, Precise.new(0.0)))
  for start in 0..parts.size by stretch_size {
    end = min(start + stretch_size, parts.size)
    vectors = @modes.value.map(mode => entries_of(mode.shape, parts[start..end]))
    for index, vector in vectors {
      for earlier in 0..index + 1 {
        totals[index][earlier] = totals[index][earlier].plus(vector.dot(vectors[earlier]))
      }
    }
  }

  totals
}

fn entries_of(shape: [F64], parts: [(Int, F64)]) -> Vector {
  proved require every part in parts { 0 <= part.0 < shape.size }
  claim result.size() == parts.size

  Vector.new(parts.map(((group, part)) => part * shape[group]))
}

pub type Summary {
  shapes: Frozen<Shapes>,
  overlaps: Frozen<List<List<Precise>>>,  // Rounding keeps these from being just 1s and 0s.
  rows: List<List<F64>>,                  // This is M, divided by the total quality.
  pub readonly width: Size,
  total: Quality,
}
  claim @rows.size == @shapes.modes.value.size and every row in @rows { row.size == @width }
  claim @overlaps.value.size == @rows.size
  claim every index, row in @overlaps.value { row.size == index + 1 }

pub spec fn Summary.mode_count(self) -> Int { @rows.size }

pub spec fn Summary.row_count(self) -> Int { @shapes.groups.member_count() }

// There's a row for each group, and the modes are theirs. `spread` has the same modes, with an
// entry for each member. Returns none if one is too weak to trust.
pub fn Summary.new(
  rows: [[F64]],
  width: Size,
  groups: Groups,
  modes: [Mode],
  spread: Frozen<List<Mode>>,
) -> Summary? {
  proved require groups.qualities.size == rows.size, every row in rows { row.size == width }
  proved require every mode in modes { mode.shape.size == rows.size }
  proved require spread.value.size == modes.size,
    every mode in spread.value { mode.shape.size == groups.member_count() }
  claim if result is some(made) {
    made.row_count() == groups.member_count() and made.width == width
  }

  qualities = groups.qualities
  best = try qualities.map(quality => quality.best).max()
  boost = length(qualities.map(quality => quality.over(Quality { best, boost: 1.0 })))
  total = Quality { best, boost }
  if modes.any(mode => (0.5 * mode.log_strength - total.ln()).exp() < least_fraction) {
    return none
  }

  // The groups' modes are quicker to work with, but only worth their memory if twins are common.
  shapes = if rows.size <= groups.member_count() / 2 {
    Shapes { groups, modes: Frozen.of(modes.list()) }
  } else {
    Shapes { groups: Groups.singles(groups.member_count()), modes: spread }
  }

  sums = mode_sums(rows, width, qualities.map(quality => quality.over(total)), modes)
  overlaps =
    Frozen.of(shapes.overlaps(List.filled_by(shapes.groups.count(), group => (group, 1.0))))
  Summary { shapes: Frozen.of(shapes), overlaps, rows: sums, width, total }
}

// For each mode, adds up the rows, scaled to these lengths, times its entries.
fn mode_sums(rows: [[F64]], width: Size, lengths: [F64], modes: [Mode]) -> List<List<F64>> {
  proved require lengths.size == rows.size, every row in rows { row.size == width }
  proved require every mode in modes { mode.shape.size == rows.size }
  claim result.size == modes.size and every sum in result { sum.size == width }

  var sums = List.filled(modes.size, List.filled(width, 0.0))
  for start in 0..rows.size by block_size {
    end = min(start + block_size, rows.size)
    vectors = List.filled_by(
      end - start,
      at => algebra.unit(rows[start + at]).map(entry => lengths[start + at] * entry),
    )
    for index, mode in modes {
      algebra.add_scaled(edit sums[index], 1.0, combine(vectors, mode.shape[start..end], width))
    }
  }

  sums
}

// The summary of the rows that are left when some are taken out.
pub type Remainder {
  pub readonly summary: Summary,
  mixes: List<List<F64>>,  // Each column of the new U, as a mix of the old ones.
  pub readonly open_rows: List<Int>,
}
  claim @mixes.size == @summary.rows.size and every mix in @mixes { mix.size == @mixes.size }
  claim every row in @open_rows { 0 <= row < @summary.row_count() }

// Each row must be in just one of the lists. Returns none if the rows that are shut were nearly all
// that the pool had in some direction.
pub fn Summary.without(self, shut_rows: [Int], take open_rows: List<Int>) -> Remainder? {
  proved require every row in shut_rows + open_rows { 0 <= row < @row_count() }
  claim if result is some(left) {
    left.summary.width == @width and left.open_rows == old open_rows
  }

  Decomposition { lower, inverse } = try decompose(@overlaps_without(shut_rows))
  Remainder { summary: Summary { ..self, rows: @rows_for(lower) }, mixes: inverse, open_rows }
}

// Returns the dot products of U's columns, once these rows are taken out of it.
fn Summary.overlaps_without(self, shut_rows: [Int]) -> List<List<Precise>> {
  proved require every row in shut_rows { 0 <= row < @row_count() }
  claim result.size == @rows.size and every index, row in result { row.size == index + 1 }

  // Whole groups come out, and what's left of them goes back in, so that no part that's nearly 1 is
  // rounded.
  parts_left = @shapes.groups.parts_without(shut_rows)
  lost = @shapes.overlaps(parts_left.map(((group, _)) => (group, 1.0)))
  regained = @shapes.overlaps(parts_left.filter(((_, part)) => part > 0.0))
  List.filled_by(
    @rows.size,
    index => List.filled_by(
      index + 1,
      at => @overlaps.value[index][at].minus(lost[index][at]).plus(regained[index][at]),
    ),
  )
}

// Returns the new M. The new U is the old one divided by the transpose of `lower`, so M is
// multiplied by that, which leaves their product as it was.
fn Summary.rows_for(self, lower: [Vector]) -> List<List<F64>> {
  proved require lower.size == @rows.size, every index, parts in lower { parts.size() == index + 1 }
  claim result.size == @rows.size and every row in result { row.size == @width }

  var rows = List.filled(@rows.size, List.filled(@width, 0.0))
  for index, parts in lower {
    for earlier, part in parts.values() {
      algebra.add_scaled(edit rows[earlier], part, @rows[index])
    }
  }

  rows
}

// Keeps just the open rows at these indexes. The others are still counted in the summary, so they
// must be among the fixed rows from now on, or be multiples of those, which leaves them no weight.
pub fn Remainder.narrowed(self, indexes: [Int]) -> Remainder {
  proved require every index in indexes { 0 <= index < @open_rows.size }
  claim result.summary.width == @summary.width and result.open_rows.size == indexes.size

  Remainder { summary: @summary, mixes: @mixes, open_rows: indexes.map(index => @open_rows[index]) }
}

// Returns the factors of the remaining rows, or none if they can't be trusted. `real` is the span
// of the fixed rows and of real ones that span the remainder, and `fixed` has just its pivots.
pub fn Remainder.factors(self, fixed: [[F64]], real: Span) -> Factors? {
  proved require every row in fixed { row.size == @summary.width }
  claim if result is some(factors) {
    factors.row_count == @summary.mode_count() and factors.mode_count() == real.added()
  }

  Summary { rows, width, total, .. } = @summary
  qualities = rows.map(row => Quality { ..total, boost: total.boost * length(row) })
  span = Span.new(fixed, rows.map(row => row[..]), width)
  magnification =
    length(List.filled_by(rows.size, at => length(rows[at]) * span.frame.magnification_of(at)))
  factors = Factors.new(take span.frame, qualities)

  risk = Risk {
    fraction: min(1.0, (factors.least_log_length() - total.ln()).exp()),
    distance: real.frame.least_pivot(),
    magnification,
  }

  agrees_with_real = real.is_clear and factors.mode_count() == real.added()
  if agrees_with_real and risk.is_acceptable() { factors } else { none }
}

// Turns modes of those factors into ones that have an entry for each open row.
pub fn Remainder.spread(self, modes: [Mode]) -> List<Mode> {
  proved require every mode in modes { mode.shape.size == @summary.mode_count() }
  claim result.size == modes.size and every mode in result { mode.shape.size == @open_rows.size }

  groups = @summary.shapes.groups
  originals = @summary.shapes.modes.value.map(mode => mode.shape[..])
  factors = modes.map(mode => combine(@mixes, mode.shape, originals.size))
  shapes = combine_all(originals, factors, groups.count())
  List.filled_by(modes.size, index => {
    shape = groups.spread(shapes[index])
    Mode { log_strength: modes[index].log_strength, shape: @open_rows.map(row => shape[row]) }
  })
}
