// Works out which directions some rows add to others that are fixed. This is settled without the
// qualities, so those can't change the largest size.

import ./algebra
import ./basis { Basis }
import ./frame { Frame, tolerance }

// The other rows' errors are divided by the fixed rows' distance from each other's span. At this
// distance they're about 1e-13, which the frame still sets to zero, so a mix of the fixed rows
// isn't counted as outside their span.
const least_fixed_distance = 1e-3

pub data Span {
  frame: Frame,             // The other rows, with the fixed rows' directions already taken.
  fixed_pivots: List<Int>,  // The fixed rows that those directions came from.
  spanning: List<Int>,      // Some of the other rows, which add every direction that they all do.
  is_clear: Bool,           // The count of directions is nowhere near depending on the tolerance.
  is_settled: Bool,         // Other rounding would give the same counts, for the fixed rows too.
  basis: Basis?,            // The other rows, if they can be made much shorter.
} where frame.rank == fixed_pivots.size

pub fn Span.new(fixed: [[F64]], others: [[F64]], width: Size) -> Span {
  proved require every row in fixed + others { row.size == width }
  claim result.frame.rows.size == others.size and result.frame.width <= width
  claim every row in result.fixed_pivots { 0 <= row < fixed.size }
  claim every row in result.spanning { 0 <= row < others.size }
  claim if result.basis is some(made) { made.width == width }

  var whole = frame_of(fixed + others, width)
  pivots = whole.span_first(whole.rows.size)
  spanning = pivots.filter(row => row >= fixed.size).map(row => row - fixed.size)

  (is_clear, are_all_firm) = (whole.is_clear(), whole.is_firm())
  basis = if are_all_firm { Basis.new(whole, fixed.size) } else { none }
  var frame = whole.flattened()
  fixed_pivots = frame.span_first(fixed.size)
  frame.remove_first(fixed.size)

  // Fixed rows can be near twins even though all the rows together have firm directions.
  are_fixed_firm = frame.is_firm()
  is_settled = is_clear and are_all_firm and are_fixed_firm
  Span { frame, fixed_pivots, spanning, is_clear, is_settled, basis }
}

// How many directions the other rows add.
pub fn Span.added(self) -> Int { @frame.width - @frame.rank }

// Returns how many other rows are outside the fixed rows' span, if each of them adds a direction.
// The fixed rows must be far enough apart not to magnify rounding errors much.
pub fn Span.independent_count(self) -> Int? {
  count = @frame.leftovers.count(leftover => leftover > 0.0)
  if @is_clear and @frame.least_pivot() >= least_fixed_distance and count == @added() {
    count
  } else {
    none
  }
}

// Returns the first of the others that's a mix of the fixed rows and the others before it.
pub fn find_mix(fixed: [[F64]], others: [[F64]], width: Size) -> Int? {
  proved require every row in fixed + others { row.size == width }
  claim if result is some(row) { 0 <= row < others.size }

  var frame = frame_of(fixed + others, width)
  _ = frame.span_first(fixed.size)
  for row in 0..others.size {
    if frame.leftovers[fixed.size + row] == 0.0 or frame.is_mix(fixed.size + row) { return row }
    frame.add_direction(fixed.size + row)
  }

  none
}

// Returns each of the others' distance from the fixed rows' span, or 0 if it's within the
// tolerance.
pub fn distances(fixed: [[F64]], others: [[F64]], width: Size) -> List<F64> {
  proved require every row in fixed + others { row.size == width }
  claim result.size == others.size

  var frame = frame_of(fixed + others, width)
  _ = frame.span_first(fixed.size)
  frame.leftovers[fixed.size..].map(leftover => if leftover > tolerance { leftover } else { 0.0 })
}

fn frame_of(rows: [[F64]], width: Size) -> Frame {
  proved require every row in rows { row.size == width }
  claim result.rows.size == rows.size and result.width == width and result.rank == 0

  Frame.new(rows.map(row => algebra.unit(row)), width)
}
