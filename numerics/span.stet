// Works out which directions some rows add to others that are fixed. This is settled without the
// qualities, so those can't change the largest size.

import ./algebra
import ./frame { Frame }

pub data Span {
  frame: Frame,             // The other rows, with the fixed rows' directions already taken.
  fixed_pivots: List<Int>,  // The fixed rows that those directions came from.
  spanning: List<Int>,      // Some of the other rows, which add every direction that they all do.
  is_clear: Bool,           // The count of directions is nowhere near depending on the tolerance.
} where frame.rank == fixed_pivots.size

pub fn Span.new(fixed: [[F64]], others: [[F64]], width: Size) -> Span {
  proved require every row in fixed + others { row.size == width }
  claim result.frame.rows.size == others.size and result.frame.width <= width
  claim every row in result.fixed_pivots { 0 <= row < fixed.size }
  claim every row in result.spanning { 0 <= row < others.size }

  var whole = Frame.new((fixed + others).map(row => algebra.unit(row)), width)
  pivots = whole.span_first(whole.rows.size)
  spanning = pivots.filter(row => row >= fixed.size).map(row => row - fixed.size)

  is_clear = whole.is_clear()
  var frame = whole.flattened()
  fixed_pivots = frame.span_first(fixed.size)
  frame.remove_first(fixed.size)
  Span { frame, fixed_pivots, spanning, is_clear }
}

// How many directions the other rows add.
pub fn Span.added(self) -> Int { @frame.width - @frame.rank }
