// With far more features than rows, the rows span few of the directions. Their coordinates along
// just those make the same angles as their features do, and are much quicker to work with.

import ./algebra
import ./frame { Frame, Mirror }

pub type Basis { rows: List<List<F64>>, mirrors: List<Mirror>, pub readonly width: Size }
  claim @mirrors.size <= @width and every row in @rows { row.size == @mirrors.size }
  claim every at, mirror in @mirrors { mirror.normal.size == @width - at }

// Keeps the coordinates of the frame's rows from `first` on. Returns none if that would save
// little, or if they'd leave out more than rounding error.
pub fn Basis.new(frame: Frame, first: Size) -> Basis? {
  proved require first <= frame.rows.size
  claim if result is some(made) { made.width == frame.width }

  if frame.rows.size > frame.width / 2 or not frame.spans_all() { return none }
  rows = frame.rows[first..].map(row => row[..frame.rank].list())
  Basis { rows, mirrors: frame.mirrors, width: frame.width }
}

// Returns coordinates for these rows, and how many each has. If a row is a multiple of one of the
// basis's own, `known` says which. Returns none if the coordinates would leave something out.
pub fn Basis.shortened(self, rows: [[F64]], known: [Int?]) -> (List<List<F64>>, Size)? {
  proved require known.size == rows.size, every row in rows { row.size == @width }
  claim if result is some((short, width)) {
    short.size == rows.size and width <= @width and every row in short { row.size == width }
  }

  var short = List<List<F64>>(), strangers = List<Int>(), rests = List<List<F64>>()
  for at, row in rows {
    if known[at] is some(index) and @rows.get(index) is some(coordinates) {
      short.push(coordinates)
      continue
    }

    var reflected = algebra.unit(row)
    for start, mirror in @mirrors { mirror.reflect(edit reflected[start..]) }
    short.push(reflected[..@mirrors.size])
    rests.push(reflected[@mirrors.size..])
    strangers.push(at)
  }

  // The other rows need a few more directions for the rest of their length.
  var extra = Frame.new(rests, @width - @mirrors.size)
  _ = extra.span_first(strangers.size)
  if not extra.spans_all() { return none }

  width = @mirrors.size + extra.rank
  for edit row in short { row.grow_to(width, 0.0) }
  for index, at in strangers {
    short[at][@mirrors.size..].copy_from(extra.rows[index][..extra.rank])
  }

  (short, width)
}
