// The kernel itself, as a matrix of dot products, for a pool in which every item has a direction of
// its own. That's usual with far more features than items. A summary is no use then, since leaving
// out any item takes a direction away.
//
// Leaving an item out removes its row and column, and fixing it is a step of Gaussian elimination.
// Neither can take an eigenvalue outside the range of the pool's, so every item that's left still
// adds a direction, and the matrix can be trusted for every visit if it can for the pool.

import math
import ./algebra { add_scaled }
import ./spectrum { Mode }
import ./symmetric { Turn, is_triangle }
import ./twins { Quality }

// The weakest that a mode can be, as a fraction of the scale. Errors are about 1e-16 divided by
// that.
const least_strength = 1e-4

pub type Gram {
  rows: List<List<F64>>,  // The dot products, divided by the scale.
  qualities: List<Quality>,
  log_scale: F64,
  weakest: F64,  // No mode is a smaller fraction of the scale.
}
  claim is_triangle(@rows) and @qualities.size == @rows.size

// The modes have an entry for each quality, and there must be as many of them as rows that have any
// volume. Returns none if one is too weak to trust.
pub fn Gram.new(modes: [Mode], qualities: [Quality]) -> Gram? {
  proved require every mode in modes { mode.shape.size == qualities.size }

  logs = modes.map(mode => mode.log_strength)
  log_scale = try (logs + qualities.map(quality => 2.0 * quality.ln())).max()
  weakest = ((try logs.min()) - log_scale).exp()
  if weakest < least_strength { return none }

  lengths = logs.map(log => (0.5 * (log - log_scale)).exp())
  vectors = List.filled_by(
    qualities.size,
    row => List.filled_by(modes.size, at => lengths[at] * modes[at].shape[row]),
  )
  Gram { rows: dot_products(vectors, modes.size), qualities, log_scale, weakest }
}

simd fn dot_products(vectors: [List<F64>], size: Size) -> List<List<F64>> {
  proved require every vector in vectors { vector.size == size }
  claim result.size == vectors.size and is_triangle(result)

  List.filled_by(
    vectors.size,
    at => vectors[..at + 1].map(other => math.dot(vectors[at][..size], other)),
  )
}

pub fn Gram.size(self) -> Int { @rows.size }

pub fn Gram.has_volume(self, row: Int) -> Bool { 0 <= row < @rows.size and @rows[row][row] > 0.0 }

// Returns the matrix of the open rows, beside the fixed ones. No row may be listed twice. A group
// of twins has a lower quality if some are left out, and if that makes it too weak, this returns
// none.
pub fn Gram.narrowed(self, fixed: [Int], open: [Int], qualities: [Quality]) -> Gram? {
  proved require qualities.size == open.size, every row in open + fixed { @has_volume(row) }
  claim if result is some(left) { left.size() == open.size }

  shares = List.filled_by(open.size, at => qualities[at].over(@qualities[open[at]]))
  weakest = @weakest * (shares.min() else 1.0).powi(2)
  if weakest < least_strength { return none }

  order = open + fixed
  var rows = List.filled_by(
    order.size,
    at => order[..at + 1].map(other => @rows[max(order[at], other)][min(order[at], other)]),
  )
  for last in reverse open.size..order.size {
    invariant rows.size == order.size and is_triangle(rows)

    pivot = copy rows[last]
    for at in 0..last {
      add_scaled(edit rows[at], -pivot[at] / pivot[last], pivot[..at + 1])
    }
  }

  left = List.filled_by(
    open.size,
    row => List.filled_by(row + 1, at => shares[row] * shares[at] * rows[row][at]),
  )
  Gram { rows: left, qualities, log_scale: @log_scale, weakest }
}

// Every row must have some volume. Each mode's shape is just an axis until it's turned.
pub fn Gram.modes(take self) -> (List<Mode>, Turn) {
  claim result.0.size == (old self).size() and result.1.size == (old self).size()
  claim every mode in result.0 { mode.shape.size == (old self).size() }

  (values, turn) = symmetric.eigenvalues(take @rows)
  log_scale = @log_scale
  modes = List.filled_by(values.size, axis => Mode {
    log_strength: log_scale + values[axis].ln(),
    shape: List.filled_by(values.size, at => if at == axis { 1.0 } else { 0.0 }),
  })

  (modes, turn)
}

pub fn turned(modes: [Mode], turn: Turn) -> List<Mode> {
  proved require every mode in modes { mode.shape.size == turn.size }
  claim result.size == modes.size and every mode in result { mode.shape.size == turn.size }

  shapes = turn.apply(modes.map(mode => mode.shape[..]))
  List.filled_by(modes.size, at => Mode { log_strength: modes[at].log_strength, shape: shapes[at] })
}
