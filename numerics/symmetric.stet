// Finds the eigenvalues of a symmetric matrix, by reflections that leave just three diagonals, and
// then rotations that leave one (Golub and Van Loan, "Matrix Computations", section 8.3).
//
// It's far quicker than Jacobi's method, since an eigenvector is only worked out if it's asked for.
// But its errors are about 1e-16 of the largest eigenvalue, so all should be near 1.

import math
import ./algebra { add_scaled, combine, divide, length }
import ./spectrum { rotations_did_not_converge }

// An entry this small is taken to be 0.
const negligible = 1e-19

// It mixes the entries at `first` and the place after.
type Rotation { first: Size, cosine: F64, sine: F64 }

// The steps that turn each axis into the eigenvector of the same index.
pub type Turn { mirrors: List<List<F64>>, rotations: List<Rotation>, pub readonly size: Size }
  claim every mirror in @mirrors { mirror.size <= @size }
  claim every rotation in @rotations { rotation.first + 1 < @size }

// Each row stops at the diagonal.
pub spec fn is_triangle(rows: [List<F64>]) -> Bool {
  every at, row in rows { row.size == at + 1 }
}

pub fn eigenvalues(take rows: List<List<F64>>) -> (List<F64>, Turn) {
  proved require is_triangle(rows)
  claim result.0.size == old rows.size and result.1.size == old rows.size

  size = rows.size
  var diagonal = List.filled(size, 0.0), mirrors = List<List<F64>>()
  var links = List.filled(size, 0.0)  // The entries just below the diagonal.
  while rows.pop() is some(row) {
    invariant is_triangle(rows) and rows.size <= size

    last = rows.size
    diagonal[last] = row[last]
    if last == 0 or length(row[..last]) <= negligible { continue }

    var mirror = copy row[..last]
    links[last - 1] = -length(mirror).copysign(mirror[last - 1])
    mirror[last - 1] -= links[last - 1]
    divide(edit mirror, length(mirror))
    reflect_both_sides(edit rows, mirror)
    mirrors.push(mirror)
  }

  rotations = remove_links(edit diagonal, edit links)
  (diagonal, Turn { mirrors, rotations, size })
}

simd fn reflect_both_sides(edit rows: [List<F64>], mirror: [F64]) {
  proved require is_triangle(rows), mirror.size == rows.size
  claim is_triangle(rows)

  var image = List.filled(mirror.size, 0.0)
  for at, row in rows {
    image[at] += math.dot(row, mirror[..at + 1])
    add_scaled(edit image[..at], mirror[at], row[..at])
  }

  add_scaled(edit image, -math.dot(image, mirror), mirror)
  for at in 0..rows.size {
    add_scaled(edit rows[at], -2.0 * mirror[at], image[..at + 1])
    add_scaled(edit rows[at], -2.0 * image[at], mirror[..at + 1])
  }
}

// Rotates until the eigenvalues are on the diagonal, working up from the last.
fn remove_links(edit diagonal: [F64], edit links: [F64]) -> List<Rotation> {
  proved require links.size == diagonal.size
  claim every rotation in result { rotation.first + 1 < diagonal.size }

  var rotations = List<Rotation>()
  for last in reverse 1..diagonal.size {
    // It converges cubically, in about two sweeps.
    for sweeps in 0..100 {
      first = (links[..last].find_last_where(link => link.abs() <= negligible) else -1) + 1
      if first == last { break }
      if sweeps == 99 { rotations_did_not_converge() }
      rotations += sweep(edit diagonal, edit links, first, last)
    }
  }

  rotations
}

// This is one QR step on a stretch of linked entries, with Wilkinson's shift.
fn sweep(edit diagonal: [F64], edit links: [F64], first: Size, last: Size) -> List<Rotation> {
  proved require first < last < diagonal.size, links.size == diagonal.size
  claim every rotation in result { rotation.first < last }

  (gap, end_link) = (0.5 * (diagonal[last - 1] - diagonal[last]), links[last - 1])
  shift = end_link * end_link / (gap + gap.hypot(end_link).copysign(gap))
  var lead = diagonal[first] - diagonal[last] + shift, bulge = links[first]
  var rotations = List<Rotation>()
  for at in first..last {
    size = lead.hypot(bulge)
    (cosine, sine) = if size == 0.0 { (1.0, 0.0) } else { (lead / size, bulge / size) }
    if at > first { links[at - 1] = size }

    mixed = sine * (diagonal[at + 1] - diagonal[at]) + 2.0 * cosine * links[at]
    diagonal[at] += sine * mixed
    diagonal[at + 1] -= sine * mixed
    links[at] = cosine * mixed - links[at]
    (lead, bulge) = (links[at], sine * links[at + 1])
    links[at + 1] *= cosine
    rotations.push(Rotation { first: at, cosine, sine })
  }

  rotations
}

// Turns each of the vectors.
pub simd fn Turn.apply(self, vectors: [[F64]]) -> List<List<F64>> {
  proved require every vector in vectors { vector.size == @size }
  claim result.size == vectors.size and every vector in result { vector.size == @size }

  // With the vectors as columns, each step works on all of them at once.
  count = vectors.size
  var rows = transposed(vectors, @size)
  for rotation in reverse @rotations {
    Rotation { first, cosine, sine } = rotation
    rows.edit_two(first, first + 1, (edit a, edit b) => {
      for at in 0..count {
        (x, y) = (a[at], b[at])
        a[at] = cosine * x - sine * y
        b[at] = sine * x + cosine * y
      }
    })
  }

  for mirror in reverse @mirrors {
    parts = combine(rows[..mirror.size], mirror, count)
    for at, entry in mirror { add_scaled(edit rows[at], -2.0 * entry, parts) }
  }

  transposed(rows.map(row => row[..]), count)
}

fn transposed(rows: [[F64]], width: Size) -> List<List<F64>> {
  proved require every row in rows { row.size == width }
  claim result.size == width and every column in result { column.size == rows.size }

  List.filled_by(width, column => List.filled_by(rows.size, row => rows[row][column]))
}
