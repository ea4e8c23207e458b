// Lists of items that several files of tests use, and short ways to write items and answers.

import random
import variety { Item }
import ./model { Subset }

pub fn item(take features: List<F64>, quality: F64 = 1.0) -> Item { Item { quality, features } }

pub fn over(total: F64, parts: [F64]) -> List<F64> { parts.map(part => part / total) }

pub fn subset(take members: List<Int>, weight: F64) -> Subset {
  Subset { members, log_weight: weight.ln() }
}

// Items 0 and 3 are twins.
pub fn five_in_a_plane() -> List<Item> {
  [
    item([1.0, 0.0]),
    item([0.0, 1.0]),
    item([1.0, 1.0]),
    item([2.0, 0.0], 3.0),
    item([3.0, 4.0], 2.0),
  ]
}

pub fn axes_and_diagonals() -> List<Item> {
  [[1.0, 0.0, 0.0], [0.0, 1.0, 0.0], [0.0, 0.0, 1.0], [1.0, 1.0, 0.0], [1.0, 0.0, 1.0]].map(
    row => item(row)
  )
}

// The last item is twice as good as the rest, and leans toward every axis.
pub fn axes_diagonals_and_slant() -> List<Item> {
  axes_and_diagonals() + [item([1.0, 2.0, 2.0], 2.0)]
}

// Returns 300 items of 12 features, rated 1 to 5, which span `rank` directions.
pub fn rated_items(rank: Size) -> List<Item> {
  var rng = random.new(1)
  List.filled_by(300, _ => {
    parts = List.filled_by(rank, _ => rng.normal())
    Item {
      quality: F64(rng.between(1, 5)),
      features: List.filled_by(12, at => F64(at + 1) * parts[at % rank]),
    }
  })
}

pub type Kind = scattered | clustered | one_hot | smooth | staircase | flat

// Returns 120 items of 40 features each.
pub fn items_of(kind: Kind, quality_spread: F64, edit rng: random.Rng) -> List<Item> {
  centers = List.filled_by(5, _ => List.filled_by(40, _ => rng.normal()))
  List.filled_by(120, row => {
    (x, y) = (rng.normal(), rng.normal())
    features = List.filled_by(40, at => match kind {
      :scattered => rng.normal()
      :clustered => centers[row % 5][at] + 1e-6 * rng.normal()
      :one_hot => if at == row % 40 { 1.0 } else { 0.0 }
      // These two have directions of every strength, down to rounding error.
      :smooth => (-(F64(at) / 10.0 - F64(row) / 30.0).powi(2)).exp()
      :staircase => if at < row % 40 { -1.0 } else if at == row % 40 { 1.0 } else { 0.0 }
      :flat => x * centers[0][at] + y * centers[1][at]
    })

    item(features, 10.0.pow(quality_spread * (2.0 * rng.float() - 1.0)))
  })
}

// Returns Kahan's matrix, in which each item leans away from every direction before its own. None
// is near the span of those before it, but errors grow by a factor of 1 + `lean` at each. The first
// feature and the qualities are there to have them taken in order.
pub fn leaning_items(count: Size, lean: F64) -> List<Item> {
  shrink = (1.0 - lean * lean).sqrt()
  leaning = List.filled_by(count, row => {
    features = List.filled_by(count, at => {
      shrink.pow(F64(at)) * if at < row { -lean } else if at == row { 1.0 } else { 0.0 }
    })

    item([0.001 * F64(row).sqrt()] + features, 0.9999.pow(F64(row + 1)))
  })

  [item([1.0] + List.filled(count, 0.0))] + leaning
}
