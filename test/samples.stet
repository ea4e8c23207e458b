// The catalogs and lists that the timed scripts share.

import random
import variety { Item }

pub type Qualities = rated | ranked

// Returns items of 128 features in 50 clusters. They're rated 1 to 5, or have qualities of 1/rank.
pub fn clustered(
  count: Size,
  noise: F64,
  qualities: Qualities,
  edit rng: random.Rng,
) -> List<Item> {
  centers = List.filled_by(50, _ => List.filled_by(128, _ => rng.normal()))
  List.filled_by(count, at => Item {
    quality: match qualities {
      :rated => 1.0 + 4.0 * rng.float()
      :ranked => 1.0 / F64(at + 1)
    },
    features: centers[at % 50].map(center => center + noise * rng.normal()),
  })
}

// The ways in which a few items, or one feature, can outweigh the rest.
pub type Imbalance = featured | ranked | year | price

// Returns 100,000 items of 128 features.
pub fn imbalanced(imbalance: Imbalance, edit rng: random.Rng) -> List<Item> {
  List.filled_by(100_000, at => match imbalance {
    :featured => scattered(if at < 100 { 100.0 } else { 1.0 }, edit rng)
    :ranked => scattered(1.0 / F64(at + 1), edit rng)
    :year => with_large_feature(1_950, 2_026, edit rng)
    :price => with_large_feature(2_000, 9_000, edit rng)
  })
}

fn scattered(quality: F64, edit rng: random.Rng) -> Item {
  Item { quality, features: List.filled_by(128, _ => rng.normal()) }
}

// The other features are an embedding with a length of about 1.
fn with_large_feature(low: Int, high: Int, edit rng: random.Rng) -> Item {
  Item {
    quality: F64(rng.between(1, 5)),
    features: List.filled_by(127, _ => rng.normal() / 11.3) + [F64(rng.between(low, high))],
  }
}

pub const word_count = 20_000

pub type WordWeights = equal | varied

// Returns articles that are rated 1 to 5, with a feature for each word. Each has 1% of the words.
pub fn articles(count: Size, weights: WordWeights, edit rng: random.Rng) -> List<Item> {
  List.filled_by(count, _ => Item {
    quality: F64(rng.between(1, 5)),
    features: List.filled_by(word_count, _ => {
      if not rng.chance(0.01) { return 0.0 }
      if weights == :varied { rng.float() } else { 1.0 }
    }),
  })
}

pub data Visitor { required: List<Int>, banned: List<Int>, seen: List<Int> }

// Returns a visitor with 2 required items, 100 banned and 500 seen, which are all different.
pub fn visitor(item_count: Size, edit rng: random.Rng) -> Visitor {
  listed = rng.sample(List.filled_by(item_count, at => at), 602)
  Visitor { required: listed[..2], banned: listed[2..102], seen: listed[102..] }
}
