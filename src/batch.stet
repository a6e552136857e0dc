// A batch of garments that one knitter made in one technique.
import ./thresholds { max_batch_size }

// What's written on a garment, so that a sample names garments and the knitter can't choose them.
// A tag has one spelling.
pub type Tag = Text
  where 1 <= it.size <= 32 and it.bytes.all(c => c is 'A'..='Z' | '0'..='9' | '-'),
    "must be 1 to 32 capital letters, digits or hyphens"

pub type Garments = List<Tag>
  where 1 <= it.size <= max_batch_size and Set.of(it).size == it.size,
    "must be 1 to 500 different tags"

pub data Batch { technique: Text, garments: Garments }
