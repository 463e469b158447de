// The words that generated files are made of.

import random { Rng }

// This comes about every 150 bytes.
pub const common_word = "total"

const others: List<Text> = [
  "id", "name", "index", "width", "left", "item", "price", "letter", "iffy", "result", "buffer",
  "x", "n", "offset", "returned", "created_at", "owner", "tags", "limit", "score2",
]

const accented: List<Text> = ["café", "naïve", "größe", "東京", "→", "🙂"]

pub fn word(edit rng: Rng) -> Text {
  if rng.below(11) == 0 { common_word } else { others[rng.below(others.size)] }
}

pub fn phrase(edit rng: Rng) -> Text {
  List
    .filled_by(1 + rng.below(4), _ => {
      if rng.below(10) == 0 { accented[rng.below(accented.size)] } else { word(edit rng) }
    })
    .join(" ")
}
