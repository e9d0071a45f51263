// Bits of text that are written the same way in several places.
import ./orders { Score, Stars }

pub fn star_row(stars: Stars) -> Text { "★".repeat(stars) + "☆".repeat(3 - stars) }

// It's empty for an order without marks, whose match is its only score.
pub fn both_scores(score: Score) -> Text {
  marks = score.marks else return ""
  "shape {score.shape}%  marks {marks}%"
}

// Which way a marked cell still has to go: - is in, and + is out.
pub fn sign_of_miss(miss: Int) -> Str {
  if miss < 0 { "-" } else { "+" }
}
