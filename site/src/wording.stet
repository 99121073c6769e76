// How numbers are worded, wherever they're shown.
import ./rules/ranges { StrengthRange }

pub fn signed(beads: Int) -> Text {
  if beads > 0 { "+{beads}" } else if beads < 0 { "−{-beads}" } else { "0" }
}

// The words that introduce a range of strengths, and then its figures.
pub fn range_words(range: StrengthRange) -> (Str, Text) {
  if range.lowest == range.highest {
    ("Strength", "{range.lowest}")
  } else {
    ("Could be", "{range.lowest}–{range.highest}")
  }
}

expect [7, -2, 0].map(signed) == ["+7", "−2", "0"]
expect range_words(StrengthRange { lowest: 4, highest: 4 }) == ("Strength", "4")
expect range_words(StrengthRange { lowest: 4, highest: 7 }) == ("Could be", "4–7")
