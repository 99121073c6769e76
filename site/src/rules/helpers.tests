// Short ways to write dolls in tests. "r8 b5 y1" is the red 8, the blue 5 and the gold 1.
import ./dolls { Color, Doll, DollSize, Hand }
import ./packing { Packed, Packing }
import ./places { Both, Mat }
import ./round { Round }

pub fn doll(word: Str) -> Doll {
  color: Color = match word[0] {
    'r' => :red
    'b' => :blue
    'g' => :green
    'y' => :gold
    else => panic("{word} has no color")
  }

  Doll { size: DollSize.of(Int(word[1] - '0')) else panic("{word} has no size"), color }
}

pub fn dolls_of(words: Str) -> List<Doll> { words.words().list().map(word => doll(word)) }

pub fn hand(words: Str) -> Hand { Hand.of(dolls_of(words)) else panic("{words} isn't a hand") }

// Packs three nests, as in `packed("r8 r5 r2", "b8 g7 y4 y1", "g6 b3 g2")`.
pub fn packed(sun: Str, moon: Str, star: Str) -> Packed {
  var packing = Packing(hand("{sun} {moon} {star}"))
  for (mat, words) in [(Mat.sun, sun), (Mat.moon, moon), (Mat.star, star)] {
    for packed_doll in dolls_of(words) { expect packing.place(packed_doll, mat) }
  }

  packing.seal() else panic("a nest is empty")
}

// You move first. Your nests' strengths are 23, 25 and 11, and the rival's are 16, 39 and 11.
pub fn sample_round() -> Round {
  you = packed("r8 r5 r2", "b8 g7 y4 b3", "b4 g3 y2")
  rival = packed("y8", "g8 g6 g5 g4 g2 b1", "r7 b2 y1")
  Round(Both { you, rival }, Both { you: 40, rival: 40 }, :you)
}
