// Short ways to write dolls in tests. "r8 b5 y1" is the red 8, the blue 5 and the gold 1.
import ./dolls { Color, Doll, DollSize, Hand }

pub fn doll(word: Str) -> Doll {
  color: Color = match word[0] {
    'r' => :red
    'b' => :blue
    'g' => :green
    'y' => :gold
    else => panic("{word} has no color")
  }

  Doll { size: DollSize.of(Int(word[1] - '0')) else panic("{word} has no size"), color }
}

pub fn dolls_of(words: Str) -> List<Doll> { words.words().list().map(word => doll(word)) }

pub fn hand(words: Str) -> Hand { Hand.of(dolls_of(words)) else panic("{words} isn't a hand") }
