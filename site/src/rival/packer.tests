import ../rules/dolls { deal }
import ../rules/helpers { hand }

test "every hand that's dealt gets packed" (seed: u32) {
  var rng = random.new(seed)
  (dealt, _) = deal(edit rng)
  packed = pack(dealt, 3, edit rng).seal() else panic("it isn't finished")
  expect packed.hand == dealt
}

test "so does a hand that leaves almost no choice" {
  var rng = random.new(1)
  expect pack(hand("r8 b8 g8 r7 b7 g7 r6 b6 g6 r5"), 3, edit rng).seal() is not none
}

test "taking more care makes stronger nests" {
  var rng = random.new(1), careless = 0, careful = 0
  for _ in 0..20 {
    (dealt, _) = deal(edit rng)
    careless += total_strength(pack(dealt, 1, edit rng))
    careful += total_strength(pack(dealt, 200, edit rng))
  }

  expect careful > careless + 20 * 5
}

fn total_strength(packing: Packing) -> Int {
  Mat.all.sum(mat => strength(packing.nests.at(mat).dolls))
}
