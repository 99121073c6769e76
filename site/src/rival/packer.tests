import ../helpers/rounds { hand }
import ../rules/dolls { deal }

test "every hand that's dealt gets packed" (seed: u32) {
  var rng = random.new(seed)
  (dealt, _) = deal(edit rng)
  packed = pack(dealt, 3, edit rng).seal() else panic("it isn't finished")
  expect packed.hand == dealt
}

test "so does a hand that leaves almost no choice" {
  var rng = random.new(1)
  expect pack(hand("r8 b8 g8 r7 b7 g7 r6 b6 g6 r5"), 3, edit rng).seal() is not none
}

test "every rival can pack every hand" (rival: Rival, seed: u32) {
  var rng = random.new(seed)
  (dealt, _) = deal(edit rng)
  expect pack_as(rival, dealt, edit rng).seal()?.hand == dealt
}

test "a grandmother is left empty only if the other dolls fit in two nests" {
  var rng = random.new(each(0..10))
  expect choose_hollow(hand("r8 b7 r6 b6 g6 r5 r4 r3 r2 r1"), edit rng) is none
  expect choose_hollow(hand("r8 b8 g8 r7 b7 g7 r4 r3 r2 r1"), edit rng) is none
  expect choose_hollow(hand("r6 b6 r5 b5 r4 b4 r3 b3 r2 r1"), edit rng) is none

  dealt = hand("r8 r7 b7 g7 r5 b5 r3 b3 r2 b2")
  hollow = choose_hollow(dealt, edit rng) else panic("a 7 could have been spared")
  expect hollow.doll.size == 7
  expect pack(dealt, 3, edit rng, hollow: hollow).nests.at(hollow.mat).dolls == [hollow.doll]
}

test "taking more care makes stronger nests" {
  var rng = random.new(1), careless = 0, careful = 0
  for _ in 0..20 {
    (dealt, _) = deal(edit rng)
    careless += total_strength(pack(dealt, 1, edit rng))
    careful += total_strength(pack(dealt, 200, edit rng))
  }

  expect careful > careless + 20 * 5
}

fn total_strength(packing: Packing) -> Int {
  Mat.all.sum(mat => strength(packing.nests.at(mat).dolls))
}
