import ../helpers/rounds { dolls_of, hand }

test "the set has each size in each color once" {
  expect full_set.size == 32
  expect Set.of(full_set).size == 32
}

test "a hand is held largest first" {
  expect hand("r1 b3 r8 g3 y5 b8 r2 g6 r3 y7").dolls == dolls_of("r8 b8 y7 g6 y5 r3 b3 g3 r2 r1")
}

test "a hand has ten different dolls, and never four of a size" {
  expect Hand.of(dolls_of("r8 b8 y7 g6 y5 r3 b3 g3 r2")) is none
  expect Hand.of(dolls_of("r8 r8 y7 g6 y5 r3 b3 g3 r2 r1")) is none
  expect Hand.of(dolls_of("r8 b8 y7 g6 y3 r3 b3 g3 r2 r1")) is none
  expect Hand.of(dolls_of("r8 b8 g8 y8 y5 r3 b3 g3 r2 r1")) is none
  expect Hand.of(dolls_of("r8 b8 y7 g6 y5 r3 r1 b1 g1 y1")) is none
}

test "a deal gives out twenty different dolls" (seed: u32) {
  var rng = random.new(seed)
  (first, second) = deal(edit rng)
  expect Set.of(first.dolls + second.dolls).size == 20
}
