import ../helpers/rounds { doll, dolls_of, hand, packed }

fn new_packing() -> Packing { Packing(hand("r8 b8 y7 g6 y5 r4 b3 g3 r2 r1")) }

test "a doll that's placed again leaves her first nest" {
  var packing = new_packing()
  expect packing.place(doll("r8"), :sun)
  expect packing.place(doll("r8"), :star)
  expect packing.mat_of(doll("r8")) == Mat.star
  expect packing.empty_mats() == [Mat.sun, Mat.moon]
  expect packing.loose().size == 9
  packing.take_out(doll("r8"))
  expect packing == new_packing()
}

test "a doll that's refused stays where she was" {
  var packing = new_packing()
  expect packing.place(doll("r8"), :sun) and packing.place(doll("b8"), :moon)
  expect not packing.place(doll("b8"), :sun)
  expect packing.mat_of(doll("b8")) == Mat.moon
}

test "a doll that wasn't dealt can't be packed" {
  var packing = new_packing()
  expect not packing.place(doll("g8"), :sun)
}

test "nests are sealed only when no doll is loose and no mat is empty" {
  var packing = new_packing()
  for added in dolls_of("r8 y7 g6 y5 r4 b3 r2 r1") { expect packing.place(added, :sun) }
  for added in dolls_of("b8 g3") { expect packing.place(added, :moon) }
  expect packing.seal() is none
  expect packing.place(doll("r1"), :star)
  expect packing.seal() == packed("r8 y7 g6 y5 r4 b3 r2", "b8 g3", "r1")
  packing.take_out(doll("y5"))
  expect packing.seal() is none
}
