import ../helpers/rounds { doll, dolls_of }

test "dolls find their own depth, in whatever order they're added" {
  var nest = Nest()
  for added in dolls_of("b4 r8 y1 g6") { nest.add(added) }
  expect nest.dolls == dolls_of("r8 g6 b4 y1")
  nest.remove(doll("g6"))
  expect nest.dolls == dolls_of("r8 b4 y1")
}

test "there's no room for a second doll of one size" {
  var nest = Nest()
  nest.add(doll("b4"))
  expect not nest.has_room_for(doll("r4"))
  expect nest.has_room_for(doll("b5"))
}

test "a doll on her own is the innermost, and counts double" {
  expect strength(dolls_of("r8")) == 16
  expect strength([]) == 0
}

test "sizes add up, and only the innermost counts again" {
  expect strength(dolls_of("r8 b5 g2")) == 8 + 5 + 2 + 2
}

test "colors match only between dolls that touch" {
  expect strength(dolls_of("r8 r5 r2")) == 17 + 3 + 3
  expect strength(dolls_of("r8 b5 r2")) == 17
  expect score(dolls_of("r8 r7 b5 b3 g1")) == Score { sizes: 24, matches: 2, innermost: 1 }
}
