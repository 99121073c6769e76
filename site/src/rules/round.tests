import random
import ../helpers/rounds { dolls_of, sample_round }

fn shows(words: Str, is_complete: Bool = false) -> Glimpse {
  Glimpse { dolls: dolls_of(words), is_complete }
}

test "only the outer dolls show at first" {
  sight = sample_round().sight(:you)
  expect Mat.all.map(mat => sight.theirs(mat)) == [shows("y8"), shows("g8"), shows("r7")]
  expect Mat.all.map(mat => sight.own_on_show(mat)) == [shows("r8"), shows("b8"), shows("b4")]
}

test "opening shows one more doll of the other player's nest" {
  var round = sample_round()
  expect round.play(:you, :open(:moon))
  expect round.glimpse(:rival, :moon) == shows("g8 g6")
  expect round.glimpse(:you, :moon) == shows("b8")
}

test "a doll that turns out to be empty can't be paid for again" {
  var round = sample_round()
  expect round.play(:you, :open(:sun)) and round.play(:rival, :pass)
  expect round.glimpse(:rival, :sun) == shows("y8", is_complete: true)
  expect not round.play(:you, :open(:sun))
}

test "the smallest doll is known to be empty" {
  var round = sample_round()
  for _ in 0..2 {
    expect round.play(:you, :open(:star)) and round.play(:rival, :pass)
  }

  expect round.glimpse(:rival, :star) == shows("r7 b2 y1", is_complete: true)
}

test "nothing is revealed for free before the showdown" {
  var round = sample_round()
  round.reveal()
  round.reveal_all()
  expect round == sample_round()
}

test "the showdown pays each pot to the stronger nest, unless someone folded" {
  var round = sample_round()
  expect round.play(:you, :stake(:moon, 5)) and round.play(:rival, :fold)
  expect round.play(:rival, :stake(:sun, 3)) and round.play(:you, :call)
  expect round.play(:you, :pass) and round.play(:rival, :pass)
  round.reveal_all()
  expect Mat.all.map(mat => round.strengths(mat).you) == [23, 25, 11]
  expect Mat.all.map(mat => round.strengths(mat).rival) == [16, 39, 11]
  expect Mat.all.map(mat => round.betting.pots.at(mat).gain(:you)) == [5, 2, 0]
  expect round.betting.purses == Both { you: 47, rival: 33 }
}

test "however it's played, a round ends with everything open and paid" (seed: u32, beads: u8) {
  var rng = random.new(seed)
  you = 6 + Int(beads) % 69
  var round = Round(sample_round().packs, Both { you, rival: 80 - you }, :rival)
  for _ in 0..24 {
    seat = round.betting.to_move() else break
    mat = Mat.all[rng.below(3)]
    moves: List<Move> = [
      :stake(mat, 1),
      :stake(mat, 3),
      :stake(mat, 5),
      :open(mat),
      :pass,
      :call,
      :fold,
    ]
    allowed = moves.filter(move => round.sight(seat).allows(move))
    expect round.play(seat, allowed[rng.below(allowed.size)])
  }

  expect round.betting.phase is :showdown
  round.reveal_all()
  expect round.betting.purses.you + round.betting.purses.rival == 80
  for mat in Mat.all {
    expect round.glimpse(:rival, mat).dolls == round.packs.rival.dolls_on(mat)
    expect round.glimpse(:you, mat).dolls == round.packs.you.dolls_on(mat)
  }
}
