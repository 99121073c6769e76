import ./rules/helpers { doll, packed, sample_round }

fn take_steps(edit duel: Duel, steps: [Step]) {
  var rng = random.new(duel.past.size)
  for step in steps { duel.apply(step, edit rng) }
}

fn new_duel() -> Duel {
  var rng = random.new(5)
  Duel(:masha, edit rng)
}

// You pass and fold until the round is over.
fn sit_out_round(edit duel: Duel) {
  take_steps(edit duel, [:pack_for_me, :seal])
  for _ in 0..12 {
    take_steps(edit duel, [:play(:pass), :play(:fold), :rival_moves])
  }

  take_steps(edit duel, [:reveal_all, :go_on])
}

test "betting can't start until every doll is packed" {
  var duel = new_duel()
  take_steps(edit duel, [:seal, :play(:pass), :go_on])
  expect duel == new_duel()
  take_steps(edit duel, [:pack_for_me, :unpack, :seal])
  expect duel == new_duel()
  take_steps(edit duel, [:pack_for_me, :seal])
  expect duel.stage is :playing(_)
}

test "nothing repacks a nest once the betting has started" {
  start = Duel { rival: :zoya, stage: :playing(sample_round()), past: [] }
  var duel = copy start
  take_steps(edit duel, [:place(doll("r2"), :moon), :take_out(doll("r8")), :unpack, :pack_for_me])
  take_steps(edit duel, [:seal, :go_on, :reveal_all, :rival_moves])
  expect duel == start
}

test "a duel has four rounds, and the players take turns to start" {
  var duel = new_duel()
  for number in 1..=4 {
    expect duel.round_number() == number and duel.stage is :packing(_, _)
    sit_out_round(edit duel)
  }

  expect duel.stage is :over and duel.round_number() == 4
  starters = duel.past.map(round => round.betting.history[0].seat)
  expect starters == [Seat.you, Seat.rival, Seat.you, Seat.rival]
  gains = duel.past.sum(round => round.betting.net_gain(:you))
  expect duel.purses().you == 40 + gains and duel.purses().rival == 40 - gains
}

test "a duel ends early when a player can't pay the antes" {
  var round = Round(sample_round().packs, Both { you: 7, rival: 73 }, :you)
  expect round.play(:you, :stake(:moon, 1)) and round.play(:rival, :call)
  expect round.play(:rival, :pass) and round.play(:you, :pass)
  var duel = Duel { rival: :zoya, stage: :playing(round), past: [] }
  take_steps(edit duel, [:reveal_all])

  // You won 2 and lost 3, which leaves just enough.
  expect duel.purses().you == 6 and not duel.is_decided()

  round = Round(sample_round().packs, Both { you: 7, rival: 73 }, :you)
  expect round.play(:you, :pass) and round.play(:rival, :stake(:sun, 1)) and round.play(:you, :fold)
  expect round.play(:you, :pass) and round.play(:rival, :pass)
  duel = Duel { rival: :zoya, stage: :playing(round), past: [] }
  take_steps(edit duel, [:reveal_all, :go_on])
  expect duel.purses().you == 3 and duel.stage is :over and duel.leader() == Seat.rival
}

test "a duel reads back from JSON at every stage" {
  var duel = new_duel()
  expect json.try_decode<Duel>(json.encode(duel)) == duel
  sit_out_round(edit duel)
  take_steps(edit duel, [:pack_for_me, :seal, :rival_moves])
  expect json.try_decode<Duel>(json.encode(duel)) == duel
}

test "what's hidden in your nests makes no difference to the rival's move" {
  (rival, seed) = (each(Rival.masha, Rival.grisha, Rival.zoya), each(0..4))
  hands = [
    packed("r8", "b8 g7 y4 b3 r2 r1", "b4 g3 y2"),
    packed("r8 y7 y6 y5 y4 y3 y2", "b8 b7", "b4"),
  ]
  histories = hands.map(you => {
    round = Round(Both { ..sample_round().packs, you }, Both { you: 40, rival: 40 }, :rival)
    var duel = Duel { rival, stage: :playing(round), past: [] }, rng = random.new(seed)
    duel.apply(:rival_moves, edit rng)
    :playing(played) = duel.stage else panic("the round has gone")
    played.betting.history
  })

  expect histories[0].size == 1 and histories[0] == histories[1]
}
