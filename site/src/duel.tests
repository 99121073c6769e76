import ./helpers/anna_and_boris { named }
import ./helpers/rounds { disguised, doll, packed, random_move, random_round, sample_round }
import ./helpers/saves { duel_of }

fn take_steps(edit duel: Duel, steps: [Step]) {
  var rng = random.new(duel.past.size)
  for step in steps { duel.apply(step, edit rng) }
}

fn new_duel() -> Duel {
  var rng = random.new(5)
  Duel(:against(:masha), edit rng)
}

// You pass and fold until the round is over.
fn sit_out_round(edit duel: Duel) {
  take_steps(edit duel, [:pack_for_me, :seal])
  for _ in 0..12 {
    take_steps(edit duel, [:play(:pass), :play(:fold), :rival_moves])
  }

  take_steps(edit duel, [:reveal_all, :go_on])
}

test "betting can't start until every doll is packed" {
  var duel = new_duel()
  take_steps(edit duel, [:seal, :play(:pass), :go_on])
  expect duel == new_duel()
  take_steps(edit duel, [:pack_for_me, :unpack, :seal])
  expect duel == new_duel()
  take_steps(edit duel, [:pack_for_me, :seal])
  expect duel.stage is :playing(_)
}

test "packing for you takes more care than Masha does" {
  var yours = 0, hers = 0
  for seed in 0..40 {
    var rng = random.new(seed), duel = Duel(:against(:masha), edit rng)
    duel.apply(:pack_for_me, edit rng)
    duel.apply(:seal, edit rng)
    :playing(round) = duel.stage else panic("the nests weren't sealed")
    yours += Mat.all.sum(mat => round.strengths(mat).you)
    hers += Mat.all.sum(mat => round.strengths(mat).rival)
  }

  expect yours > hers + 40 * 5
}

test "nothing repacks a nest once the betting has started" {
  start = Duel { rival: :zoya, stage: :playing(sample_round()), past: [] }
  var duel = copy start
  take_steps(edit duel, [:place(doll("r2"), :moon), :take_out(doll("r8")), :unpack, :pack_for_me])
  take_steps(edit duel, [:seal, :go_on, :reveal_all, :rival_moves])
  expect duel == start
}

test "an earlier packing is put back only before the seal, and only if it's of this hand" {
  var duel = new_duel()
  :packing_last(unpacked, _) = new_duel().stage else panic("nothing was dealt")
  take_steps(edit duel, [:pack_for_me])
  packed_duel = copy duel
  take_steps(edit duel, [:restore(Packing(sample_round().packs.you.hand))])
  expect duel == packed_duel
  take_steps(edit duel, [:restore(unpacked)])
  expect duel == new_duel()

  take_steps(edit duel, [:pack_for_me, :seal])
  sealed = copy duel
  take_steps(edit duel, [:restore(unpacked)])
  expect duel == sealed
}

test "a duel has four rounds, and the players take turns to start" {
  var duel = new_duel()
  for number in 1..=4 {
    expect duel.round_number() == number and duel.stage is :packing_last(_, _)
    sit_out_round(edit duel)
  }

  expect duel.stage is :over and duel.round_number() == 4
  starters = duel.past.map(round => round.betting.history[0].seat)
  expect starters == [Seat.you, Seat.rival, Seat.you, Seat.rival]
  gains = duel.past.sum(round => round.betting.net_gain(:you))
  expect duel.purses().you == 40 + gains and duel.purses().rival == 40 - gains
}

test "a duel ends early when a player can't pay the antes" {
  var round = Round(sample_round().packs, Both { you: 7, rival: 73 }, :you)
  expect round.play(:you, :stake(:moon, 1)) and round.play(:rival, :call)
  expect round.play(:rival, :pass) and round.play(:you, :pass)
  var duel = Duel { rival: :zoya, stage: :playing(round), past: [] }
  take_steps(edit duel, [:reveal_all])

  // You won 2 and lost 3, which leaves just enough.
  expect duel.purses().you == 6 and not duel.is_decided()

  round = Round(sample_round().packs, Both { you: 7, rival: 73 }, :you)
  expect round.play(:you, :pass) and round.play(:rival, :stake(:sun, 1)) and round.play(:you, :fold)
  expect round.play(:you, :pass) and round.play(:rival, :pass)
  duel = Duel { rival: :zoya, stage: :playing(round), past: [] }
  take_steps(edit duel, [:reveal_all, :go_on])
  expect duel.purses().you == 3 and duel.stage is :over and duel.leader() == Seat.rival
}

test "a duel reads back from JSON at every stage" {
  var duel = new_duel()
  expect json.try_decode<Duel>(json.encode(duel)) == duel
  sit_out_round(edit duel)
  take_steps(edit duel, [:pack_for_me, :seal, :rival_moves])
  expect json.try_decode<Duel>(json.encode(duel)) == duel
}

fn can_be_read(stage: Stage, past: [Round]) -> Bool {
  _ = duel_of(stage, past: past) catch json.Error(_) { return false }
  true
}

test "a saved duel that couldn't have been played isn't read" {
  (packs, done) = (sample_round().packs, staking_on(:sun))
  dealt = Stage.packing_last(Packing(packs.you.hand), packs.rival)
  expect can_be_read(dealt, [done, done, done])
  expect not can_be_read(dealt, [done, done, done, done])
  expect not can_be_read(dealt, [sample_round()])
  expect not can_be_read(:packing_last(Packing(packs.you.hand), packs.you), [])

  round = json.encode(sample_round())
  expect json.try_decode<Round>(round) is not none
  expect json.try_decode<Round>(round.replace(json.encode(packs.rival), json.encode(packs.you)))
    is none
}

test "what's hidden in your nests makes no difference to the rival's move" {
  (rival, seed) = (each(Rival.masha, Rival.grisha, Rival.zoya), each(0..4))
  hands = [
    packed("r8", "b8 g7 y4 b3 r2 r1", "b4 g3 y2"),
    packed("r8 y7 y6 y5 y4 y3 y2", "b8 b7", "b4"),
  ]
  histories = hands.map(you => {
    round = Round(Both { ..sample_round().packs, you }, Both { you: 40, rival: 40 }, :rival)
    var duel = Duel { rival, stage: :playing(round), past: [] }, rng = random.new(seed)
    duel.apply(:rival_moves, edit rng)
    :playing(played) = duel.stage else panic("the round has gone")
    played.betting.history
  })

  expect histories[0].size == 1 and histories[0] == histories[1]
}

// The round once the rival has moved in it, with the luck of this seed.
fn after_rival_moves(round: Round, rival: Rival, past: [Round], seed: Int) -> Round {
  var duel = Duel { rival, stage: :playing(copy round), past: past.list() }, rng = random.new(seed)
  duel.apply(:rival_moves, edit rng)
  :playing(after) = duel.stage else panic("the round has gone")
  after
}

test "nor does it make a difference to any later move, or to an answer" {
  set_time_limit(120s)
  rival = each(Rival.masha, Rival.grisha, Rival.zoya)
  var rng = random.new(Int(rival)), answers = 0, turns = 0
  for number in 0..30 {
    var round = random_round(Seat.all[number % 2], edit rng)
    while round.betting.to_move() is some(seat) {
      if seat == :you {
        expect round.play(:you, random_move(round, edit rng))
        continue
      }

      twin = disguised(round, :you, edit rng)
      if twin != round {
        if round.betting.phase is :answer(_) { answers += 1 } else { turns += 1 }
      }

      seed = rng.below(1000)
      round = after_rival_moves(round, rival, [], seed)
      expect after_rival_moves(twin, rival, [], seed).betting == round.betting
    }
  }

  expect answers > 50 and turns > 50
}

// A finished round in which you staked three times on this mat of `sample_round`.
fn staking_on(mat: Mat) -> Round {
  var round = sample_round()
  for _ in 0..3 {
    expect round.play(:you, :stake(mat, 1)) and round.play(:rival, :call)
    expect round.play(:rival, :pass)
  }

  expect round.play(:you, :pass)
  round.reveal_all()
  round
}

// How many of the same 60 large stakes the rival calls, after these rounds.
fn calls_after(past: [Round], rival: Rival) -> Int {
  var calls = 0
  for seed in 0..60 {
    var rng = random.new(seed), round = random_round(:you, edit rng)
    expect round.play(:you, :stake(:sun, 5))
    while round.betting.phase is :answer(_) { round = after_rival_moves(round, rival, past, seed) }
    if round.betting.is_live(:sun) { calls += 1 }
  }

  calls
}

test "in a duel, rivals call more often once you've bluffed, apart from Masha" {
  (bluffs, honest) = (staking_on(:moon), staking_on(:star))
  expect calls_after([honest], :zoya) < calls_after([], :zoya) < calls_after([bluffs], :zoya)

  // One honest round hardly adds to Uncle Grisha's trust, and may change none of these answers.
  expect calls_after([honest], :grisha) <= calls_after([], :grisha) < calls_after([bluffs], :grisha)
  expect calls_after([bluffs], :masha) == calls_after([honest], :masha)
}

test "the rival remembers every earlier round, and not just the first or the last" {
  (bluffs, honest) = (staking_on(:moon), staking_on(:star))
  trusting = calls_after([honest, honest, honest], :zoya)
  expect calls_after([honest, bluffs, honest], :zoya) > trusting
}

test "a friend's seal is final, and the other can't take over their packing" {
  var rng = random.new(5), duel = Duel(:between(named("Anna", "Boris")), edit rng)
  take_steps(edit duel, [:seal, :pack_for_me])
  :packing_first(annas, hand) = copy duel.stage else panic("Anna isn't packing")
  take_steps(edit duel, [:seal])
  expect duel.packing() == Packing(hand)
  sealed = copy duel
  hers = annas.hand.dolls[0]
  take_steps(edit duel, [:unpack, :restore(annas), :take_out(hers), :place(hers, :sun), :seal])
  expect duel == sealed
}
