import ../helpers/rounds { packed, sample_round }
import ../rules/dolls { Hand, deal }
import ../rules/packing { Packed }
import ../rules/places { Both, Seat }
import ../rules/round { Round }
import ./packer { pack_as }

fn rival_move(round: Round, rival: Rival, seed: Int = 0) -> Move {
  var rng = random.new(seed)
  choose_move(round.sight(:rival), rival, rival.trust, edit rng)
}

test "the rival is certain once a nest is open all the way" {
  var round = sample_round()
  for _ in 0..3 {
    expect round.play(:you, :pass) and round.play(:rival, :open(:sun))
  }

  expect winning_chance(round.sight(:rival), :sun, 0.5) == 0.0
}

test "a sure tie is half a chance" {
  var round = sample_round()
  for _ in 0..3 {
    expect round.play(:you, :pass) and round.play(:rival, :open(:star))
  }

  expect winning_chance(round.sight(:rival), :star, 0.5) == 0.5
}

test "the rival is certain when nothing that fits could win" {
  // The most that could be in your blue 4 makes 4 + 3 + 2 + 1 + 1 + 9, which is under 39.
  you = packed("r8 r5 r2", "b4 g3 y2", "b8 g7 y4 b3")
  round = Round(Both { ..sample_round().packs, you }, Both { you: 40, rival: 40 }, :rival)
  expect winning_chance(round.sight(:rival), :moon, 0.5) == 1.0
}

test "a large stake shakes a trusting rival more than a doubting one" {
  var round = sample_round()
  before = winning_chance(round.sight(:rival), :sun, 0.9)
  expect round.play(:you, :stake(:sun, 5))
  sight = round.sight(:rival)
  expect winning_chance(sight, :sun, 0.9) < winning_chance(sight, :sun, 0.3) < before
}

test "every rival calls with a great nest, and folds a hopeless one" (rival: Rival) {
  var great = sample_round(), hopeless = sample_round()
  expect great.play(:you, :stake(:moon, 5)) and rival_move(great, rival) == Move.call
  expect hopeless.play(:you, :stake(:sun, 5)) and rival_move(hopeless, rival) == Move.fold
}

test "Uncle Grisha bluffs with an empty grandmother, and Masha hardly ever does" {
  var round = sample_round()
  expect round.play(:you, :pass)
  var bluffs = Map<Rival, Int>()
  for seed in 0..40 {
    for rival in Rival.all {
      if rival_move(round, rival, seed) is :stake(:sun, _) { bluffs.get_or_insert(rival, 0) += 1 }
    }
  }

  expect (bluffs.get(:grisha) else 0) > 20 and (bluffs.get(:masha) else 0) < 6
}

// Returns how many beads the player in your seat is up by after one round.
fn play_round(players: Both<Rival>, hands: Both<Hand>, first: Seat, seed: Int) -> Int {
  you = pack_for(players.you, hands.you, seed)
  rival = pack_for(players.rival, hands.rival, seed)
  var round = Round(Both { you, rival }, Both { you: 40, rival: 40 }, first)
  var rng = random.stream(seed, 1)
  while round.betting.to_move() is some(seat) {
    player = players.at(seat)
    expect round.play(seat, choose_move(round.sight(seat), player, player.trust, edit rng))
  }

  while not round.is_finished() { round.reveal() }
  round.betting.purses.you - 40
}

fn pack_for(player: Rival, hand: Hand, seed: Int) -> Packed {
  var rng = random.stream(seed, 2 + hand.dolls.sum(doll => Int(doll.size)))
  pack_as(player, hand, edit rng).seal() else panic("it isn't finished")
}

// Each deal is played twice, with the hands swapped, so that the luck of the deal cancels out.
fn winnings(you: Rival, rival: Rival, deals: Int) -> Int {
  var total = 0
  for seed in 0..deals {
    var rng = random.new(seed)
    (one, other) = deal(edit rng)
    total += play_round(Both { you, rival }, Both { you: one, rival: other }, :you, seed)
    total += play_round(Both { you, rival }, Both { you: other, rival: one }, :rival, seed)
  }

  total
}

test "neither seat has an edge" { expect winnings(:grisha, :grisha, 10) == 0 }

test "Baba Zoya beats both of the others" {
  set_time_limit(5m)
  expect winnings(:zoya, each(Rival.masha, Rival.grisha), 200) > 0
}
