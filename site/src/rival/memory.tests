import random
import ../helpers/rounds { finished, packed, random_move, random_round, round_after }
import ../rules/betting { Move }
import ../rules/packing { Packed }
import ../rules/places { Both }

test "Baba Zoya remembers a bluff and an honest stake, and Masha remembers neither" {
  bluff = round_after([:stake(:moon, 5), :fold])
  honest = round_after([:stake(:sun, 5), :fold])
  expect trust_after([bluff], :zoya) < Rival.zoya.trust < trust_after([honest], :zoya)
  expect trust_after([bluff, bluff], :masha) == Rival.masha.trust
}

test "the rival's own stakes teach it nothing about you" {
  expect trust_after([round_after([:pass, :stake(:star, 5), :fold])], :zoya) == Rival.zoya.trust
}

fn percent(trust: F64) -> Int { (trust * 100.0).round().to_int_clamped(0, 1000) }

test "each of your stakes counts, and a first impression counts as two" {
  // Your nest on the Star mat has just the strength that makes a stake honest.
  honest = round_after([:stake(:sun, 1), :call, :pass, :stake(:star, 1), :fold])
  bluff = round_after([:stake(:moon, 1), :call, :stake(:star, 5), :call, :open(:sun)])

  // For Baba Zoya, that's 3.6 in 4, 1.6 in 3 and 3.6 in 5. For Uncle Grisha, it's 2.3 in 3.2.
  expect [[honest], [bluff]].map(past => percent(trust_after(past, :zoya))) == [90, 53]
  expect percent(trust_after([honest, bluff], :zoya)) == 72
  expect percent(trust_after([bluff, honest], :grisha)) == 72
}

// A finished round in which your only stake is 5 on Sun.
fn staking_on_sun(you: Packed, rival: Packed, answer: Move) -> Round {
  finished(round_after([:stake(:sun, 5), answer, :pass, :pass], packs: Both { you, rival }))
}

test "a stake on 25 against 27 is a bluff, whether it's folded or called" {
  you = packed("r8 b7 g5", "b8 g7 y4 b3", "b4 g3 y2")
  rival = packed("y8 y7 y3", "g8 g6 g4 g2", "r7 b2 y1")
  round = staking_on_sun(you, rival, each(Move.fold, Move.call))
  expect round.strengths(:sun) == Both { you: 25, rival: 27 }
  expect [Rival.zoya, Rival.masha].map(who => percent(trust_after([round], who))) == [53, 90]
}

test "a stake on 11 is honest against 8, or against another 11" {
  you = packed("g6 b3 r1", "r8 g7 b5 r3", "b8 b4 y2")
  (rival, faced) = each(
    (packed("y4", "g8 y7 g5 g4 g2", "y8 r7 b2 y1"), 8),
    (packed("r7 b2 y1", "g8 y7 g5 g4 g2", "y8 y4"), 11),
  )
  round = staking_on_sun(you, rival, each(Move.fold, Move.call))
  expect round.strengths(:sun) == Both { you: 11, rival: faced }
  expect [Rival.zoya, Rival.masha].map(who => percent(trust_after([round], who))) == [87, 90]
}

test "in any rounds, trust follows the share of your stakes that no stronger nest faced" (
  rival: Rival,
  seed: u32,
) {
  var rng = random.new(seed), past = List<Round>(), stakes = 0, bluffs = 0
  for first in [Seat.you, Seat.rival, Seat.you] {
    var round = random_round(first, edit rng)
    while round.betting.to_move() is some(seat) {
      move = random_move(round, edit rng)
      expect round.play(seat, move)
      if seat == :you and move is :stake(mat, _) {
        stakes += 1
        if round.strengths(mat).you < round.strengths(mat).rival { bluffs += 1 }
      }
    }

    round.reveal_all()
    past.push(round)
    honesty = 2.0 * rival.trust + rival.memory * F64(stakes - bluffs)
    expect (trust_after(past, rival) - honesty / (2.0 + rival.memory * F64(stakes))).abs() < 1e-9
  }
}
