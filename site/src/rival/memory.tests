import ../rules/betting { Move }
import ../rules/helpers { sample_round }

fn round_with(moves: [Move]) -> Round {
  var round = sample_round()
  for move in moves {
    expect round.play(round.betting.to_move() else panic("it's over"), move)
  }

  round
}

test "Baba Zoya remembers a bluff and an honest stake, and Masha remembers neither" {
  bluff = round_with([:stake(:star, 5), :fold])
  honest = round_with([:stake(:moon, 5), :fold])
  expect trust_after([bluff], :zoya) < Rival.zoya.trust < trust_after([honest], :zoya)
  expect trust_after([bluff, bluff], :masha) == Rival.masha.trust
}

test "the rival's own stakes teach it nothing about you" {
  expect trust_after([round_with([:pass, :stake(:star, 5), :fold])], :zoya) == Rival.zoya.trust
}
