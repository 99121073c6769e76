import ../rules/betting { Move }
import ../rules/helpers { sample_round }

fn round_with(moves: [Move]) -> Round {
  var round = sample_round()
  for move in moves {
    expect round.play(round.betting.to_move() else panic("it's over"), move)
  }

  round
}

test "Baba Zoya remembers a bluff and an honest stake, and Masha remembers neither" {
  bluff = round_with([:stake(:star, 5), :fold])
  honest = round_with([:stake(:moon, 5), :fold])
  expect trust_after([bluff], :zoya) < Rival.zoya.trust < trust_after([honest], :zoya)
  expect trust_after([bluff, bluff], :masha) == Rival.masha.trust
}

test "the rival's own stakes teach it nothing about you" {
  expect trust_after([round_with([:pass, :stake(:star, 5), :fold])], :zoya) == Rival.zoya.trust
}

fn percent(trust: F64) -> Int { (trust * 100.0).round().to_int_clamped(0, 1000) }

test "each of your stakes counts, and a first impression counts as two" {
  // Your nest on the Sun mat has just the strength that makes a stake honest.
  honest = round_with([:stake(:sun, 1), :call, :pass, :stake(:moon, 1), :fold])
  bluff = round_with([:stake(:star, 1), :call, :stake(:moon, 5), :call, :open(:sun)])

  // For Baba Zoya, that's 3.6 in 4, 1.6 in 3 and 3.6 in 5. For Uncle Grisha, it's 2.3 in 3.2.
  expect [[honest], [bluff]].map(past => percent(trust_after(past, :zoya))) == [90, 53]
  expect percent(trust_after([honest, bluff], :zoya)) == 72
  expect percent(trust_after([bluff, honest], :grisha)) == 72
}
