fn start(you: Beads = 40) -> Betting { Betting(Both { you, rival: 80 - you }, :you) }

fn purses(betting: Betting) -> (Int, Int) { (betting.purses.you, betting.purses.rival) }

test "each player antes two beads on each mat" {
  expect purses(start()) == (34, 34)
  expect Mat.all.map(mat => start().pots.at(mat).beads()) == [4, 4, 4]
}

test "a stake that's called stays on the mat, and the caller moves next" {
  var betting = start()
  expect betting.play(:you, :stake(:moon, 3))
  expect betting.to_call() == 3
  expect not betting.play(:rival, :pass) and not betting.play(:you, :call)
  expect betting.play(:rival, :call)
  expect purses(betting) == (31, 31) and betting.pots.moon.beads() == 10
  expect betting.phase == Phase.turn(:rival)
  expect betting.turns_left == Both { you: 3, rival: 4 }
}

test "folding loses only what was already staked, and closes the mat" {
  var betting = start()
  expect betting.play(:you, :stake(:sun, 5)) and betting.play(:rival, :fold)
  expect purses(betting) == (38, 34)
  expect betting.pots.sun.gain(:you) == 2 and betting.pots.sun.gain(:rival) == -2
  expect not betting.play(:rival, :stake(:sun, 1)) and not betting.play(:rival, :open(:sun))
}

test "before answering, a player may pay to open that nest, once" {
  var betting = start()
  expect betting.play(:you, :stake(:star, 1))
  expect not betting.play(:rival, :open(:sun))
  expect betting.play(:rival, :open(:star))
  expect not betting.play(:rival, :open(:star))
  expect purses(betting) == (34, 33) and betting.to_call() == 1
}

test "a stake is limited by the poorer purse, and opening never costs the beads for a call" {
  var betting = start(you: 71)
  expect not betting.play(:you, :stake(:sun, 5)) and not betting.play(:you, :stake(:sun, 2))
  expect betting.play(:you, :stake(:sun, 3))
  expect not betting.play(:rival, :open(:sun))
  expect betting.play(:rival, :call)
  expect not betting.play(:rival, :open(:sun)) and not betting.play(:rival, :stake(:sun, 1))
}

test "two passes in a row bring the showdown" {
  var betting = start()
  expect betting.play(:you, :pass) and betting.play(:rival, :open(:sun))
  expect betting.play(:you, :pass) and betting.to_move() == Seat.rival
  expect betting.play(:rival, :pass) and betting.phase == Phase.showdown
}

test "so does the end of the fourth turn each" {
  var betting = start()
  for _ in 0..4 {
    expect betting.play(:you, :open(:sun)) and betting.play(:rival, :pass)
  }

  expect betting.phase == Phase.showdown and purses(betting) == (30, 38)
}

test "so does a fold on every mat" {
  var betting = start()
  expect betting.play(:you, :stake(:sun, 1)) and betting.play(:rival, :fold)
  expect betting.play(:rival, :stake(:moon, 1)) and betting.play(:you, :fold)
  expect betting.play(:you, :stake(:star, 1)) and betting.play(:rival, :fold)
  expect betting.phase == Phase.showdown and purses(betting) == (42, 38)
}

test "the stronger nest takes the pot, and a tie splits it" {
  var betting = start()
  expect betting.play(:you, :stake(:sun, 5)) and betting.play(:rival, :call)
  expect betting.play(:rival, :pass) and betting.play(:you, :pass)
  betting.settle(:sun, Both { you: 21, rival: 20 })
  betting.settle(:moon, Both { you: 9, rival: 9 })
  betting.settle(:star, Both { you: 2, rival: 30 })
  expect Mat.all.map(mat => betting.pots.at(mat).gain(:you)) == [7, 0, -2]
  expect purses(betting) == (45, 35)
}

test "one point of strength is enough, for either player" {
  var betting = start()
  expect betting.play(:you, :pass) and betting.play(:rival, :pass)
  betting.settle(:sun, Both { you: 20, rival: 21 })
  expect purses(betting) == (34, 38)
  betting.settle(:moon, Both { you: 21, rival: 20 })
  expect purses(betting) == (38, 38)
}
