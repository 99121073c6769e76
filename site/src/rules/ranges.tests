import random { Rng }
import ../helpers/rounds { dolls_of, pack_at_random, packed, random_move, random_round }
import ./dolls { Hand, deal }
import ./guesses { guesses }
import ./packing { Packed }
import ./round { Round }

// A nest that's written with a full stop, as in "r8 b5.", is open all the way.
fn glimpses(sun: Str, moon: Str, star: Str) -> PerMat<Glimpse> {
  words = PerMat { sun, moon, star }
  per_mat(mat => Glimpse { dolls: dolls_of(words.at(mat)), is_complete: words.at(mat).has('.') })
}

fn ends_of(on_show: OnShow, owner: Seat, mat: Mat) -> (Int, Int) {
  range = strength_range(on_show, owner, mat) else panic("there's no range")
  (range.lowest, range.highest)
}

fn ends_in_look(round: Round, owner: Seat, mat: Mat) -> (Int, Int) {
  shown = round.glimpse(owner, mat).dolls
  strengths = guesses(round.sight(owner.other()), mat).map(guess => strength(shown + guess.inside))
  (strengths.min() else panic("there's no guess"), strengths.max() else panic("there's no guess"))
}

test "a doll that's on show, on either side, can't be hiding" {
  you = glimpses("r8", "b7", "r2")
  expect ends_of(Both { you, rival: glimpses("y8", "g6", "g7") }, :you, :sun) == (10, 55)
  expect ends_of(Both { you, rival: glimpses("y8", "g6", "g7") }, :you, :star) == (4, 7)
  expect ends_of(Both { you, rival: glimpses("y8", "g6", "r1.") }, :you, :star) == (4, 4)
}

test "the range is the same whether or not the facing player has hidden the doll that matters" {
  (star, in_look) = each(("g7 g1", (4, 7)), ("g7 r1", (4, 4)))
  you = packed("r8 r6 b5 r3 b2", "b7 b6 r4 b3", "r2")
  rival = packed("y8 y7 y5 g4 y3", "g6 g5 y2", star)
  round = Round(Both { you, rival }, Both { you: 40, rival: 40 }, :you)
  expect ends_in_look(round, :you, :star) == in_look
  expect ends_of(round.shared().nests, :you, :star) == (4, 7)
}

test "a doll that the other player must be hiding can't be in this nest" {
  // The other player has just room for ten, with a 1 in each nest, and the fourth 1 is on show.
  you = glimpses("r8", "b8 b7 b1.", "r2")
  expect ends_of(Both { you, rival: glimpses("y4", "g3", "y3") }, :you, :star) == (4, 4)
  expect ends_of(Both { you, rival: glimpses("y5", "g3", "y3") }, :you, :star) == (4, 7)
}

test "there's no range at a table that no deal could give" {
  on_show = Both { you: glimpses("r8", "b8", "g8"), rival: glimpses("r2", "b2", "g2") }
  expect strength_range(on_show, :you, :sun) is none
}

// A slow model, which tries each doll in each of the six nests and in the box.
fn search_layouts(on_show: OnShow, dolls: [Doll], edit found: Map<(Seat, Mat), (Int, Int)>) {
  short = Seat.all.filter(seat => Mat.all.sum(mat => on_show.at(seat).at(mat).dolls.size) < 10)
  if short.is_empty() {
    for seat in Seat.all {
      for mat in Mat.all {
        total = strength(on_show.at(seat).at(mat).dolls)
        (lowest, highest) = found.get((seat, mat)) else (total, total)
        found[(seat, mat)] = (min(lowest, total), max(highest, total))
      }
    }

    return
  }

  doll = dolls.first() else return
  search_layouts(on_show, dolls[1..], edit found)
  for seat in short {
    for mat in Mat.all {
      nest = on_show.at(seat).at(mat)
      if nest.is_complete or nest.dolls.any(outer => outer.size <= doll.size) { continue }
      var filled = on_show
      filled.at(seat).at(mat).dolls.push(doll)
      search_layouts(filled, dolls[1..], edit found)
    }
  }
}

// Hides the innermost dolls of a deal that has none over this size. Small dolls run short.
fn random_table(largest: Int, hidden_count: Int, edit rng: Rng) -> OnShow {
  dolls = full_set.filter(doll => doll.size <= largest)
  loop {
    dealt = rng.sample(dolls, 20)
    you = pack_at_random(Hand.of(dealt[..10]) else continue, edit rng)
    rival = pack_at_random(Hand.of(dealt[10..]) else continue, edit rng)
    var on_show = Both { you: opened(you, edit rng), rival: opened(rival, edit rng) }
    for _ in 0..hidden_count {
      edit nest = on_show.at(Seat.all[rng.below(2)]).at(Mat.all[rng.below(3)])
      if nest.dolls.size > 1 { _ = nest.dolls.pop() }
      nest.is_complete = false
    }

    return on_show
  }
}

fn opened(pack: Packed, edit rng: Rng) -> PerMat<Glimpse> {
  per_mat(mat => Glimpse { dolls: pack.dolls_on(mat).list(), is_complete: rng.below(2) == 0 })
}

test "the ranges are just those that a search of every layout finds" {
  set_time_limit(120s)
  var rng = random.new(each(0..30))
  on_show = random_table(each(5, 6, 8), 5, edit rng)
  shown = Seat.all.flat_map(seat => Mat.all.flat_map(mat => on_show.at(seat).at(mat).dolls))
  var found = Map<(Seat, Mat), (Int, Int)>()
  search_layouts(on_show, full_set.filter(doll => not shown.has(doll)), edit found)
  expect found.size == 6
  for (owner, mat), ends in found { expect ends_of(on_show, owner, mat) == ends }
}

test "all through a round, a range covers the secret look's and the truth, and never widens" {
  set_time_limit(120s)
  var rng = random.new(each(0..5)), round = random_round(:you, edit rng)
  while round.betting.to_move() is some(seat) {
    before = round.shared().nests
    move = random_move(round, edit rng)
    expect round.play(seat, move)
    for owner in Seat.all {
      for mat in Mat.all {
        earlier = ends_of(before, owner, mat)
        now = ends_of(round.shared().nests, owner, mat)
        look = ends_in_look(round, owner, mat)
        truth = round.strengths(mat).at(owner)
        expect earlier.0 <= now.0 <= look.0 <= truth <= look.1 <= now.1 <= earlier.1
        expect move is :open(_) or now == earlier
      }
    }
  }
}
