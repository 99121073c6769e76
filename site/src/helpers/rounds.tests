// Short ways to write dolls and rounds. "r8 b5 y1" is the red 8, the blue 5 and the gold 1.
import random { Rng }
import ../rules/betting { Beads, Move }
import ../rules/dolls { Color, Doll, DollSize, Hand, deal, full_set }
import ../rules/packing { Packed, Packing }
import ../rules/places { Both, Mat, Seat, per_mat }
import ../rules/round { Round }

pub fn doll(word: Str) -> Doll {
  color: Color = match word[0] {
    'r' => :red
    'b' => :blue
    'g' => :green
    'y' => :gold
    else => panic("{word} has no color")
  }

  Doll { size: DollSize.of(Int(word[1] - '0')) else panic("{word} has no size"), color }
}

pub fn dolls_of(words: Str) -> List<Doll> { words.words().list().map(word => doll(word)) }

pub fn hand(words: Str) -> Hand { Hand.of(dolls_of(words)) else panic("{words} isn't a hand") }

// Packs three nests, as in `packed("r8 r5 r2", "b8 g7 y4 y1", "g6 b3 g2")`.
pub fn packed(sun: Str, moon: Str, star: Str) -> Packed {
  var packing = Packing(hand("{sun} {moon} {star}"))
  for (mat, words) in [(Mat.sun, sun), (Mat.moon, moon), (Mat.star, star)] {
    for packed_doll in dolls_of(words) { expect packing.place(packed_doll, mat) }
  }

  packing.seal() else panic("a nest is empty")
}

// Your nests' strengths are 23, 25 and 11, and the rival's are 16, 39 and 11.
fn sample_packs() -> Both<Packed> {
  Both {
    you: packed("r8 r5 r2", "b8 g7 y4 b3", "b4 g3 y2"),
    rival: packed("y8", "g8 g6 g5 g4 g2 b1", "r7 b2 y1"),
  }
}

// The round after these moves, each made by whoever has to move. `beads` is your purse before the
// antes, and the nests are `sample_packs` unless others are given.
pub fn round_after(
  moves: [Move],
  beads: Beads = 40,
  first: Seat = :you,
  packs: Both<Packed>? = none,
) -> Round {
  var round = Round(packs else sample_packs(), Both { you: beads, rival: 80 - beads }, first)
  for move in moves {
    expect round.play(round.betting.to_move() else panic("it's over"), move)
  }

  round
}

pub fn sample_round() -> Round { round_after([]) }

// The round once its showdown has opened everything and paid every pot.
pub fn finished(take round: Round) -> Round {
  round.reveal_all()
  round
}

pub fn finished_round(moves: [Move], beads: Beads = 40) -> Round {
  finished(round_after(moves, beads: beads))
}

// Packs a hand with no thought at all, so its nests may be very weak or very strong.
pub fn pack_at_random(dealt: Hand, edit rng: Rng) -> Packed {
  var packing = Packing(dealt)
  loop {
    _ = packing.place(dealt.dolls[rng.below(10)], Mat.all[rng.below(3)])
    if packing.seal() is some(sealed) { return sealed }
  }
}

pub fn random_round(first: Seat, edit rng: Rng) -> Round {
  (yours, theirs) = deal(edit rng)
  packs = Both { you: pack_at_random(yours, edit rng), rival: pack_at_random(theirs, edit rng) }
  Round(packs, Both { you: 40, rival: 40 }, first)
}

pub fn every_move() -> List<Move> {
  var moves: List<Move> = [:pass, :call, :fold]
  for mat in Mat.all {
    moves.extend([:open(mat), :stake(mat, 1), :stake(mat, 3), :stake(mat, 5)])
  }

  moves
}

// One of the moves that's open to whoever's turn it is.
pub fn random_move(round: Round, edit rng: Rng) -> Move {
  sight = round.sight(round.betting.to_move() else panic("it's over"))
  rng.choice(every_move().filter(move => sight.allows(move))) else panic("there's no move")
}

// The same round with other dolls hidden in the owner's nests, which the other player can't tell
// from it. The round has to have started with 40 beads each.
pub fn disguised(round: Round, owner: Seat, edit rng: Rng) -> Round {
  var packs = copy round.packs
  packs.at(owner) = refilled(round, owner, edit rng)
  first = round.betting.history.first()?.seat else round.betting.to_move() else panic("it's over")
  var twin = Round(packs, Both { you: 40, rival: 40 }, first)
  for played in round.betting.history { expect twin.play(played.seat, played.move) }
  twin
}

fn refilled(round: Round, owner: Seat, edit rng: Rng) -> Packed {
  shown = per_mat(mat => round.glimpse(owner, mat))
  spare = full_set.filter(one => not round.packs.at(owner.other()).hand.dolls.has(one))
  loop {
    var nests = per_mat(mat => shown.at(mat).dolls)
    for one in rng.sample(spare, spare.size) {
      all = nests.sun + nests.moon + nests.star
      mat = Mat.all[rng.below(3)]
      fits = not shown.at(mat).is_complete
        and shown.at(mat).dolls.all(outer => one.size < outer.size)
        and nests.at(mat).all(other => one.size != other.size)
      if fits and all.size < 10 and not all.has(one) { nests.at(mat).push(one) }
    }

    var packing = Packing(Hand.of(nests.sun + nests.moon + nests.star) else continue)
    for mat in Mat.all {
      for one in nests.at(mat) { expect packing.place(one, mat) }
    }

    return packing.seal() else panic("a doll is loose")
  }
}
