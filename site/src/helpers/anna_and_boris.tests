// Moments of a duel between two friends, in which Anna is the first player.
import json
import test_tabs { BrowserTab, open_blank_tab, wait }
import ../duel { Duel, Stage }
import ../friends { Friends }
import ../rules/betting { Beads, Move }
import ../rules/packing { Packed, Packing }
import ../rules/places { Both }
import ../rules/round { Round }
import ./rounds { packed }
import ./scenes { save_duel }

pub fn named(first: Str, second: Str) -> Friends { Friends(Both { you: first, rival: second }) }

// Her strengths are 25, 25 and 11, and his are 27, 16 and 26.
pub fn annas() -> Packed { packed("r8 b7 g5", "b8 g7 y4 b3", "b4 g3 y2") }
pub fn boriss() -> Packed { packed("y8 y7 y3", "g8", "r7 g6 r5 g4 b2 y1") }

pub fn anna_packing() -> Stage { :packing_first(Packing(annas().hand), boriss().hand) }
pub fn boris_packing() -> Stage { :packing(Packing(boriss().hand), annas()) }

// The round after these moves, which Anna starts with this many beads.
pub fn played(
  moves: [Move],
  beads: Beads = 40,
  hers: Packed? = none,
  his: Packed? = none,
) -> Round {
  packs = Both { you: hers else annas(), rival: his else boriss() }
  var round = Round(packs, Both { you: beads, rival: 80 - beads }, :you)
  for move in moves {
    expect round.play(round.betting.to_move() else panic("it's over"), move)
  }

  round
}

// A new round in which neither holds any of the other's colors. Her strengths are 29, 26 and 4, and
// his are 37, 18 and 14.
pub fn colors_apart(hers: Packed? = none, his: Packed? = none) -> Stage {
  :playing(
    played(
      [],
      hers: hers else packed("r8 r6 b5 r3 b2", "b7 b6 r4 b3", "r2"),
      his: his else packed("y8 y7 y5 g4 y3 g2", "g6 g5 y2", "g7"),
    )
  )
}

// The start of round two, with those nests, when Anna has this many beads. Boris moves first.
pub fn second_round(beads: Beads) -> Round {
  :playing(first) = colors_apart() else panic("it isn't being played")
  Round(first.packs, Both { you: beads, rival: 80 - beads }, :rival)
}

// Finished rounds, the last of which leaves Anna ahead by 45 to 35.
pub fn earlier_rounds(count: Size) -> List<Round> {
  var round = played([:pass, :pass], beads: 47)
  round.reveal_all()
  List.filled(count, round)
}

pub fn duel_of(stage: Stage, rounds_before: Size = 0, friends: Friends? = none) -> Duel {
  json.decode<Duel>(
    json.fill(
      `{"friends": ?, "stage": ?, "past": ?}`,
      friends else named("Anna", "Boris"),
      stage,
      earlier_rounds(rounds_before),
    )
  )
}

pub fn open_duel(stage: Stage, rounds_before: Size = 0, friends: Friends? = none) -> BrowserTab {
  tab = open_blank_tab()
  save_duel(tab, duel_of(stage, rounds_before: rounds_before, friends: friends))
  tab.visit("/")
  tab
}
