// Moments of a duel between two friends, in which Anna is the first player.
import test_tabs { BrowserTab }
import ../duel { Duel, Stage }
import ../friends { Friends }
import ../rules/betting { Beads, Move }
import ../rules/packing { Packed, Packing }
import ../rules/places { Both }
import ../rules/round { Round }
import ./rounds { finished, packed, round_after }
import ./saves { duel_of, open_saved, saved_with }

pub fn named(first: Str, second: Str) -> Friends { Friends(Both { you: first, rival: second }) }

// Her strengths are 25, 25 and 11, and his are 27, 16 and 26.
pub fn annas() -> Packed { packed("r8 b7 g5", "b8 g7 y4 b3", "b4 g3 y2") }
pub fn boriss() -> Packed { packed("y8 y7 y3", "g8", "r7 g6 r5 g4 b2 y1") }

pub fn anna_packing() -> Stage { :packing_first(Packing(annas().hand), boriss().hand) }
pub fn boris_packing() -> Stage { :packing_last(Packing(boriss().hand), annas()) }

// A round with those nests, which Anna starts with this many beads.
pub fn friends_round(moves: [Move], beads: Beads = 40) -> Round {
  round_after(moves, beads: beads, packs: Both { you: annas(), rival: boriss() })
}

// Nests in which neither holds any of the other's colors. Her strengths are 29, 26 and 4, and his
// are 37, 18 and 14.
pub fn nests_apart() -> Both<Packed> {
  Both {
    you: packed("r8 r6 b5 r3 b2", "b7 b6 r4 b3", "r2"),
    rival: packed("y8 y7 y5 g4 y3 g2", "g6 g5 y2", "g7"),
  }
}

// A new round with `nests_apart`, or with other nests for one of them.
pub fn colors_apart(hers: Packed? = none, his: Packed? = none) -> Stage {
  packs = Both { you: hers else nests_apart().you, rival: his else nests_apart().rival }
  :playing(round_after([], packs: packs))
}

// A new round with `nests_apart`, which Boris starts, when Anna has this many beads.
pub fn boris_starts(beads: Beads) -> Round {
  round_after([], beads: beads, first: :rival, packs: nests_apart())
}

// Finished rounds, the last of which leaves Anna ahead by 45 to 35.
fn earlier_rounds(count: Size) -> List<Round> {
  List.filled(count, finished(friends_round([:pass, :pass], beads: 47)))
}

pub fn friends_duel(stage: Stage, rounds_before: Size = 0, friends: Friends? = none) -> Duel {
  duel_of(stage, past: earlier_rounds(rounds_before), friends: friends else named("Anna", "Boris"))
}

pub fn open_friends(stage: Stage, rounds_before: Size = 0, friends: Friends? = none) -> BrowserTab {
  open_saved(saved_with(friends_duel(stage, rounds_before: rounds_before, friends: friends)))
}
