// Which sound goes with a change in the duel.
import ./duel { Duel }
import ./rules/sight { Shared }

pub type Cue = knock | pop | clatter | cheer | sigh

pub fn cue_between(before: Duel, after: Duel) -> Cue? {
  if before == after { return none }
  match (before.stage, after.stage) {
    (:playing(earlier), :playing(later)) => cue_in_round(earlier.shared(), later.shared())
    (:packing_last(_, _), :playing(_)) => :clatter
    (_, :over) => if after.is_defeat() { :sigh } else { :cheer }
    else => :knock
  }
}

// It's given only what both players know, so no sound tells of a hidden doll.
fn cue_in_round(before: Shared, after: Shared) -> Cue {
  if before.nests != after.nests { return :pop }
  if before.betting.purses == after.betting.purses { :knock } else { :clatter }
}
