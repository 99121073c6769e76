// Which sound goes with a change in the duel.
import ./duel { Duel }
import ./rules/places { Mat, Seat }
import ./rules/round { Round }

pub type Cue = knock | pop | clatter | cheer | sigh

pub fn cue_between(before: Duel, after: Duel) -> Cue? {
  if before == after { return none }
  match (before.stage, after.stage) {
    (:playing(earlier), :playing(later)) => cue_in_round(earlier, later)
    (:packing(_, _), :playing(_)) => :clatter
    (_, :over) => if after.leader() == Seat.rival { :sigh } else { :cheer }
    else => :knock
  }
}

fn cue_in_round(before: Round, after: Round) -> Cue {
  for mat in Mat.all {
    for seat in Seat.all {
      if before.glimpse(seat, mat) != after.glimpse(seat, mat) { return :pop }
    }
  }

  if before.betting.purses == after.betting.purses { :knock } else { :clatter }
}
