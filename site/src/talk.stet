// Chooses the rival's table talk from what you can already see, so it never gives a nest away.
import ./duel { Duel }
import ./rules/places { Mat, Seat }
import ./rules/round { Round }
import ./rules/sight { Glimpse }
import ./rival/lines { Occasion }

pub fn occasion(duel: Duel) -> Occasion {
  match duel.stage {
    :packing_first(_, _) | :packing_last(_, _) => if duel.past.is_empty() {
      :greets
    } else {
      :deals_again
    }
    :playing(round) => if round.is_finished() { after_round(round) } else { during_round(round) }
    :over => match duel.leader() {
      some(:you) => :loses_duel
      some(:rival) => :wins_duel
      none => :draws
    }
  }
}

// In two rounds that look the same to you, the rival talks and looks the same.
pub proof fn gives_nothing_away(duel: Duel, twin: Duel) {
  claim if duel.stage is :playing(round)
      and twin.stage is :playing(other)
      and identical(round.sight(:you), other.sight(:you)) {
    occasion(duel) == occasion(twin)
  }
}

fn during_round(round: Round) -> Occasion {
  if round.betting.phase is :showdown { return :shows_down }
  latest = round.betting.history.last() else {
    return if round.betting.to_move() == Seat.you { :waits } else { :begins }
  }

  match (latest.seat, latest.move) {
    (:rival, :stake(_, beads)) => if beads == 5 { :stakes_high } else { :stakes }
    (:rival, :open(mat)) => if is_shown_up(round.glimpse(:you, mat)) {
      :finds_nothing
    } else {
      :opens
    }
    (:rival, :pass) => :passes
    (:rival, :call) => :calls
    (:rival, :fold) => :folds
    (:you, :stake(_, _)) => :is_challenged
    (:you, :open(_)) => :is_opened
    (:you, :pass) => :sees_a_pass
    (:you, :call) => :sees_a_call
    (:you, :fold) => :sees_a_fold
  }
}

fn is_shown_up(nest: Glimpse) -> Bool { nest.is_complete and nest.dolls.size == 1 }

fn after_round(round: Round) -> Occasion {
  shared = round.shared()
  if Mat.all.any(mat => shared.bluffer(mat) == Seat.you) { return :was_bluffed }
  if Mat.all.any(mat => shared.bluffer(mat) == Seat.rival) { return :bluffed_you }
  gain = round.betting.net_gain(:rival)
  if gain > 0 { :wins_round } else if gain < 0 { :loses_round } else { :draws }
}
