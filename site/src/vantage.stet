// All that the page is told of a round, so that no screen has a hidden doll to give away.
import ./duel { Duel }
import ./rules/betting { Beads, Move, Phase, stake_sizes }
import ./rules/places { Both, Mat, Seat }
import ./rules/ranges { StrengthRange, strength_range, the_truth_is_in_range }
import ./rules/round { Round }
import ./rules/sight { Shared, Sight }

// Who's looking at the mats, and what they know.
pub type Viewpoint =
  | against_rival(Sight)  // You, in a duel against a rival.
  | shared_table(Shared)  // Both friends together.
  | secret_look(Sight)    // The friend who has to move, alone.

pub type Progress = betting | showing_down(Mat) | finished

pub data Vantage { viewpoint: Viewpoint, progress: Progress, names: Both<Text> }

// `looker` is the friend whose curtain is lifted, if one is.
pub fn vantage_on(duel: Duel, looker: Seat?) -> Vantage? {
  claim if duel.stage is :playing(round) {
    result is some(vantage) and match vantage.viewpoint {
      :against_rival(sight) => duel.players() is :against(_) and sight == round.sight(:you)
      :shared_table(shared) =>
        duel.players() is :between(_) and not is_looking(round, looker) and shared == round.shared()
      :secret_look(sight) => duel.players() is :between(_)
        and is_looking(round, looker)
        and looker is some(seat)
        and sight == round.sight(seat)
    }
  }

  :playing(round) = duel.stage else return none
  viewpoint: Viewpoint = match (duel.players(), looker) {
    (:against(_), _) => :against_rival(round.sight(:you))
    (:between(_), some(seat)) if round.betting.to_move() == seat => :secret_look(round.sight(seat))
    (:between(_), _) => :shared_table(round.shared())
  }

  names = Both { you: duel.name(:you), rival: duel.name(:rival) }
  Vantage { viewpoint, progress: progress_of(round), names }
}

// Only whoever has to move can look.
spec fn is_looking(round: Round, looker: Seat?) -> Bool {
  looker is some(seat) and round.betting.to_move() == seat
}

fn progress_of(round: Round) -> Progress {
  if round.showdown_mat() is some(mat) { return :showing_down(mat) }
  if round.is_finished() { :finished } else { :betting }
}

// Whatever a friend has hidden, the shared table is the same, and so is the other's secret look.
pub proof fn keeps_the_secret(duel: Duel, twin: Duel, owner: Seat, looker: Seat?) {
  claim if duel.players() is :between(_)
      and twin.players() == duel.players()
      and duel.stage is :playing(round)
      and twin.stage is :playing(other)
      and identical(round.betting, other.betting)
      and identical(round.packs.at(owner.other()), other.packs.at(owner.other()))
      and every seat: Seat {
        every mat: Mat { round.glimpse(seat, mat) == other.glimpse(seat, mat) }
      }
      and not (looker == owner and is_looking(round, looker)) {
    vantage_on(duel, looker) == vantage_on(twin, looker)
  }
}

pub fn Vantage.shared(self) -> read Shared {
  match @viewpoint {
    :shared_table(shared) => shared
    :against_rival(sight) | :secret_look(sight) => sight.shared
  }
}

pub fn Vantage.is_between_friends(self) -> Bool { @viewpoint is :shared_table(_) | :secret_look(_) }

// Whom the buttons move for.
pub fn Vantage.player(self) -> Seat {
  match @viewpoint {
    :against_rival(sight) | :secret_look(sight) => sight.seat
    :shared_table(shared) => shared.betting.to_move() else :you
  }
}

pub fn Vantage.allows(self, move: Move) -> Bool { @shared().allows(@player(), move) }

pub fn Vantage.is_rival_thinking(self) -> Bool {
  @viewpoint is :against_rival(sight) and sight.shared.betting.to_move() == Seat.rival
}

// The mat to bring into view for this player during the betting. It's chosen from what both players
// know, so it gives no hidden doll away.
pub fn mat_to_play_on(shared: Shared, player: Seat) -> Mat? {
  claim if shared.betting.phase is :answer(challenge) { result == challenge.mat }

  // Passing never looks like the only move when it isn't.
  claim every mat: Mat {
    if has_a_move_on(shared, player, mat) {
      result is some(shown) and has_a_move_on(shared, player, shown)
    }
  }

  betting = shared.betting
  if betting.phase is :answer(challenge) { return challenge.mat }
  if betting.phase != Phase.turn(player) { return none }

  // If passing is the only move, any mat that's still in play will do.
  var choices = Mat.all.filter(
    mat => shared.allows(player, :open(mat))
      or stake_sizes.any(beads => shared.allows(player, :stake(mat, beads)))
  )
  if choices.is_empty() { choices = Mat.all.filter(mat => betting.is_live(mat)) }

  // The last one that was played on is likely to be in view already.
  for played in reverse betting.history {
    if played.move is :stake(mat, _) | :open(mat) and choices.has(mat) { return mat }
  }

  choices.first()
}

spec fn has_a_move_on(shared: Shared, player: Seat, mat: Mat) -> Bool {
  shared.allows(player, :open(mat))
    or any beads: Beads { shared.allows(player, :stake(mat, beads)) }
}

// The range that stands by this nest's owner at the shared table.
pub fn Vantage.range(self, owner: Seat, mat: Mat) -> StrengthRange? {
  claim result is none or result == strength_range(@shared().nests, owner, mat)

  :shared_table(shared) = @viewpoint else return none
  if @progress is not :betting or shared.nests.at(owner).at(mat).is_complete { return none }
  strength_range(shared.nests, owner, mat)
}

// A nest has a range just while friends bet at the shared table and it isn't open all the way, and
// its true strength is within it.
pub proof fn shows_true_ranges(duel: Duel, looker: Seat?, owner: Seat, mat: Mat) {
  claim if duel.stage is :playing(round)
      and vantage_on(duel, looker) is some(vantage)
      and vantage.range(owner, mat) returns shown {
    is_due = duel.players() is :between(_)
      and not is_looking(round, looker)
      and round.betting.phase is not :showdown
      and not round.glimpse(owner, mat).is_complete
    if shown is some(range) {
      is_due and range.lowest <= round.strengths(mat).at(owner) <= range.highest
    } else {
      not is_due
    }
  }

  if duel.stage is :playing(round) { the_truth_is_in_range(round, owner, mat) }
}
