// All that the page is given to draw a round from.
import ./duel { Duel }
import ./rules/betting { Beads, Move, Phase, stake_sizes }
import ./rules/places { Both, Mat, Seat }
import ./rules/ranges { StrengthRange, strength_range, the_truth_is_in_range }
import ./rules/sight { Shared, Sight }

// `sight` is what one player alone may see, and the shared table has none. `you` is the player
// who's called that, and friends go by their names.
pub data Vantage { shared: Shared, sight: Sight?, names: Both<Text>, you: Seat? }

// `is_looking` says that the friend who has to move is taking a secret look.
pub fn vantage_on(duel: Duel, is_looking: Bool) -> Vantage? {
  claim if duel.stage is :playing(round) {
    result is some(vantage) and every seat: Seat {
      may_see = if duel.players() is :against(_) {
        seat == :you
      } else {
        is_looking and round.betting.to_move() == seat
      }

      (vantage.sight == round.sight(seat)) == may_see
    }
  }

  :playing(round) = duel.stage else return none
  you: Seat? = if duel.players() is :against(_) { :you } else { none }
  viewer = if you is none and is_looking { round.betting.to_move() } else { you }
  Vantage {
    shared: round.shared(),
    sight: viewer.map(seat => round.sight(seat)),
    names: Both { you: duel.name(:you), rival: duel.name(:rival) },
    you,
  }
}

// Whatever a friend has hidden, the shared table is the same, and so is the other's secret look.
pub proof fn keeps_the_secret(duel: Duel, twin: Duel, owner: Seat, is_looking: Bool) {
  claim if duel.players() is :between(_)
      and twin.players() == duel.players()
      and duel.stage is :playing(round)
      and twin.stage is :playing(other)
      and identical(round.betting, other.betting)
      and identical(round.packs.at(owner.other()), other.packs.at(owner.other()))
      and every seat: Seat {
        every mat: Mat { round.glimpse(seat, mat) == other.glimpse(seat, mat) }
      }
      and not (is_looking and round.betting.to_move() == owner) {
    vantage_on(duel, is_looking) == vantage_on(twin, is_looking)
  }
}

// Whose nests are on the near side of the mats.
pub fn Vantage.near(self) -> Seat { @sight?.seat else :you }

// Whom the buttons move for.
pub fn Vantage.player(self) -> Seat { @you else @shared.betting.to_move() else :you }

pub fn Vantage.allows(self, move: Move) -> Bool { @shared.allows(@player(), move) }

// The mat to bring into view for this player during the betting. It's chosen from what both players
// know, so it gives no hidden doll away.
pub fn mat_to_play_on(shared: Shared, player: Seat) -> Mat? {
  claim if shared.betting.phase is :answer(challenge) { result == challenge.mat }

  // Passing never looks like the only move when it isn't.
  claim every mat: Mat {
    if has_a_move_on(shared, player, mat) {
      result is some(shown) and has_a_move_on(shared, player, shown)
    }
  }

  betting = shared.betting
  if betting.phase is :answer(challenge) { return challenge.mat }
  if betting.phase != Phase.turn(player) { return none }

  // If passing is the only move, any mat that's still in play will do.
  var choices = Mat.all.filter(
    mat => shared.allows(player, :open(mat))
      or stake_sizes.any(beads => shared.allows(player, :stake(mat, beads)))
  )
  if choices.is_empty() { choices = Mat.all.filter(mat => betting.is_live(mat)) }

  // The last one that was played on is likely to be in view already.
  for played in reverse betting.history {
    if played.move is :stake(mat, _) | :open(mat) and choices.has(mat) { return mat }
  }

  choices.first()
}

spec fn has_a_move_on(shared: Shared, player: Seat, mat: Mat) -> Bool {
  shared.allows(player, :open(mat))
    or any beads: Beads { shared.allows(player, :stake(mat, beads)) }
}

// The range that stands by this nest's owner at the shared table.
pub fn Vantage.range(self, owner: Seat, mat: Mat) -> StrengthRange? {
  claim result is none or result == strength_range(@shared.nests, owner, mat)

  if @sight is not none or @shared.betting.phase is :showdown { return none }
  if @shared.nests.at(owner).at(mat).is_complete { return none }
  strength_range(@shared.nests, owner, mat)
}

// A nest has a range just while friends bet at the shared table and it isn't open all the way, and
// its true strength is within it.
pub proof fn shows_true_ranges(duel: Duel, is_looking: Bool, owner: Seat, mat: Mat) {
  claim if duel.stage is :playing(round)
      and vantage_on(duel, is_looking) is some(vantage)
      and vantage.range(owner, mat) returns shown {
    is_due = duel.players() is :between(_)
      and not is_looking
      and round.betting.phase is not :showdown
      and not round.glimpse(owner, mat).is_complete
    if shown is some(range) {
      is_due and range.lowest <= round.strengths(mat).at(owner) <= range.highest
    } else {
      not is_due
    }
  }

  if duel.stage is :playing(round) { the_truth_is_in_range(round, owner, mat) }
}
