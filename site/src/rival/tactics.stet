// How the rival chooses a move. It's given a `Sight`, which has none of your hidden dolls in it.
import random { Rng }
import ../rules/betting { Move, stake_sizes }
import ../rules/nest { strength }
import ../rules/places { Mat }
import ../rules/sight { Sight }
import ./characters { Rival }
import ./hunch { Hunch, winning_chance }
import ./packer { typical_strength }

// `chance` is the chance of winning the showdown, and `scare` is the chance that the other nest is
// weak enough to be folded.
data Prospect { mat: Mat, chance: F64, scare: F64 }

fn prospect_on(mat: Mat, sight: Sight, trust: F64) -> Prospect {
  hunch = Hunch(sight, mat, trust)
  chance = hunch.chance_for(strength(sight.own.dolls_on(mat)))
  Prospect { mat, chance, scare: hunch.chance_for(typical_strength + 2) }
}

pub fn choose_move(sight: Sight, rival: Rival, trust: F64, edit rng: Rng) -> Move {
  claim sight.shared.betting.to_move() != sight.seat or sight.allows(result)

  if sight.shared.betting.phase is :answer(challenge) {
    return answer(sight, challenge.mat, rival, trust, edit rng)
  }

  wishes(sight, rival, trust, edit rng).first_where(move => sight.allows(move)) else :pass
}

// Calls if the pot pays well enough for the risk, and may look first when that's a close thing.
fn answer(sight: Sight, mat: Mat, rival: Rival, trust: F64, edit rng: Rng) -> Move {
  chance = winning_chance(sight, mat, trust)
  cost = sight.shared.betting.to_call()
  fair_odds = F64(cost) / F64(sight.shared.betting.pots.at(mat).beads() + cost)
  is_worth_a_look = cost >= 3 and 0.15 < chance < 0.65
  if is_worth_a_look and sight.allows(:open(mat)) and rng.chance(rival.curiosity) {
    return :open(mat)
  }

  if chance > 0.02 and chance + rival.nerve >= fair_odds { :call } else { :fold }
}

// The moves that the rival would like to make on its turn, best first.
fn wishes(sight: Sight, rival: Rival, trust: F64, edit rng: Rng) -> List<Move> {
  prospects = Mat.all
    .filter(mat => sight.shared.betting.is_live(mat))
    .map(mat => prospect_on(mat, sight, trust))
    .sorted_by(prospect => -(prospect.chance * 1000.0).to_int_clamped(0, 1000))
  bluffs = prospects.filter(prospect => is_worth_a_bluff(sight, prospect))
  var moves = List<Move>()
  if rng.chance(rival.bluffing) {
    for bluff in bluffs {
      moves.append(stakes_up_to(if rng.chance(0.6) { 5 } else { 3 }, bluff.mat))
    }
  }

  for prospect in prospects {
    if prospect.chance > 0.62 {
      moves.append(stakes_up_to(beads_for(prospect.chance, edit rng), prospect.mat))
    } else if prospect.chance > 0.35 and rng.chance(rival.curiosity) {
      moves.push(:open(prospect.mat))
    }
  }

  moves
}

// The stake varies, so that its size doesn't give the nest away.
fn beads_for(chance: F64, edit rng: Rng) -> Int {
  confidence = chance + (rng.float() - 0.5) * 0.2
  if confidence > 0.8 { 5 } else if confidence > 0.64 { 3 } else { 1 }
}

// The smaller stakes are there in case a purse can't cover the larger.
fn stakes_up_to(most: Int, mat: Mat) -> List<Move> {
  stake_sizes.reversed().filter(beads => beads <= most).map(beads => Move.stake(mat, beads))
}

// A bluff needs a nest that could still be hiding a lot, and isn't repeated once it's been called.
fn is_worth_a_bluff(sight: Sight, prospect: Prospect) -> Bool {
  looks_strong = sight.own_on_show(prospect.mat).size_limit() >= 5
  is_untouched = sight.shared.betting.pots.at(prospect.mat).beads() <= 6
  prospect.chance < 0.4 and prospect.scare > 0.3 and looks_strong and is_untouched
}
