// The curtains that keep two friends' dolls from each other.
import random { Rng }
import ./duel { Duel, Step }
import ./rules/dolls { Hand }
import ./rules/packing { Packing }
import ./rules/places { Both, Seat }

// A look is known by how many moves the other player has made, so it lasts through your own.
pub type Secret = packing | look(their_moves: Int)

// Every packing and every look has a curtain of its own, so lifting one never lifts another.
pub data Curtain { owner: Seat, secret: Secret, rounds_before: Int, deal: Both<Hand>? }

// The one curtain that can be lifted at this moment.
pub fn curtain_in(duel: Duel) -> Curtain? {
  // Whoever starts the round packs first, and only whoever has to move can look.
  spec starter = if duel.past.size is 0 | 2 { Seat.you } else { Seat.rival }
  claim if duel.players() is :against(_) {
    result is none
  } else {
    match duel.stage {
      :packing_first(_, _) => result?.owner == starter
      :packing_last(_, _) => result?.owner == starter.other()
      :playing(round) => result?.owner == round.betting.to_move()
      :over => result is none
    }
  }

  if duel.players() is :against(_) { return none }
  (owner, secret) = match duel.stage {
    :packing_first(_, _) => (duel.last_to_pack().other(), Secret.packing)
    :packing_last(_, _) => (duel.last_to_pack(), Secret.packing)
    :playing(round) => {
      mover = try round.betting.to_move()
      (mover, Secret.look(round.betting.history.count(played => played.seat != mover)))
    }
    :over => return none
  }

  Curtain { owner, secret, rounds_before: duel.past.size, deal: duel.first_deal() }
}

pub fn is_lifted_in(duel: Duel, lifted: Curtain?) -> Bool {
  lifted is not none and lifted == curtain_in(duel)
}

// The hand that the page may show and move, when this is the last curtain that was lifted.
pub fn packing_in_view(duel: Duel, lifted: Curtain?) -> Packing? {
  claim if duel.players() is :against(_) or lifted == curtain_in(duel) {
    result == duel.packing()
  } else {
    result is none
  }

  if duel.players() is :against(_) or is_lifted_in(duel, lifted) { duel.packing() } else { none }
}

// A step leaves a curtain up just when its owner is still packing, or still has to move. Nothing
// calls this.
pub fn lasts_while_it_is_needed(duel: Duel, step: Step, rng: Rng) -> ProofOnly<Bool> {
  claim result

  lifted = curtain_in(duel) else return proof_only(true)
  var after = copy duel, luck = copy rng
  after.apply(step, edit luck)
  is_needed = match (duel.stage, after.stage) {
    (:packing_first(_, _), :packing_first(_, _)) | (:packing_last(_, _), :packing_last(_, _)) =>
      true
    (:playing(_), :playing(round)) => round.betting.to_move() == lifted.owner
    else => false
  }

  proof_only(is_lifted_in(after, lifted) == is_needed)
}
