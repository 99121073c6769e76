// The way back from "Unpack" and "Pack for me". It isn't saved, so each tab has its own.
import ./duel { Duel, Step }
import ./rules/packing { Packing }

// `packing` is how your dolls were before the first press, and `duel` is what the last one left.
pub type Undo { packing: Packing, duel: Duel }

// The packing that "Undo" would put back, or none if it isn't offered.
pub fn offer(undo: Undo?, duel: Duel) -> Packing? {
  // A seal, a new deal or a move in another tab makes a different duel, and so ends the offer.
  claim (result is not none) == (undo is some(kept) and duel == kept.duel)

  kept = try undo
  if duel == kept.duel { kept.packing } else { none }
}

// What can be undone once a step has taken the duel from `before` to `after`.
pub fn undo_after(undo: Undo?, before: Duel, step: Step, after: Duel) -> Undo? {
  // A press is undone to just before it, or to before the first of several in a row.
  claim if step is :unpack | :pack_for_me
      and before.stage is :packing_first(packing, _) | :packing_last(packing, _) {
    offer(result, after) == (offer(undo, before) else packing)
  }

  // The offer ends for good when you use it, move a doll yourself or seal, and not before.
  claim if step is :restore(_) { result is none }
  claim if step is not (:unpack | :pack_for_me | :restore(_)) {
    if after == before { identical(result, undo) } else { result is none }
  }

  if step is :unpack | :pack_for_me and before.packing() is some(packing) {
    return Undo { packing: offer(undo, before) else packing, duel: after }
  }

  // A doll that's refused, or put back where she was, hasn't been moved.
  if step is :restore(_) or after != before { none } else { undo }
}
