// Packs a hand by trial and error. Every trial goes through `Packing`, which keeps it legal.
import random { Rng }
import ../rules/dolls { Doll, Hand, largest_size }
import ../rules/nest { strength }
import ../rules/packing { Packing, is_ready }
import ../rules/places { Mat }

pub const typical_strength = 23

// Tries this many packings, and keeps the one that's likely to win the most mats.
pub fn pack(hand: Hand, tries: Int, edit rng: Rng) -> Packing {
  claim result.hand == hand and is_ready(result)

  var best = pack_at_random(hand, edit rng)
  for _ in 1..tries {
    trial = pack_at_random(hand, edit rng)
    if promise(trial) > promise(best) { best = trial }
  }

  best
}

// A hand never has four dolls of one size, so each doll has a nest with room for her.
fn pack_at_random(hand: Hand, edit rng: Rng) -> Packing {
  claim result.hand == hand and is_ready(result)

  loop {
    var packing = Packing(copy hand)
    for doll in hand.dolls {
      roomy = Mat.all.filter(mat => packing.nests.at(mat).has_room_for(doll))
      _ = packing.place(doll, roomy[rng.below(roomy.size)])
    }

    if packing.empty_mats().is_empty() { return packing }
  }
}

fn promise(packing: Packing) -> F64 {
  Mat.all.sum(mat => chance_to_take_mat(packing.nests.at(mat).dolls))
}

// A nest that would lose the showdown may still win by a bluff, if its outer doll is imposing.
fn chance_to_take_mat(dolls: [Doll]) -> F64 {
  honestly = chance_against_anyone(strength(dolls))
  presence = F64(dolls.first()?.size else 0) / F64(largest_size)
  honestly + (1.0 - honestly) * 0.3 * presence * presence
}

// Roughly how often a nest of this strength beats one that nothing is known about.
pub fn chance_against_anyone(nest_strength: Int) -> F64 {
  1.0 / (1.0 + (F64(typical_strength - nest_strength) / 3.5).exp())
}
