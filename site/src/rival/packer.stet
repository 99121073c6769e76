// Packs a hand by trial and error. Every trial goes through `Packing`, which keeps it legal.
import random { Rng }
import ../rules/dolls { Doll, Hand, largest_size }
import ../rules/nest { strength }
import ../rules/packing { Packing, is_ready }
import ../rules/places { Mat }
import ./characters { Rival }

pub const typical_strength = 23

// A grandmother who's to have a mat to herself.
pub data Hollow { doll: Doll, mat: Mat }

pub fn pack_as(rival: Rival, hand: Hand, edit rng: Rng) -> Packing {
  claim result.hand == hand and is_ready(result)
  claim before pack(_, tries, _, _) { tries == rival.care }

  hollow = if rng.chance(rival.hollowing) { choose_hollow(hand, edit rng) } else { none }
  pack(hand, rival.care, edit rng, hollow: hollow)
}

// The doll and the mat are both left to luck, so that neither gives her away.
fn choose_hollow(hand: Hand, edit rng: Rng) -> Hollow? {
  grandmothers = hand.dolls.filter(doll => doll.size >= 7 and can_stand_alone(doll, hand))
  Hollow { doll: try rng.choice(grandmothers), mat: Mat.all[rng.below(Mat.all.size)] }
}

// The other nine have to fit in two nests, so no three of them can be of one size.
fn can_stand_alone(doll: Doll, hand: Hand) -> Bool {
  rest = hand.dolls.filter(other => other != doll)
  rest.all(one => rest.count(other => other.size == one.size) <= 2)
}

// Tries this many packings, and keeps the one that's likely to win the most mats.
pub fn pack(hand: Hand, tries: Int, edit rng: Rng, hollow: Hollow? = none) -> Packing {
  claim result.hand == hand and is_ready(result)

  var best = pack_at_random(hand, hollow, edit rng)
  for _ in 1..tries {
    trial = pack_at_random(hand, hollow, edit rng)
    if promise(trial) > promise(best) { best = trial }
  }

  best
}

// A hand never has four dolls of one size, so each doll has a nest with room for her.
fn pack_at_random(hand: Hand, hollow: Hollow?, edit rng: Rng) -> Packing {
  claim result.hand == hand and is_ready(result)

  loop {
    var packing = Packing(copy hand)
    for doll in hand.dolls {
      roomy = Mat.all
        .filter(mat => packing.nests.at(mat).has_room_for(doll))
        .filter(mat => hollow is not some(kept) or (doll == kept.doll) == (mat == kept.mat))
      _ = packing.place(doll, roomy[rng.below(roomy.size)])
    }

    if packing.empty_mats().is_empty() { return packing }
  }
}

fn promise(packing: Packing) -> F64 {
  Mat.all.sum(mat => chance_to_take_mat(packing.nests.at(mat).dolls))
}

// A nest that would lose the showdown may still win by a bluff, if its outer doll is imposing.
fn chance_to_take_mat(dolls: [Doll]) -> F64 {
  honestly = chance_against_anyone(strength(dolls))
  presence = F64(dolls.first()?.size else 0) / F64(largest_size)
  honestly + (1.0 - honestly) * 0.3 * presence * presence
}

// Roughly how often a nest of this strength beats one that nothing is known about.
pub fn chance_against_anyone(nest_strength: Int) -> F64 {
  1.0 / (1.0 + (F64(typical_strength - nest_strength) / 3.5).exp())
}
