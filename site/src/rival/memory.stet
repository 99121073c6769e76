// What the rival learns about you from earlier showdowns, where every doll was opened.
import ../rules/nest { strength }
import ../rules/round { Round }
import ./characters { Rival }
import ./packer { typical_strength }

// A rival's first impression counts for as much as this many of your stakes.
const first_impression = 2.0

// Trust rises each time you turn out to have staked on a good nest, and falls with each bluff.
pub fn trust_after(past: [Round], rival: Rival) -> F64 {
  var honesty = rival.trust * first_impression, evidence = first_impression
  for round in past {
    for played in round.betting.history {
      :stake(mat, _) = played.move else continue
      if played.seat != :you { continue }
      evidence += rival.memory
      if strength(round.packs.you.dolls_on(mat)) >= typical_strength { honesty += rival.memory }
    }
  }

  honesty / evidence
}
