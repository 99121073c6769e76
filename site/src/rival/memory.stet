// What the rival learns about you from earlier showdowns, where every doll was opened.
import ../rules/nest { is_bluff, strength }
import ../rules/places { Mat, Seat }
import ../rules/round { Round }
import ./characters { Rival }

// A rival's first impression counts for as much as this many of your stakes.
const first_impression = 2.0

// Trust rises each time a stake of yours turns out to have been honest, and falls with each bluff.
pub fn trust_after(past: [Round], rival: Rival) -> F64 {
  var honesty = rival.trust * first_impression, evidence = first_impression
  for round in past {
    for played in round.betting.history {
      :stake(mat, _) = played.move else continue
      if played.seat != :you { continue }
      evidence += rival.memory
      if is_remembered_as_honest(round, mat) { honesty += rival.memory }
    }
  }

  honesty / evidence
}

// How a stake of yours on this mat is remembered.
fn is_remembered_as_honest(round: Round, mat: Mat) -> Bool {
  claim result
    == (strength(round.packs.you.dolls_on(mat)) >= strength(round.packs.rival.dolls_on(mat)))

  // A stake that the table calls a bluff is never remembered as honest.
  claim if round.shared().bluffer(mat) == Seat.you { not result }

  not is_bluff(round.packs.you.dolls_on(mat), round.packs.rival.dolls_on(mat))
}
