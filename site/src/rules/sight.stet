// What one player can see of a round.
import ./betting { Betting, Move }
import ./dolls { Doll }
import ./packing { Packed }
import ./places { PerMat, Seat }

// The part of a nest that's on show, from the outside in. It's complete once the last of those
// dolls is known to be empty.
pub data Glimpse { dolls: List<Doll>, is_complete: Bool }

// Whatever is still hidden in the nest has to be smaller than this.
pub fn Glimpse.size_limit(self) -> Int {
  if @is_complete { 1 } else { @dolls.last()?.size else 1 }
}

// The rival chooses moves from one of these and nothing else, so it can't peek.
pub data Sight {
  seat: Seat,
  betting: Betting,
  own: Packed,
  own_on_show: PerMat<Glimpse>,
  theirs: PerMat<Glimpse>,
}

pub fn Sight.allows(self, move: Move) -> Bool {
  if move is :open(mat) and @theirs.at(mat).is_complete { return false }
  @betting.allows(@seat, move)
}
