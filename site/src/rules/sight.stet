// What can be seen of a round: what both players know, and what one of them knows besides.
import ./betting { Betting, Move }
import ./dolls { Doll, full_set, hand_size, is_largest_first, the_set_is_whole }
import ./nest { is_bluff }
import ./packing { Packed }
import ./places { Both, Mat, PerMat, Seat }

// The part of a nest that's on show, from the outside in. It's complete once the last of those
// dolls is known to be empty.
pub data Glimpse { dolls: List<Doll>, is_complete: Bool }

// Whatever is still hidden in the nest has to be smaller than this.
pub fn Glimpse.size_limit(self) -> Int {
  if @is_complete { 1 } else { @dolls.min_by(doll => doll.size)?.size else 1 }
}

// What both players know of a round. It has no hidden doll in it.
pub data Shared { betting: Betting, nests: Both<PerMat<Glimpse>> }

// Every move can be judged from what both players know.
pub fn Shared.allows(self, seat: Seat, move: Move) -> Bool {
  spec has_nothing_to_show = move is :open(mat) and @nests.at(seat.other()).at(mat).is_complete
  claim result == (@betting.allows(seat, move) and not has_nothing_to_show)

  if move is :open(mat) and @nests.at(seat.other()).at(mat).is_complete { return false }
  @betting.allows(seat, move)
}

// Whoever made a stronger nest fold on this mat, once that can be seen.
pub fn Shared.bluffer(self, mat: Mat) -> Seat? {
  some(:folded(folder)) = @betting.pots.at(mat).ending else return none
  staked_on = @nests.at(folder.other()).at(mat)
  folded = @nests.at(folder).at(mat)
  if not staked_on.is_complete or not folded.is_complete { return none }
  if is_bluff(staked_on.dolls, folded.dolls) { folder.other() } else { none }
}

// What one player knows, which adds their own nests. It's what you see against a rival, what a
// friend sees in a secret look, and all that a rival chooses its moves from.
pub data Sight { shared: Shared, seat: Seat, own: Packed }

pub fn Sight.theirs(self, mat: Mat) -> read Glimpse { @shared.nests.at(@seat.other()).at(mat) }

pub fn Sight.own_on_show(self, mat: Mat) -> read Glimpse { @shared.nests.at(@seat).at(mat) }

pub fn Sight.allows(self, move: Move) -> Bool { @shared.allows(@seat, move) }

// Whether this doll is on show in one of the other player's nests.
pub fn Sight.has_seen(self, doll: Doll) -> Bool { Mat.all.any(mat => @theirs(mat).dolls.has(doll)) }

// The dolls that are either hiding in the other player's nests or still in the box, largest first.
pub fn Sight.unseen(self) -> List<Doll> {
  claim every doll: Doll {
    result.has(doll)
      == (not @own.hand.dolls.has(doll) and every mat: Mat { not @theirs(mat).dolls.has(doll) })
  }

  claim is_largest_first(result)

  proof the_set_is_whole()
  full_set.filter(doll => not @own.hand.dolls.has(doll) and not @has_seen(doll))
}

// How many of the other player's dolls aren't on show yet.
pub fn Sight.hidden_count(self) -> Int { hand_size - Mat.all.sum(mat => @theirs(mat).dolls.size) }

// The unseen dolls that one of the other player's nests could still hold.
pub fn Sight.could_be_hiding(self) -> List<Doll> {
  if @hidden_count() == 0 { return [] }
  @unseen().filter(doll => Mat.all.any(mat => doll.size < @theirs(mat).size_limit()))
}
