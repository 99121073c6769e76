// How weak and how strong a nest could be, going only by the dolls that both players have seen.
// `guesses` also rules out one player's hidden dolls, so its range would give those away.
import ./dolls { Doll, DollSize, full_set, hand_size }
import ./nest { strength }
import ./places { Both, Mat, PerMat, Seat, per_mat }
import ./sight { Glimpse }

const every_size: List<Int> = [1, 2, 3, 4, 5, 6, 7, 8]
const dolls_of_a_size = 4

pub data StrengthRange { lowest: Int, highest: Int }

// What's on show of all six nests.
pub type OnShow = Both<PerMat<Glimpse>>

// This is none only if no deal could have put these dolls on show.
pub fn strength_range(on_show: OnShow, owner: Seat, mat: Mat) -> StrengthRange? {
  spare = full_set.filter(doll => not is_in_another_nest(on_show, owner, mat, doll))
  var strengths = List<Int>()
  for ends in ends_of_fillings(on_show.at(owner).at(mat), spare) {
    if has_room(supposing(on_show, owner, mat, ends.weakest)) {
      strengths.extend([strength(ends.weakest), strength(ends.strongest)])
    }
  }

  StrengthRange { lowest: try strengths.min(), highest: try strengths.max() }
}

fn is_in_another_nest(on_show: OnShow, owner: Seat, mat: Mat, doll: Doll) -> Bool {
  Mat.all.any(
    other => on_show.at(owner.other()).at(other).dolls.has(doll)
      or (other != mat and on_show.at(owner).at(other).dolls.has(doll))
  )
}

// The weakest and the strongest of some nests that have the same sizes and the same innermost doll.
// Those leave the same room for the other nests, and gain the same from each doll that's added, so
// the ones in between don't matter. That makes at most 509 of these, for up to 78,125 fillings.
data Ends { weakest: List<Doll>, strongest: List<Doll> }

// Fills the nest from these dolls. They come largest first, so each is only tried at the inner end.
fn ends_of_fillings(shown: Glimpse, dolls: [Doll]) -> List<Ends> {
  var found: List<Ends> = [Ends { weakest: shown.dolls, strongest: shown.dolls }]
  if shown.is_complete { return found }
  for doll in dolls { found.append(with_innermost(found, doll)) }
  found
}

// Puts the doll in each of these nests that she fits.
fn with_innermost(found: [Ends], doll: Doll) -> List<Ends> {
  var by_sizes = Map<List<DollSize>, Ends>()
  for shorter in found {
    if not can_take(shorter.weakest, doll) { continue }
    (weakest, strongest) = (shorter.weakest + [doll], shorter.strongest + [doll])
    edit ends = by_sizes.get_or_insert(sizes(weakest), Ends { weakest, strongest })
    if strength(weakest) < strength(ends.weakest) { ends.weakest = weakest }
    if strength(strongest) > strength(ends.strongest) { ends.strongest = strongest }
  }

  by_sizes.values()
}

fn can_take(nest: [Doll], doll: Doll) -> Bool { doll.size < (nest.last()?.size else 1) }

fn sizes(nest: [Doll]) -> List<DollSize> { nest.map(doll => doll.size) }

// What would be on show if this nest were opened all the way, and had these dolls.
fn supposing(on_show: OnShow, owner: Seat, mat: Mat, nest: [Doll]) -> OnShow {
  var supposed = on_show
  supposed.at(owner).at(mat) = Glimpse { dolls: nest.list(), is_complete: true }
  supposed
}

// Whether the dolls that aren't on show could bring both players up to just ten. They draw on one
// set, so there have to be enough for each alone, and for both at once.
fn has_room(on_show: OnShow) -> Bool {
  (yours, theirs) = (on_show.you, on_show.rival)
  has_room_alone(yours, theirs)
    and has_room_alone(theirs, yours)
    and every_size.sum(size => min(at_most(yours, size) + at_most(theirs, size), dolls_of_a_size))
      >= 2 * hand_size
}

fn has_room_alone(own: PerMat<Glimpse>, other: PerMat<Glimpse>) -> Bool {
  every_size.sum(size => at_least(own, size))
    <= hand_size
    <= every_size.sum(size => min(at_most(own, size), dolls_of_a_size - at_least(other, size)))
}

// How many dolls of this size a player is known to have, and how many they could have.
fn at_least(nests: PerMat<Glimpse>, size: Int) -> Int {
  Mat.all.count(mat => nests.at(mat).dolls.any(doll => doll.size == size))
}

fn at_most(nests: PerMat<Glimpse>, size: Int) -> Int {
  Mat.all.count(
    mat => size < nests.at(mat).size_limit() or nests.at(mat).dolls.any(doll => doll.size == size)
  )
}
