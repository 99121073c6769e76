// How weak and how strong a nest could be, going only by the dolls that both players have seen.
// `guesses` also rules out one player's hidden dolls, so its range would give those away.
import ./betting { Move }
import ./dolls { Color, Doll, DollSize, full_set, hand_size, is_largest_first, the_set_is_whole }
import ./nest { strength }
import ./packing { Packed, holds_ten_dolls }
import ./places { Both, Mat, PerMat, Seat, per_mat }
import ./round { Round, has_made_move }
import ./sight { Glimpse }

part proofs/ranges

const every_size: List<Int> = [1, 2, 3, 4, 5, 6, 7, 8]
const dolls_of_a_size = 4

pub data StrengthRange { lowest: Int, highest: Int }

// What's on show of all six nests.
pub type OnShow = Both<PerMat<Glimpse>>

// For all that's on show, the nest could have these dolls.
spec fn could_be(on_show: OnShow, owner: Seat, mat: Mat, nest: [Doll]) -> Bool {
  shown = on_show.at(owner).at(mat)
  goes_on_from(shown, nest)
    and every depth in shown.dolls.size..nest.size {
      not is_in_another_nest(on_show, owner, mat, nest[depth])
    }
    and leaves_room(on_show, owner, mat, nest)
}

spec fn could_have(on_show: OnShow, owner: Seat, mat: Mat, wanted: Int) -> Bool {
  any nest: List<Doll> {
    could_be(on_show, owner, mat, nest) and strength(nest) == wanted
  }
}

// The nest begins with the dolls on show, and each of the rest is smaller than the one around her.
spec fn goes_on_from(shown: Glimpse, nest: [Doll]) -> Bool {
  nest.starts_with(shown.dolls) and every depth in shown.dolls.size..nest.size {
    not shown.is_complete and depth > 0 and nest[depth].size < nest[depth - 1].size
  }
}

// This is none only if no deal could have put these dolls on show.
pub fn strength_range(on_show: OnShow, owner: Seat, mat: Mat) -> StrengthRange? {
  claim every nest: List<Doll> {
    if could_be(on_show, owner, mat, nest) {
      result is some(range) and range.lowest <= strength(nest) <= range.highest
    }
  }

  // It's no wider than it has to be.
  claim if result is some(range) {
    could_have(on_show, owner, mat, range.lowest) and could_have(on_show, owner, mat, range.highest)
  }

  proof the_set_is_whole()
  spare = full_set.filter(doll => not is_in_another_nest(on_show, owner, mat, doll))
  found = ends_of_fillings(on_show.at(owner).at(mat), spare)
  var strengths = List<Int>()
  for done, ends in found {
    invariant every each_strength in strengths { could_have(on_show, owner, mat, each_strength) }
    invariant every earlier in found[..done] {
      if leaves_room(on_show, owner, mat, earlier.weakest) {
        strengths.has(strength(earlier.weakest)) and strengths.has(strength(earlier.strongest))
      }
    }

    if leaves_room(on_show, owner, mat, ends.weakest) {
      proof only_sizes_take_room(on_show, owner, mat, ends.weakest, ends.strongest)
      prove could_be(on_show, owner, mat, ends.weakest)
        and could_be(on_show, owner, mat, ends.strongest)
      strengths.extend([strength(ends.weakest), strength(ends.strongest)])
    }
  }

  prove every nest: List<Doll> {
    if could_be(on_show, owner, mat, nest) {
      any ends in found {
        stands_for(ends, nest) and leaves_room(on_show, owner, mat, ends.weakest)
      }
    }
  } by {
    prove is_filled_from(nest, on_show.at(owner).at(mat), spare)
    if found.first_where(ends => stands_for(ends, nest)) is some(ends) {
      only_sizes_take_room(on_show, owner, mat, nest, ends.weakest)
    }
  }

  StrengthRange { lowest: try strengths.min(), highest: try strengths.max() }
}

// At any moment of a round, each nest has a range, and its true strength is within it.
pub proof fn the_truth_is_in_range(round: Round, owner: Seat, mat: Mat) {
  claim if strength_range(round.shared().nests, owner, mat) returns found {
    found is some(range)
      and range.lowest <= strength(round.packs.at(owner).dolls_on(mat)) <= range.highest
  }

  the_truth_could_be(round, owner, mat)
}

// No move widens a range, and only an opening changes one.
pub proof fn no_move_widens_a_range(
  before: Round,
  after: Round,
  seat: Seat,
  move: Move,
  owner: Seat,
  mat: Mat,
) {
  require has_made_move(before, after, seat, move) and identical(before.packs, after.packs)
  claim if strength_range(before.shared().nests, owner, mat) returns some(earlier)
      and strength_range(after.shared().nests, owner, mat) returns some(later) {
    earlier.lowest <= later.lowest
      and later.highest <= earlier.highest
      and (move is :open(_) or later == earlier)
  }

  (less, more) = (before.shared().nests, after.shared().nests)
  prove move is :open(_) or more == less
  a_move_shows_more(before, after, seat, move)
  prove every doll in more.at(owner).at(mat).dolls {
    not is_in_another_nest(less, owner, mat, doll)
  } by {
    is_in_one_nest(before, owner, mat, doll)
  }

  prove every nest: List<Doll> {
    if could_be(more, owner, mat, nest) { could_be(less, owner, mat, nest) }
  } by {
    could_be_before(more, less, owner, mat, nest)
  }
}

fn is_in_another_nest(on_show: OnShow, owner: Seat, mat: Mat, doll: Doll) -> Bool {
  Mat.all.any(
    other => on_show.at(owner.other()).at(other).dolls.has(doll)
      or (other != mat and on_show.at(owner).at(other).dolls.has(doll))
  )
}

// The weakest and the strongest of some nests that have the same sizes and the same innermost doll.
// Those leave the same room for the other nests, and gain the same from each doll that's added, so
// the ones in between don't matter. That makes at most 509 of these, for up to 78,125 fillings.
data Ends { weakest: List<Doll>, strongest: List<Doll> }

// Fills the nest from these dolls. They come largest first, so each is only tried at the inner end.
fn ends_of_fillings(shown: Glimpse, dolls: [Doll]) -> List<Ends> {
  proved require is_largest_first(dolls)
  claim every ends in result { are_filled_from(ends, shown, dolls) }
  claim every nest: List<Doll> {
    if is_filled_from(nest, shown, dolls) { is_stood_for(nest, result) }
  }

  var found: List<Ends> = [Ends { weakest: shown.dolls, strongest: shown.dolls }]
  if shown.is_complete { return found }
  for done, doll in dolls {
    invariant every ends in found { are_filled_from(ends, shown, dolls) }
    invariant every nest: List<Doll> {
      if is_filled_from(nest, shown, dolls[..done]) { is_stood_for(nest, found) }
    }

    longer = with_innermost(found, doll)

    prove every nest: List<Doll> {
      if is_filled_from(nest, shown, dolls[..done + 1]) { is_stood_for(nest, found + longer) }
    } by {
      newest_doll_is_innermost(nest, shown, dolls, done)
      if not is_filled_from(nest, shown, dolls[..done]) {
        longer_is_stood_for(nest, doll, found, longer)
      }
    }

    found.append(longer)
  }

  found
}

// Puts the doll in each of these nests that she fits.
fn with_innermost(found: [Ends], doll: Doll) -> List<Ends> {
  proved require every ends in found { are_alike(ends.weakest, ends.strongest) }
  claim every ends in result { comes_from(ends, found, doll) }
  claim every shorter in found {
    if can_take(shorter.weakest, doll) {
      any ends in result { takes_in(ends, shorter, doll) }
    }
  }

  var by_sizes = Map<List<DollSize>, Ends>()
  for done, shorter in found {
    invariant every key, ends in by_sizes {
      key == sizes_of(ends.weakest) and comes_from(ends, found, doll)
    }

    invariant every earlier in found[..done] {
      if can_take(earlier.weakest, doll) {
        by_sizes.get(sizes_of(earlier.weakest + [doll])) is some(ends)
          and takes_in(ends, earlier, doll)
      }
    }

    if not can_take(shorter.weakest, doll) { continue }
    (weakest, strongest) = (shorter.weakest + [doll], shorter.strongest + [doll])
    proof adds_to_strength(weakest, shorter.weakest, doll)
    proof adds_to_strength(strongest, shorter.strongest, doll)
    edit ends = by_sizes.get_or_insert(sizes(weakest), Ends { weakest, strongest })
    if strength(weakest) < strength(ends.weakest) { ends.weakest = weakest }
    if strength(strongest) > strength(ends.strongest) { ends.strongest = strongest }
  }

  by_sizes.values()
}

fn can_take(nest: [Doll], doll: Doll) -> Bool { doll.size < (nest.last()?.size else 1) }

fn sizes(nest: [Doll]) -> List<DollSize> { nest.map(doll => doll.size) }

fn leaves_room(on_show: OnShow, owner: Seat, mat: Mat, nest: [Doll]) -> Bool {
  has_room(supposing(on_show, owner, mat, nest))
}

// What would be on show if this nest were opened all the way, and had these dolls.
fn supposing(on_show: OnShow, owner: Seat, mat: Mat, nest: [Doll]) -> OnShow {
  var supposed = on_show
  supposed.at(owner).at(mat) = Glimpse { dolls: nest.list(), is_complete: true }
  supposed
}

// Whether the dolls that aren't on show could bring both players up to just ten. They draw on one
// set, so there have to be enough for each alone, and for both at once.
fn has_room(on_show: OnShow) -> Bool {
  (yours, theirs) = (on_show.you, on_show.rival)
  has_room_alone(yours, theirs)
    and has_room_alone(theirs, yours)
    and every_size.sum(size => min(at_most(yours, size) + at_most(theirs, size), dolls_of_a_size))
      >= 2 * hand_size
}

fn has_room_alone(own: PerMat<Glimpse>, other: PerMat<Glimpse>) -> Bool {
  every_size.sum(size => at_least(own, size))
    <= hand_size
    <= every_size.sum(size => min(at_most(own, size), dolls_of_a_size - at_least(other, size)))
}

// How many dolls of this size a player is known to have, and how many they could have.
fn at_least(nests: PerMat<Glimpse>, size: Int) -> Int {
  Mat.all.count(mat => nests.at(mat).dolls.any(doll => doll.size == size))
}

fn at_most(nests: PerMat<Glimpse>, size: Int) -> Int {
  Mat.all.count(
    mat => size < nests.at(mat).size_limit() or nests.at(mat).dolls.any(doll => doll.size == size)
  )
}
