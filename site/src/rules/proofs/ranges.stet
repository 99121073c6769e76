// Why a range holds the truth, and never widens.
part of ranges

// First, that the ends which are kept stand for every filling.

spec fn is_filled_from(nest: [Doll], shown: Glimpse, dolls: [Doll]) -> Bool {
  goes_on_from(shown, nest)
    and every depth in shown.dolls.size..nest.size { dolls.has(nest[depth]) }
}

spec fn are_filled_from(ends: Ends, shown: Glimpse, dolls: [Doll]) -> Bool {
  is_filled_from(ends.weakest, shown, dolls)
    and is_filled_from(ends.strongest, shown, dolls)
    and are_alike(ends.weakest, ends.strongest)
}

spec fn sizes_of(nest: [Doll]) -> [DollSize] { nest.map(doll => doll.size) }

spec fn are_alike(one: [Doll], other: [Doll]) -> Bool {
  sizes_of(one) == sizes_of(other) and one.last() == other.last()
}

spec fn stands_for(ends: Ends, nest: [Doll]) -> Bool {
  are_alike(ends.weakest, nest)
    and are_alike(ends.strongest, nest)
    and strength(ends.weakest) <= strength(nest) <= strength(ends.strongest)
}

spec fn is_stood_for(nest: [Doll], found: [Ends]) -> Bool {
  any ends in found { stands_for(ends, nest) }
}

// Each end is that of a shorter nest, with the doll added.
spec fn comes_from(ends: Ends, found: [Ends], doll: Doll) -> Bool {
  are_alike(ends.weakest, ends.strongest)
    and any shorter in found {
      can_take(shorter.weakest, doll) and ends.weakest == shorter.weakest + [doll]
    }
    and any shorter in found {
      can_take(shorter.strongest, doll) and ends.strongest == shorter.strongest + [doll]
    }
}

// The ends are at least as far apart as the shorter ones are with the doll added.
spec fn takes_in(ends: Ends, shorter: Ends, doll: Doll) -> Bool {
  are_alike(ends.weakest, shorter.weakest + [doll])
    and are_alike(ends.weakest, ends.strongest)
    and strength(ends.weakest) <= strength_with(shorter.weakest, doll)
    and strength(ends.strongest) >= strength_with(shorter.strongest, doll)
}

// A nest that needs the doll at `done` ends with her, since no earlier doll is smaller.
proof fn newest_doll_is_innermost(nest: [Doll], shown: Glimpse, dolls: [Doll], done: Int) {
  require is_largest_first(dolls) and 0 <= done < dolls.size
  require is_filled_from(nest, shown, dolls[..done + 1])
  claim is_filled_from(nest, shown, dolls[..done])
    or (nest.size > 0
      and nest == nest[..nest.size - 1] + [dolls[done]]
      and is_filled_from(nest[..nest.size - 1], shown, dolls[..done])
      and can_take(nest[..nest.size - 1], dolls[done]))
}

proof fn longer_is_stood_for(nest: [Doll], doll: Doll, found: [Ends], longer: [Ends]) {
  require nest.last() == doll

  spec outer = nest[..nest.size - 1]

  require is_stood_for(outer, found) and can_take(outer, doll)
  require every shorter in found {
    if can_take(shorter.weakest, doll) {
      any ends in longer { takes_in(ends, shorter, doll) }
    }
  }

  claim is_stood_for(nest, longer)

  adds_to_strength(nest, outer, doll)
  if found.first_where(shorter => stands_for(shorter, outer)) is some(shorter) {
    prove every ends in longer {
      if takes_in(ends, shorter, doll) { stands_for(ends, nest) }
    }
  }
}

// What a doll adds depends only on the one around her.
spec fn strength_with(nest: [Doll], doll: Doll) -> Int {
  around = nest.last() else return 2 * doll.size
  strength(nest) + 2 * doll.size - around.size + 3 * Int(doll.color == around.color)
}

proof fn adds_to_strength(longer: [Doll], nest: [Doll], doll: Doll) {
  require nest.size > 0 and longer == nest + [doll]
  claim strength(longer) == strength_with(nest, doll)
}

// Next, that showing more never makes more room.

spec fn has_size(dolls: [Doll], size: Int) -> Bool { dolls.any(doll => doll.size == size) }

// Size by size, as much is known to be there, and no more is possible.
spec fn tells_as_much(more: Glimpse, less: Glimpse) -> Bool {
  every size in 1..=8 {
    (not has_size(less.dolls, size) or has_size(more.dolls, size))
      and if has_size(more.dolls, size) or size < more.size_limit() {
        has_size(less.dolls, size) or size < less.size_limit()
      }
  }
}

proof fn less_leaves_room(more: OnShow, less: OnShow) {
  require every seat: Seat {
    every mat: Mat { tells_as_much(more.at(seat).at(mat), less.at(seat).at(mat)) }
  }

  claim if has_room(more) { has_room(less) }

  prove every size in 1..=8 {
    at_least(less.you, size) <= at_least(more.you, size)
      and at_most(less.you, size) >= at_most(more.you, size)
  } by {
    less_is_counted(more.you, less.you, size)
  }

  prove every size in 1..=8 {
    at_least(less.rival, size) <= at_least(more.rival, size)
      and at_most(less.rival, size) >= at_most(more.rival, size)
  } by {
    less_is_counted(more.rival, less.rival, size)
  }
}

proof fn less_is_counted(more: PerMat<Glimpse>, less: PerMat<Glimpse>, size: Int) {
  require 1 <= size <= 8 and every mat: Mat { tells_as_much(more.at(mat), less.at(mat)) }
  claim at_least(less, size) <= at_least(more, size) and at_most(less, size) >= at_most(more, size)
}

proof fn only_sizes_take_room(
  on_show: OnShow,
  owner: Seat,
  mat: Mat,
  one: List<Doll>,
  other: List<Doll>,
) {
  require are_alike(one, other) and leaves_room(on_show, owner, mat, one)
  claim leaves_room(on_show, owner, mat, other)

  prove every size: Int { has_size(one, size) == has_size(other, size) }

  less_leaves_room(supposing(on_show, owner, mat, one), supposing(on_show, owner, mat, other))
}

// A real deal has room when it's all on show, so it has when less is, and the truth could be.

fn all_open(packed: Packed) -> PerMat<Glimpse> {
  per_mat(mat => Glimpse { dolls: packed.nests.at(mat).dolls, is_complete: true })
}

proof fn sizes_add_up(nest: [Doll]) {
  require every inner in 0..nest.size {
    every outer in 0..inner { nest[inner].size < nest[outer].size }
  }

  claim every_size.sum(size => Int(has_size(nest, size))) == nest.size
  decreases nest.size

  if nest.size > 0 {
    sizes_add_up(nest[..nest.size - 1])
    prove every size: Int {
      has_size(nest, size)
        == (has_size(nest[..nest.size - 1], size) or size == nest[nest.size - 1].size)
    }

    prove not has_size(nest[..nest.size - 1], nest[nest.size - 1].size)
  }
}

proof fn has_ten_in_all(packed: Packed) {
  claim every_size.sum(size => at_least(all_open(packed), size)) == 10

  holds_ten_dolls(packed)
  prove every size: Int {
    at_least(all_open(packed), size)
      == Int(has_size(packed.dolls_on(:sun), size))
        + Int(has_size(packed.dolls_on(:moon), size))
        + Int(has_size(packed.dolls_on(:star), size))
  }

  sizes_add_up(packed.dolls_on(:sun))
  sizes_add_up(packed.dolls_on(:moon))
  sizes_add_up(packed.dolls_on(:star))
}

// Each nest that has this size has it in one of the four colors, and no doll is in two nests.
proof fn four_at_most(round: Round, size: DollSize) {
  claim at_least(all_open(round.packs.you), size) + at_least(all_open(round.packs.rival), size) <= 4

  counted_by_color(round.packs.you, size)
  counted_by_color(round.packs.rival, size)
}

proof fn counted_by_color(packed: Packed, size: DollSize) {
  claim at_least(all_open(packed), size)
    <= Color.all.count(color => packed.hand.dolls.has(Doll { size, color }))
}

proof fn the_deal_has_room(round: Round) {
  spec (yours, theirs) = (all_open(round.packs.you), all_open(round.packs.rival))
  claim has_room(Both { you: yours, rival: theirs })

  has_ten_in_all(round.packs.you)
  has_ten_in_all(round.packs.rival)
  prove every size in 1..=8 { at_least(yours, size) + at_least(theirs, size) <= 4 } by {
    four_at_most(round, size)
  }

  ten_each_have_room(yours, theirs)
}

proof fn ten_each_have_room(yours: PerMat<Glimpse>, theirs: PerMat<Glimpse>) {
  require every_size.sum(size => at_least(yours, size)) == 10
    and every_size.sum(size => at_least(theirs, size)) == 10
  require every size in 1..=8 { at_least(yours, size) + at_least(theirs, size) <= 4 }
  require every mat: Mat { yours.at(mat).is_complete and theirs.at(mat).is_complete }
  claim has_room(Both { you: yours, rival: theirs })

  prove every size in 1..=8 { at_most(yours, size) == at_least(yours, size) }
  prove every size in 1..=8 { at_most(theirs, size) == at_least(theirs, size) }
}

proof fn is_in_one_nest(round: Round, owner: Seat, mat: Mat, doll: Doll) {
  require round.packs.at(owner).dolls_on(mat).has(doll)
  claim not is_in_another_nest(round.shared().nests, owner, mat, doll)

  prove every other: Mat { not round.packs.at(owner.other()).dolls_on(other).has(doll) }
  prove every other: Mat {
    other == mat or not round.packs.at(owner).dolls_on(other).has(doll)
  }

  prove every seat: Seat {
    every other: Mat {
      round.shared().nests.at(seat).at(other) == round.glimpse(seat, other)
    }
  }

  prove every seat: Seat {
    every other: Mat {
      if round.glimpse(seat, other).dolls.has(doll) {
        round.packs.at(seat).dolls_on(other).has(doll)
      }
    }
  }
}

// `more` is the same nest as `less`, opened at least as far.
spec fn is_further_open(more: Glimpse, less: Glimpse) -> Bool {
  goes_on_from(less, more.dolls)
    and (more.is_complete or not less.is_complete)
    and less.dolls.size > 0
}

proof fn further_tells_as_much(more: Glimpse, less: Glimpse, whole: [Doll]) {
  require every inner in 0..whole.size {
    every outer in 0..inner { whole[inner].size < whole[outer].size }
  }

  require whole.starts_with(more.dolls) and is_further_open(more, less)
  claim tells_as_much(more, less)
}

proof fn the_truth_could_be(round: Round, owner: Seat, mat: Mat) {
  claim could_be(round.shared().nests, owner, mat, round.packs.at(owner).dolls_on(mat))

  the_deal_has_room(round)
  spec open = Both { you: all_open(round.packs.you), rival: all_open(round.packs.rival) }
  spec nest = round.packs.at(owner).dolls_on(mat)
  prove every seat: Seat {
    every other: Mat {
      tells_as_much(open.at(seat).at(other), round.glimpse(seat, other))
    }
  } by {
    further_tells_as_much(
      open.at(seat).at(other),
      round.glimpse(seat, other),
      round.packs.at(seat).dolls_on(other),
    )
  }

  prove every doll in nest {
    not is_in_another_nest(round.shared().nests, owner, mat, doll)
  } by {
    is_in_one_nest(round, owner, mat, doll)
  }

  less_leaves_room(open, supposing(round.shared().nests, owner, mat, nest))
}

// Last, that whatever a nest could be after a move, it could have been before.

spec fn shows_more(more: OnShow, less: OnShow) -> Bool {
  every seat: Seat {
    every mat: Mat {
      is_further_open(more.at(seat).at(mat), less.at(seat).at(mat))
        and tells_as_much(more.at(seat).at(mat), less.at(seat).at(mat))
    }
  }
}

proof fn a_move_shows_more(before: Round, after: Round, mover: Seat, move: Move) {
  require has_made_move(before, after, mover, move) and identical(before.packs, after.packs)
  claim shows_more(after.shared().nests, before.shared().nests)

  prove every seat: Seat {
    every mat: Mat {
      before.shared().nests.at(seat).at(mat) == before.glimpse(seat, mat)
        and after.shared().nests.at(seat).at(mat) == after.glimpse(seat, mat)
    }
  }

  prove every seat: Seat {
    every mat: Mat {
      is_further_open(after.glimpse(seat, mat), before.glimpse(seat, mat))
    }
  }

  prove every seat: Seat {
    every mat: Mat {
      tells_as_much(after.glimpse(seat, mat), before.glimpse(seat, mat))
    }
  } by {
    further_tells_as_much(
      after.glimpse(seat, mat),
      before.glimpse(seat, mat),
      after.packs.at(seat).dolls_on(mat),
    )
  }
}

proof fn could_be_before(more: OnShow, less: OnShow, owner: Seat, mat: Mat, nest: List<Doll>) {
  require shows_more(more, less) and could_be(more, owner, mat, nest)
  require every doll in more.at(owner).at(mat).dolls {
    not is_in_another_nest(less, owner, mat, doll)
  }

  claim could_be(less, owner, mat, nest)

  prove every doll: Doll {
    if is_in_another_nest(less, owner, mat, doll) { is_in_another_nest(more, owner, mat, doll) }
  } by {
    stays_on_show(more, less, owner, mat, doll)
  }

  less_leaves_room(supposing(more, owner, mat, nest), supposing(less, owner, mat, nest))
}

proof fn stays_on_show(more: OnShow, less: OnShow, owner: Seat, mat: Mat, doll: Doll) {
  require every seat: Seat {
    every other: Mat {
      more.at(seat).at(other).dolls.starts_with(less.at(seat).at(other).dolls)
    }
  }

  claim if is_in_another_nest(less, owner, mat, doll) { is_in_another_nest(more, owner, mat, doll) }
}
