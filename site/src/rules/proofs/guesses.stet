// Why `guesses` misses no filling.
part of guesses

// At most `most` of these dolls, each smaller than the limit and than those before her.
spec fn is_run_of(run: [Doll], dolls: [Doll], limit: Int, most: Int) -> Bool {
  run.size <= most and descends_from(limit, run) and every doll in run { dolls.has(doll) }
}

spec fn descends_from(limit: Int, run: [Doll]) -> Bool {
  every inner in 0..run.size {
    run[inner].size < limit and every outer in 0..inner { run[inner].size < run[outer].size }
  }
}

spec fn can_extend(run: [Doll], doll: Doll, limit: Int, most: Int) -> Bool {
  run.size < most and doll.size < (run.last()?.size else limit)
}

// A run that needs the doll at `done` ends with her, since no earlier doll is smaller.
proof fn newest_doll_is_last(run: [Doll], dolls: [Doll], done: Int, limit: Int, most: Int) {
  require is_largest_first(dolls) and 0 <= done < dolls.size
  require is_run_of(run, dolls[..done + 1], limit, most)
  claim is_run_of(run, dolls[..done], limit, most)
    or (run.size > 0
      and run == run[..run.size - 1] + [dolls[done]]
      and is_run_of(run[..run.size - 1], dolls[..done], limit, most)
      and can_extend(run[..run.size - 1], dolls[done], limit, most))
}

spec fn of_size(dolls: [Doll], size: Int) -> Int { dolls.count(doll => doll.size == size) }

spec fn is_in_supply(taken: [Doll], supply: [Int]) -> Bool {
  supply.size == largest_size
    and every size in 1..largest_size { of_size(taken, size) <= supply[size] }
}

// How many dolls smaller than `size` the two other nests could hide. Each takes one of a size.
spec fn room_below(size: Int, supply: [Int], taken: [Doll], limits: [Int]) -> Int {
  require size <= supply.size
  claim if is_in_supply(taken, supply) { result >= 0 }
  decreases size

  if size <= 1 { return 0 }
  spare = supply[size - 1] - of_size(taken, size - 1)
  room_below(size - 1, supply, taken, limits) + min(spare, limits.count(limit => size - 1 < limit))
}

// There's a way to hide each number of dolls up to `room`, and no way to hide more.
spec fn counts_up_to(ways: [Int], room: Int) -> Bool {
  every n in 0..ways.size { ways[n] >= 0 and (ways[n] > 0) == (n <= room) }
}

// A size adds room for as many dolls as are spare, up to one for each nest.
proof fn one_more_size(ways: [Int], room: Int, spare: Int, nests: Int, n: Int) {
  require counts_up_to(ways, room) and room >= 0 and spare >= 0 and 0 <= nests <= 2
  require 1 <= n < ways.size

  spec with_one = ways[n - 1] * spare * nests
  spec with_two = if nests == 2 and n >= 2 { ways[n - 2] * spare * (spare - 1) } else { 0 }
  claim with_one >= 0 and with_two >= 0
  claim (ways[n] + with_one + with_two > 0) == (n <= room + min(spare, nests))
}

// With `taken` in one nest, the rest of the hidden dolls fit in the other two.
spec fn leaves_room(taken: [Doll], hidden_count: Int, supply: [Int], limits: [Int]) -> Bool {
  is_in_supply(taken, supply)
    and hidden_count - taken.size <= room_below(largest_size, supply, taken, limits)
}

// The part of the nest that isn't on show.
spec fn hidden(sight: Sight, theirs: Packed, mat: Mat) -> [Doll] {
  nest = theirs.dolls_on(mat)
  nest[min(sight.theirs(mat).dolls.size, nest.size)..]
}

spec fn has_the_unseen(dolls: [Doll], sight: Sight) -> Bool {
  every doll: Doll {
    dolls.has(doll)
      == (not sight.own.hand.dolls.has(doll)
        and every mat: Mat { not sight.theirs(mat).dolls.has(doll) })
  }
}

proof fn hidden_part_fits(sight: Sight, theirs: Packed, mat: Mat, unseen: [Doll]) {
  require could_face(sight, theirs) and has_the_unseen(unseen, sight)
  claim sight.theirs(mat).dolls + hidden(sight, theirs, mat) == theirs.dolls_on(mat)
  claim descends_from(sight.theirs(mat).size_limit(), hidden(sight, theirs, mat))
  claim every doll in hidden(sight, theirs, mat) { unseen.has(doll) }
}

proof fn hidden_parts_add_up(sight: Sight, theirs: Packed) {
  require could_face(sight, theirs)
  claim sight.hidden_count()
    == hidden(sight, theirs, :sun).size
      + hidden(sight, theirs, :moon).size
      + hidden(sight, theirs, :star).size

  holds_ten_dolls(theirs)
}

// The hidden dolls are all different, so there are no more of a size than are unseen.
proof fn none_is_hidden_twice(sight: Sight, theirs: Packed, unseen: [Doll], size: Int) {
  require could_face(sight, theirs) and has_the_unseen(unseen, sight)

  spec (sun, moon, star) =
    (hidden(sight, theirs, :sun), hidden(sight, theirs, :moon), hidden(sight, theirs, :star))
  claim of_size(sun, size) + of_size(moon, size) + of_size(star, size) <= of_size(unseen, size)

  no_more_of_a_size(sun + moon + star, unseen, size)
}

proof fn no_more_of_a_size(some_dolls: [Doll], dolls: [Doll], size: Int) {
  require some_dolls.all_distinct(doll => doll) and every doll in some_dolls { dolls.has(doll) }
  claim of_size(some_dolls, size) <= of_size(dolls, size)

  pigeonhole(
    some_dolls.filter(doll => doll.size == size),
    doll => doll,
    dolls.filter(doll => doll.size == size),
  )
}

proof fn one_of_a_size_at_most(run: [Doll], limit: Int, size: Int) {
  require descends_from(limit, run)
  claim of_size(run, size) <= Int(size < limit)
}

// Two nests that hide these runs need no more room than there is, size by size.
proof fn two_runs_have_room(
  one: [Doll],
  two: [Doll],
  size: Int,
  supply: [Int],
  taken: [Doll],
  limits: [Int],
) {
  require supply.size == largest_size and 1 <= size <= largest_size and limits.size == 2
  require descends_from(limits[0], one) and descends_from(limits[1], two)
  require every each_size in 1..largest_size {
    of_size(taken, each_size) + of_size(one, each_size) + of_size(two, each_size)
      <= supply[each_size]
  }

  claim one.count(doll => doll.size < size) + two.count(doll => doll.size < size)
    <= room_below(size, supply, taken, limits)
  decreases size

  if size > 1 {
    two_runs_have_room(one, two, size - 1, supply, taken, limits)

    // The newest size adds one doll at most to the first run. The prover finds the same of the
    // second by itself.
    one_of_a_size_at_most(one, limits[0], size - 1)
    count_one_size_more(one, size)
  }
}

proof fn count_one_size_more(dolls: [Doll], size: Int) {
  claim dolls.count(doll => doll.size < size)
    == dolls.count(doll => doll.size < size - 1) + of_size(dolls, size - 1)
}

spec fn other_mats(mat: Mat) -> (Mat, Mat) {
  match mat {
    :sun => (:moon, :star)
    :moon => (:sun, :star)
    :star => (:sun, :moon)
  }
}

proof fn the_rest_has_room(
  sight: Sight,
  theirs: Packed,
  mat: Mat,
  unseen: [Doll],
  supply: [Int],
  limits: [Int],
) {
  (left, right) = (other_mats(mat).0, other_mats(mat).1)

  require could_face(sight, theirs) and has_the_unseen(unseen, sight)
  require supply.size == largest_size
    and every size in 1..largest_size { supply[size] == of_size(unseen, size) }
  require limits == [sight.theirs(left).size_limit(), sight.theirs(right).size_limit()]

  claim leaves_room(hidden(sight, theirs, mat), sight.hidden_count(), supply, limits)

  (taken, one, two) =
    (hidden(sight, theirs, mat), hidden(sight, theirs, left), hidden(sight, theirs, right))
  hidden_parts_add_up(sight, theirs)
  prove every size in 1..largest_size {
    of_size(taken, size) + of_size(one, size) + of_size(two, size) <= supply[size]
  } by {
    none_is_hidden_twice(sight, theirs, unseen, size)
  }

  two_runs_have_room(one, two, largest_size, supply, taken, limits)
  prove one.count(doll => doll.size < largest_size) == one.size
  prove two.count(doll => doll.size < largest_size) == two.size
}
