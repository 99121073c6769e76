// What could still be hiding in a nest. The rival thinks with this, and the page draws it for you.
import ./dolls { Doll, is_largest_first, largest_size }
import ./packing { Packed, holds_ten_dolls }
import ./places { Mat, Seat }
import ./round { Round }
import ./sight { Glimpse, Sight }

part proofs/guesses

// One filling of a nest's hidden part, from the outside in. `ways` is how many ways the rest of
// that player's hidden dolls could then be packed in the other two nests.
pub data Guess { inside: List<Doll>, ways: Int }

// The hidden dolls are smaller than every doll on show, and each is smaller than those around it.
spec fn fits_inside(glimpse: Glimpse, inside: [Doll]) -> Bool {
  every depth in 0..inside.size {
    not glimpse.is_complete
      and every shown in glimpse.dolls { inside[depth].size < shown.size }
      and every outer in 0..depth { inside[depth].size < inside[outer].size }
  }
}

// For all that the player can see, these could be the other player's nests.
pub spec fn could_face(sight: Sight, theirs: Packed) -> Bool {
  every doll in theirs.hand.dolls { not sight.own.hand.dolls.has(doll) } and every mat: Mat {
    shown = sight.theirs(mat)
    shown.dolls.size > 0
      and theirs.dolls_on(mat).starts_with(shown.dolls)
      and (not shown.is_complete or theirs.dolls_on(mat) == shown.dolls)
  }
}

// Every filling of the other player's nest on this mat that agrees with what's been seen.
pub fn guesses(sight: Sight, mat: Mat) -> List<Guess> {
  claim every guess in result { fits_inside(sight.theirs(mat), guess.inside) }
  claim every guess in result {
    every doll in guess.inside {
      not sight.own.hand.dolls.has(doll)
        and every other: Mat { not sight.theirs(other).dolls.has(doll) }
    }
  }

  // No filling is missed.
  claim every theirs: Packed {
    if could_face(sight, theirs) {
      any guess in result {
        sight.theirs(mat).dolls + guess.inside == theirs.dolls_on(mat)
      }
    }
  }

  claim every guess in result { guess.ways > 0 }

  unseen = sight.unseen()
  hidden_count = sight.hidden_count()
  others = Mat.all.filter(other => other != mat).map(other => sight.theirs(other).size_limit())
  supply = List.filled_by(largest_size, size => unseen.count(doll => doll.size == size))
  var found = List<Guess>()
  runs = fillings(sight.theirs(mat), unseen, hidden_count)
  for done, inside in runs {
    invariant every run in runs[..done] {
      if leaves_room(run, hidden_count, supply, others) {
        any guess in found { guess.inside == run }
      }
    }

    ways = ways_to_hide(hidden_count - inside.size, supply, inside, others)
    if ways > 0 { found.push(Guess { inside, ways }) }
  }

  prove every theirs: Packed {
    if could_face(sight, theirs) {
      runs.has(hidden(sight, theirs, mat))
        and leaves_room(hidden(sight, theirs, mat), hidden_count, supply, others)
        and sight.theirs(mat).dolls + hidden(sight, theirs, mat) == theirs.dolls_on(mat)
    }
  } by {
    hidden_part_fits(sight, theirs, mat, unseen)
    hidden_parts_add_up(sight, theirs)
    the_rest_has_room(sight, theirs, mat, unseen, supply, others)
  }

  found
}

// At any moment of a round, what's really in a nest is among the other player's guesses.
pub proof fn the_truth_is_guessed(round: Round, seat: Seat, mat: Mat) {
  claim could_face(round.sight(seat), round.packs.at(seat.other()))
  claim if guesses(round.sight(seat), mat) returns found {
    any guess in found {
      round.glimpse(seat.other(), mat).dolls + guess.inside
        == round.packs.at(seat.other()).dolls_on(mat)
    }
  }
}

// Every run of at most `most` of these dolls that fits the nest. The dolls come largest first, so
// each one only has to be tried at the inner end of the runs that have been found so far.
fn fillings(glimpse: Glimpse, dolls: [Doll], most: Int) -> List<List<Doll>> {
  proved require is_largest_first(dolls)
  claim every run: List<Doll> {
    if is_run_of(run, dolls, glimpse.size_limit(), most) { result.has(run) }
  }

  claim every run in result { fits_inside(glimpse, run) }
  claim every run in result {
    every doll in run { dolls.has(doll) }
  }

  var runs: List<List<Doll>> = [[]]
  for done, doll in dolls {
    // Every run of the dolls that have been tried is already there.
    invariant every run: List<Doll> {
      if is_run_of(run, dolls[..done], glimpse.size_limit(), most) { runs.has(run) }
    }

    spec earlier = runs
    for at in 0..runs.size {
      invariant every run in earlier[..at] {
        if can_extend(run, doll, glimpse.size_limit(), most) { runs.has(run + [doll]) }
      }

      limit = runs[at].last()?.size else glimpse.size_limit()
      if doll.size < limit and runs[at].size < most { runs.push(runs[at] + [doll]) }
    }

    prove every run: List<Doll> {
      if is_run_of(run, dolls[..done + 1], glimpse.size_limit(), most) { runs.has(run) }
    } by {
      newest_doll_is_last(run, dolls, done, glimpse.size_limit(), most)
    }
  }

  runs
}

// Counts the ways to hide `count` dolls in the two nests that have these size limits. `supply` says
// how many dolls of each size are unseen, and those in `taken` are spoken for.
fn ways_to_hide(count: Int, supply: [Int], taken: [Doll], limits: [Int]) -> Int {
  proved require supply.size == largest_size and limits.size == 2
  claim if is_in_supply(taken, supply) {
    (result > 0) == (count <= room_below(largest_size, supply, taken, limits))
  }

  // `ways[n]` is how many ways n dolls can be hidden, using only the sizes that have been tried.
  var ways = List.filled(count + 1, 0)
  ways[0] = 1
  for size in 1..largest_size {
    invariant if is_in_supply(taken, supply) {
      counts_up_to(ways, room_below(size, supply, taken, limits))
    }

    spare = supply[size] - taken.count(doll => doll.size == size)
    nests = limits.count(limit => size < limit)
    spec before = ways
    spec room = room_below(size, supply, taken, limits)
    for n in reverse 1..count + 1 {
      invariant if is_in_supply(taken, supply) {
        every m in n..count + 1 {
          ways[m] >= 0 and (ways[m] > 0) == (m <= room + min(spare, nests))
        }
      }

      proof if is_in_supply(taken, supply) { one_more_size(before, room, spare, nests, n) }
      ways[n] += ways[n - 1] * spare * nests
      if nests == 2 and n >= 2 { ways[n] += ways[n - 2] * spare * (spare - 1) }
    }
  }

  ways[count]
}
