// What could still be hiding in a nest. The rival thinks with this, and the page draws it for you.
import ./dolls { Doll, largest_size }
import ./places { Mat }
import ./sight { Glimpse, Sight }

// One filling of a nest's hidden part, from the outside in. `ways` is how many ways the rest of
// that player's hidden dolls could then be packed in the other two nests.
pub data Guess { inside: List<Doll>, ways: Int }

// The hidden dolls are smaller than every doll on show, and each is smaller than those around it.
spec fn fits_inside(glimpse: Glimpse, inside: [Doll]) -> Bool {
  every depth in 0..inside.size {
    not glimpse.is_complete
      and every shown in glimpse.dolls { inside[depth].size < shown.size }
      and every outer in 0..depth { inside[depth].size < inside[outer].size }
  }
}

// Every filling of the other player's nest on this mat that agrees with what's been seen.
pub fn guesses(sight: Sight, mat: Mat) -> List<Guess> {
  claim every guess in result { fits_inside(sight.theirs.at(mat), guess.inside) }
  claim every guess in result {
    every doll in guess.inside {
      not sight.own.hand.dolls.has(doll)
        and every other: Mat { not sight.theirs.at(other).dolls.has(doll) }
    }
  }

  unseen = sight.unseen()
  hidden_count = sight.hidden_count()
  others = Mat.all.filter(other => other != mat).map(other => sight.theirs.at(other).size_limit())
  supply = List.filled_by(largest_size, size => unseen.count(doll => doll.size == size))
  var found = List<Guess>()
  for inside in fillings(sight.theirs.at(mat), unseen, hidden_count) {
    ways = ways_to_hide(hidden_count - inside.size, supply, inside, others)
    if ways > 0 { found.push(Guess { inside, ways }) }
  }

  found
}

// Every run of at most `most` of these dolls that fits the nest. The dolls come largest first, so
// each one only has to be tried at the inner end of the runs that have been found so far.
fn fillings(glimpse: Glimpse, dolls: [Doll], most: Int) -> List<List<Doll>> {
  claim every run in result { fits_inside(glimpse, run) }
  claim every run in result {
    every doll in run { dolls.has(doll) }
  }

  var runs: List<List<Doll>> = [[]]
  for doll in dolls {
    for at in 0..runs.size {
      limit = runs[at].last()?.size else glimpse.size_limit()
      if doll.size < limit and runs[at].size < most { runs.push(runs[at] + [doll]) }
    }
  }

  runs
}

// Counts the ways to hide `count` dolls in the two nests that have these size limits. `supply` says
// how many dolls of each size are unseen, and those in `taken` are spoken for.
fn ways_to_hide(count: Int, supply: [Int], taken: [Doll], limits: [Int]) -> Int {
  // `ways[n]` is how many ways n dolls can be hidden, using only the sizes that have been tried.
  var ways = List.filled(count + 1, 0)
  ways[0] = 1
  for size in 1..largest_size {
    spare = supply[size] - taken.count(doll => doll.size == size)
    nests = limits.count(limit => size < limit)
    for n in reverse 1..=count {
      ways[n] += ways[n - 1] * spare * nests
      if nests == 2 and n >= 2 { ways[n] += ways[n - 2] * spare * (spare - 1) }
    }
  }

  ways[count]
}
