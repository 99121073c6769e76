// How the rival rates its chances on a mat.
import ../rules/betting { Betting }
import ../rules/dolls { Doll }
import ../rules/guesses { could_face, guesses }
import ../rules/nest { matches_outer, strength }
import ../rules/packing { Packed }
import ../rules/places { Mat, Seat }
import ../rules/sight { Sight }
import ./packer { chance_against_anyone }

// How likely the other player's nest is to have each strength. Only the ratios matter.
pub type Hunch { pub readonly weights: Map<Int, F64>, pub readonly guess_count: Int }

// Weighs each of `guesses`, so no contents are considered that wouldn't fit what's been revealed.
pub fn Hunch.new(sight: Sight, mat: Mat, trust: F64) -> Hunch {
  claim every considered, _ in result.weights {
    any guess in guesses(sight, mat) {
      considered == strength(sight.theirs(mat).dolls + guess.inside)
    }
  }

  // No strength that the nest could have is left out.
  claim every theirs: Packed {
    if could_face(sight, theirs) { result.weights.has(strength(theirs.dolls_on(mat))) }
  }

  shown = sight.theirs(mat).dolls
  boldness = beads_put_behind(sight.shared.betting, sight.seat.other(), mat)
  var weights = Map<Int, F64>()
  possible = guesses(sight, mat)
  for guess in possible {
    nest = copy shown + guess.inside
    nest_strength = strength(nest)
    weight = F64(guess.ways) * tidiness(nest) * plausibility(nest_strength, boldness, trust)
    weights.get_or_insert(nest_strength, 0.0) += weight
  }

  Hunch { weights, guess_count: possible.size }
}

// The chance that a nest of this strength would win, where a tie counts as half.
pub fn Hunch.chance_for(self, own_strength: Int) -> F64 {
  var won = 0.0, total = 0.0
  for their_strength, weight in @weights {
    total += weight
    if own_strength > their_strength { won += weight }
    if own_strength == their_strength { won += weight / 2.0 }
  }

  won / total
}

pub fn winning_chance(sight: Sight, mat: Mat, trust: F64) -> F64 {
  Hunch(sight, mat, trust).chance_for(strength(sight.own.dolls_on(mat)))
}

// People put matching colors together far more often than chance would.
fn tidiness(nest: [Doll]) -> F64 {
  var weight = 1.0
  for depth in 1..nest.size {
    weight *= if matches_outer(nest, depth) { 2.4 } else { 0.55 }
  }

  weight
}

// The more that a player has staked, the less likely it is that the nest is weak.
fn plausibility(nest_strength: Int, boldness: Int, trust: F64) -> F64 {
  doubt = trust * min(F64(boldness) / 3.0, 1.0)
  1.0 - doubt * (1.0 - chance_against_anyone(nest_strength - min(boldness, 5)))
}

// A call shows some confidence, though less than a stake does.
fn beads_put_behind(betting: Betting, seat: Seat, mat: Mat) -> Int {
  var beads = 0
  for at, played in betting.history {
    :stake(staked_on, staked) = played.move else continue
    if staked_on != mat { continue }
    if played.seat == seat {
      beads += staked
    } else if betting.history[at..].any(
      later => later.seat == seat and later.move is :call | :fold
    ) {
      beads += staked / 2
    }
  }

  beads
}
