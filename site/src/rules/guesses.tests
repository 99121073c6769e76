import random
import ../helpers/rounds { dolls_of, random_round, sample_round }
import ./places { PerMat }

fn insides(found: [Guess]) -> List<List<Doll>> { found.map(guess => guess.inside) }

test "opening a doll narrows what could be inside" {
  var round = sample_round()
  before = guesses(round.sight(:you), :star).size
  expect round.play(:you, :open(:star))

  // Only a 1 fits in the blue 2, and you hold none of them.
  expect before > 1000
  expect insides(guesses(round.sight(:you), :star)) == ["", "r1", "b1", "g1", "y1"].map(dolls_of)
}

test "a doll that's known to be empty hides nothing" {
  var round = sample_round()
  expect round.play(:you, :open(:sun))
  expect insides(guesses(round.sight(:you), :sun)) == [dolls_of("")]
}

test "what's seen in two nests tells how many dolls are in the third" {
  var round = sample_round()
  for mat in [Mat.sun, Mat.star, Mat.star] {
    expect round.play(:you, :open(mat)) and round.play(:rival, :pass)
  }

  expect guesses(round.sight(:you), :moon).all(guess => guess.inside.size == 5)
}

// A slow model, which tries each unseen doll in each nest and in the box.
fn count_layouts(nests: PerMat<Glimpse>, unseen: [Doll], edit counts: Map<(Mat, List<Doll>), Int>) {
  if Mat.all.sum(mat => nests.at(mat).dolls.size) == 10 {
    for mat in Mat.all { counts.get_or_insert((mat, nests.at(mat).dolls), 0) += 1 }
    return
  }

  doll = unseen.first() else return
  count_layouts(nests, unseen[1..], edit counts)
  for mat in Mat.all {
    nest = nests.at(mat)
    if nest.is_complete or nest.dolls.any(outer => outer.size <= doll.size) { continue }
    var filled = nests
    filled.at(mat) = Glimpse { dolls: nest.dolls + [doll], is_complete: false }
    count_layouts(filled, unseen[1..], edit counts)
  }
}

test "the guesses are just those that a search of every layout finds" {
  var rng = random.new(each(0..25))
  var round = random_round(:you, edit rng)
  for _ in 0..3 {
    if round.play(:you, :open(Mat.all[rng.below(3)])) { expect round.play(:rival, :pass) }
  }

  sight = round.sight(:you)
  var counts = Map<(Mat, List<Doll>), Int>(), guessed = Map<(Mat, List<Doll>), Int>()
  count_layouts(sight.shared.nests.rival, sight.unseen(), edit counts)
  for mat in Mat.all {
    for guess in guesses(sight, mat) {
      guessed.get_or_insert((mat, sight.theirs(mat).dolls + guess.inside), 0) += guess.ways
    }

    expect guessed.has((mat, round.packs.rival.dolls_on(mat).list()))
  }

  expect guessed == counts
}
