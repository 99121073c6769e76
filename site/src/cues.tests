import random
import ./duel { Step }
import ./helpers/anna_and_boris { friends_duel, friends_round }
import ./helpers/rounds { sample_round }
import ./helpers/saves { duel_of }

fn cue_for(step: Step) -> Cue? {
  before = duel_of(:playing(sample_round()))
  var after = copy before, rng = random.new(0)
  after.apply(step, edit rng)
  cue_between(before, after)
}

test "a doll pops, beads clatter, and a step that does nothing is silent" {
  expect cue_for(:play(:open(:moon))) == Cue.pop
  expect cue_for(:play(:stake(:moon, 1))) == Cue.clatter
  expect cue_for(:play(:pass)) == Cue.knock
  expect cue_for(:play(:call)) is none
}

test "a duel between friends ends with a cheer, whoever wins" {
  var duel =
    friends_duel(:playing(friends_round([:pass, :pass], beads: each(30, 50))), rounds_before: 3)
  var rng = random.new(0)
  duel.apply(:reveal_all, edit rng)
  before = copy duel
  duel.apply(:go_on, edit rng)
  expect cue_between(before, duel) == Cue.cheer
}
