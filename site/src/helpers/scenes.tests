// Opens the page at a chosen moment of a duel against a rival, by saving that moment first.
import random
import test_tabs { BrowserTab }
import ../duel { Duel, Stage, Step }
import ../rules/betting { Move }
import ../rules/packing { Packing }
import ../rules/round { Round }
import ./rounds { finished_round, round_after, sample_round }
import ./saves { duel_of, open_saved, saved_with }

pub fn open_at(stage: Stage, past: [Round] = []) -> BrowserTab {
  open_saved(saved_with(duel_of(stage, past: past)))
}

// You hold the dolls of `sample_round`, and haven't packed any.
pub fn open_packing() -> BrowserTab {
  packs = sample_round().packs
  open_at(:packing_last(Packing(packs.you.hand), packs.rival))
}

pub fn open_after(moves: [Move]) -> BrowserTab { open_at(:playing(round_after(moves))) }

pub type Screen = welcome | packing | your_turn | answering | showdown | round_over | result

fn screen_of(duel: Duel) -> Screen? {
  match duel.stage {
    :packing_first(packing, _) | :packing_last(packing, _) => if packing.seal() is none {
      none
    } else {
      :packing
    }
    :playing(round) if round.is_finished() => :round_over
    :playing(round) => match round.betting.phase {
      :turn(:you) => :your_turn
      :answer(challenge) if challenge.to == :you => :answering
      :showdown => :showdown
      else => none
    }
    :over => :result
  }
}

// Plays a duel until it first comes to this screen.
pub fn duel_at(screen: Screen, seed: Int) -> Duel? {
  if screen == :welcome { return none }
  var rng = random.new(seed), duel = Duel(:against(:grisha), edit rng)
  steps = [Step.pack_for_me, :seal, :play(:pass), :rival_moves, :play(:call), :reveal, :go_on]
  for _ in 0..200 {
    for step in steps {
      duel.apply(step, edit rng)
      if screen_of(duel) == screen { return duel }
    }
  }

  panic("the duel never came to that screen")
}

// You go from 40 beads to 45, 44, 40 and then 47.
pub fn open_last_showdown() -> BrowserTab {
  past = [
    finished_round([:stake(:sun, 5), :call, :pass, :pass]),
    finished_round([:open(:star), :pass, :pass], beads: 45),
    finished_round([:pass, :stake(:sun, 3), :fold, :pass, :pass], beads: 44),
  ]
  last =
    finished_round([:stake(:moon, 5), :fold, :open(:sun), :stake(:star, 1), :fold, :pass, :pass])
  open_at(:playing(last), past: past)
}
