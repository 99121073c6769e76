// What a duel between friends puts on their score.
import json
import ./duel { Stage, Step }
import ./helpers/anna_and_boris { anna_packing, boris_packing, friends_duel, friends_round, named }
import ./helpers/saves { saved_with }
import ./rules/places { Both, Seat }
import ./saved { Saved, score }

test "when Anna gives up, it counts as nothing, as her loss or as the true result" {
  (stage, rounds_before, hers, his) = each(
    (anna_packing(), 0, 0, 0),
    (boris_packing(), 0, 0, 0),
    (Stage.playing(friends_round([])), 0, 0, 1),
    (anna_packing(), 1, 0, 1),
    (Stage.playing(friends_round([:pass], beads: 60)), 3, 0, 1),
    // These showdowns will leave her 41, 40, 39 and 75 beads.
    (Stage.playing(friends_round([:pass, :pass], beads: 43)), 3, 1, 0),
    (Stage.playing(friends_round([:pass, :pass], beads: 42)), 3, 0, 0),
    (Stage.playing(friends_round([:pass, :pass], beads: 41)), 3, 0, 1),
    (Stage.playing(friends_round([:stake(:sun, 1), :fold, :pass, :pass], beads: 73)), 1, 1, 0),
  )
  duel = friends_duel(stage, rounds_before: rounds_before)
  var saved = saved_with(duel)
  for _ in 0..2 { saved.leave(duel, :you, 0) }
  expect score(saved, named("Anna", "Boris")) == Both { you: hers, rival: his }
  expect saved.duel is none and saved.records.is_empty()
}

test "over many duels, each pair's score is what a plain tally of them gives" (
  duels: List<(u8, Bool, Seat?)>,
) {
  people = ["anna", "boris", "masha"]
  var saved = Saved(), tally = List<(Int, Int)>()
  for (seed, is_shouted, quitter) in duels.first_items(5) {
    seats = Both { you: Int(seed) % 3, rival: (Int(seed) + 1 + Int(seed) / 3 % 2) % 3 }
    first = people[seats.you]
    friends = named(if is_shouted { first.upper_ascii() } else { first }, people[seats.rival])
    saved.start(:between(friends), seed)
    while saved.duel?.stage is some(:packing_first(_, _)) {
      for step in [
        Step.pack_for_me,
        :seal,
        :pack_for_me,
        :seal,
        :play(:pass),
        :play(:pass),
        :reveal_all,
        :go_on,
      ] {
        expect saved.take_step(copy saved.duel else panic("it's gone"), step, seed)
      }

      if quitter is not none { break }
    }

    duel = copy saved.duel else panic("it's gone")
    saved.leave(duel, quitter else :you, 0)
    winner = quitter?.other() else duel.leader() else continue
    tally.push((seats.at(winner), seats.at(winner.other())))
  }

  saved = json.decode<Saved>(json.encode(saved))
  for (one, other) in [(0, 1), (1, 2), (2, 0)] {
    expect score(saved, named(people[one], people[other])) == Both {
      you: tally.count(win => win == (one, other)),
      rival: tally.count(win => win == (other, one)),
    }
  }

  expect saved.records.is_empty()
}
