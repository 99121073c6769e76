// What the table scrolls into view as each move begins.
import test_tabs { BoundingBox, css, wait }
import ../helpers/anna_and_boris { boris_starts, colors_apart, open_friends }
import ../helpers/measuring { can_play_on, windows }
import ../helpers/on_screen { press, purses }
import ../helpers/rounds { packed, round_after, sample_round }
import ../helpers/saves { save }
import ../helpers/scenes { open_after, open_at, open_packing }
import ../rules/betting { Move }
import ../rules/packing { Packed }
import ../rules/places { Both, Mat }
import ../rules/round { Round }

with test_tabs

test "on a phone, a stake on the last mat brings its buttons into view" {
  set_time_limit(120s)
  tab = open_after([])
  tab.resize(360, 600)
  wait(1s)
  save(tab, :playing(round_after([:pass, :stake(:star, 3)])))
  wait(1s)
  call = tab.bounding_box("Call 3")
  expect call.y + call.height <= tab.bounding_box(css(".prompt")).y
}

test "on a phone that's held sideways, you see your moves and both purses" {
  set_time_limit(120s)
  (width, height) = each((844, 390), (667, 375))
  tab = open_packing()
  tab.resize(width, height)
  tab.click("Pack for me")
  tab.click("Seal the nests")
  wait(1s)
  expect can_play_on(tab, :sun)
  expect tab.texts(css("#mat-sun button")) == ["Open −1", "1", "3", "5"]

  save(tab, :playing(round_after([:pass, :stake(:star, 3)])))
  wait(1s)
  expect can_play_on(tab, :star)
  tab.reload()
  wait(1s)
  expect can_play_on(tab, :star)
  expect tab.texts(css("#mat-star button")) == ["Open −1", "Fold", "Call 3"]
}

test "a reload brings back the mat with a stake waiting, wherever you had scrolled to" {
  set_time_limit(120s)
  (mat, distance) = each((Mat.sun, 2000.0), (Mat.star, -2000.0))
  tab = open_after([:pass, :stake(mat, 3)])
  tab.resize(667, 375)
  wait(1s)
  tab.scroll_by(css(".prompt"), 0.0, distance)
  wait(1s)
  expect not can_play_on(tab, mat)
  tab.reload()
  wait(1s)
  expect can_play_on(tab, mat)
}

test "when a friend's purse is empty, the other's turn begins with a nest that he can open" {
  set_time_limit(120s)
  (width, height) = each((360, 640), (667, 375))
  tab = open_friends(:playing(boris_starts(7)), rounds_before: 1)
  tab.resize(width, height)
  press(tab, ["Stake 1 on Moon", "Fold", "Stake 1 on Sun", "Call 1", "Open Star", "Open Star"])
  expect purses(tab) == ["70", "0"] and tab.texts(css(".pair button:enabled")) == ["Open −1"]
  expect can_play_on(tab, :sun)
}

test "when the rival's purse is empty, your turn begins with a nest that you can open" {
  set_time_limit(120s)
  (width, height) = each((360, 640), (667, 375))
  var round = Round(sample_round().packs, Both { you: 73, rival: 7 }, :you)
  expect round.play(:you, :stake(:moon, 1)) and round.play(:rival, :fold)
  expect round.play(:rival, :stake(:sun, 1)) and round.play(:you, :call)
  expect round.play(:you, :open(:sun))
  tab = open_at(:playing(copy round))
  tab.resize(width, height)
  tab.scroll_by(css(".prompt"), 0.0, -2000.0)

  // Her nest on Sun is open all the way, and she spends her last bead there.
  expect round.play(:rival, :open(:sun))
  save(tab, :playing(round))
  wait(1s)
  expect purses(tab) == ["0", "70"] and can_play_on(tab, :star)
}

test "when it's your move, you see both purses and a mat to play on, in a window of any size" {
  set_time_limit(5m)
  scenes: List<(List<Move>, List<Mat>)> = [
    ([:open(:star), :pass], Mat.all.list()),
    ([:stake(:sun, 1), :fold, :stake(:moon, 1), :fold, :open(:star), :pass], [:star]),
    ([:stake(:star, 1), :fold, :pass], [:sun, :moon]),
    ([:pass, :stake(:sun, 5)], [:sun]),
    ([:pass, :stake(:star, 5)], [:star]),
  ]
  (moves, mats) = scenes[each(0..scenes.size)]
  tab = open_after(moves)
  var hidden = List<Text>()
  for at, (width, height) in windows {
    // The window changes during your move, as it does when a phone is turned.
    tab.resize(width, height)
    wait(100ms)
    if not mats.any(mat => can_play_on(tab, mat)) { hidden.push("turned to {width} by {height}") }

    // You scroll to one end of the page while the rival thinks.
    save(tab, :playing(round_after(moves[..moves.size - 1])))
    tab.scroll_by(css(".prompt"), 0.0, if at % 2 == 0 { 2000.0 } else { -2000.0 })
    save(tab, :playing(round_after(moves)))
    wait(100ms)
    if not mats.any(mat => can_play_on(tab, mat)) { hidden.push("at {width} by {height}") }
  }

  expect hidden == []
}

// Where everything is after Anna has looked in secret and hidden it again, and then in Boris's
// look.
fn places_after_a_look(hers: Packed, width: Int, height: Int) -> List<BoundingBox> {
  tab = open_friends(colors_apart(hers: hers))
  tab.resize(width, height)
  parts = css(".scoreboard, .pair, .doll, .moves button, .prompt")
  press(tab, ["Stake 1 on Sun", "Fold", "Stake 3 on Star", "Look in secret", "I'm Anna", "Hide"])
  at_the_table = tab.bounding_boxes(parts)
  press(tab, ["Call 3", "Pass", "Look in secret", "I'm Boris"])
  in_his_look = tab.bounding_boxes(parts)
  tab.close()
  at_the_table + in_his_look
}

test "how far the table is scrolled gives no hidden doll away, even just after a look" {
  set_time_limit(5m)
  (width, height) = each((360, 640), (480, 320), (667, 375), (1101, 621))
  expect places_after_a_look(packed("r8", "b7 b6 b5 r4 b3 r2 b1", "b2 r1"), width, height)
    == places_after_a_look(packed("r8 r7 r6 b5 r4 r3 r2 r1", "b7", "b2"), width, height)
}
