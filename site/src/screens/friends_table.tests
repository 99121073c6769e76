// However long two friends' names are, their table can be read, and each move begins in view.
import test_tabs { BrowserTab, css, wait }
import ../helpers/anna_and_boris { colors_apart, friends_round, named, open_friends }
import ../helpers/measuring { are_words_apart, can_play_on, touches, windows }
import ../helpers/on_screen { press }
import ../rules/places { Mat }

with test_tabs

// "Look in secret", both purses and a mat to play on are in a window of this height.
fn is_move_in_view(tab: BrowserTab, height: Int) -> Bool {
  look = tab.bounding_box("Look in secret")
  look.y + look.height <= F64(height) and Mat.all.any(mat => can_play_on(tab, mat))
}

fn are_all_words_apart(tab: BrowserTab) -> Bool {
  ["header", ".pair", ".prompt"].all(part => are_words_apart(tab, part))
}

test "on a phone, friends with long names begin each move with all that they need in view" {
  set_time_limit(5m)
  (width, height) = each((360, 640), (667, 375))
  tab = open_friends(:playing(friends_round([])), friends: named("Wilhelmina W", "Maximilian M"))
  tab.resize(width, height)
  wait(1s)
  var cramped = List<Text>()
  for move in [
    "Open Sun",
    "Stake 5 on Star",
    "Open Star",
    "Call 5",
    "Open Star",
    "Stake 3 on Moon",
    "Fold",
    "Pass",
    "Pass, and show down",
  ] {
    if not is_move_in_view(tab, height) { cramped.push("out of view before {move}") }
    if not are_all_words_apart(tab) { cramped.push("words touch before {move}") }
    press(tab, [move])
  }

  press(tab, ["Skip ahead"])
  expect cramped == [] and are_all_words_apart(tab)
}

// Each line that has a range is whole, on its mat, and touches no doll, button or other words.
fn are_ranges_clear(tab: BrowserTab) -> Bool {
  lines = css(".pair p:has(.could-be)")
  ranges = tab.bounding_boxes(lines)
  cloths = tab.bounding_boxes(css(".pair"))
  parts = tab.bounding_boxes(css(".pair :is(h2, p, .doll, .lid, .tag, .heap, .caption, button)"))
  ranges.size >= 5
    and not tab.overflows_horizontally(lines)
    and ranges.all(
      range => parts.count(part => touches(range, part)) == 1
        and cloths.any(
          cloth => cloth.x <= range.x and range.x + range.width <= cloth.x + cloth.width
        )
    )
}

// What's wrong with the shared table as a move begins, in a window of this size.
fn faults_in(tab: BrowserTab, width: Int, height: Int) -> List<Text> {
  var faults = List<Text>()
  if not is_move_in_view(tab, height) { faults.push("out of view at {width} by {height}") }
  if not are_ranges_clear(tab) { faults.push("a range is cramped at {width} by {height}") }
  faults
}

test "the ranges can be read beside long names, and each move begins with what it needs in view" {
  set_time_limit(5m)
  (width, height) = each((360, 640), (667, 375), (1366, 768))
  tab = open_friends(colors_apart(), friends: named("Wilhelmina W", "Maximilian M"))
  tab.resize(width, height)
  wait(1s)
  expect faults_in(tab, width, height) == []
  for move in ["Open Sun", "Open Moon", "Open Star", "Stake 3 on Moon", "Open Moon", "Fold"] {
    press(tab, [move])
    wait(1s)
    expect faults_in(tab, width, height) == []
  }
}

test "so it is with the shortest names and the widest, in a window of any size" {
  set_time_limit(5m)
  length = each(1, 12)
  tab = open_friends(colors_apart(), friends: named("W".repeat(length), "M".repeat(length)))
  var faults = List<Text>()
  for moves in [["Open Sun", "Open Sun"], ["Open Star", "Stake 5 on Star"]] {
    press(tab, moves)
    wait(1s)
    for (width, height) in windows {
      tab.resize(width, height)
      wait(100ms)
      faults += faults_in(tab, width, height)
    }
  }

  expect faults == []
}

test "however many words the bar has, a secret look begins with the mat's buttons above it" {
  set_time_limit(5m)
  tab = open_friends(colors_apart(), friends: named("W".repeat(12), "M".repeat(12)))
  press(tab, ["Stake 5 on Star", "Look in secret", "I'm {"M".repeat(12)}", "Open Star"])
  var covered = List<Text>()
  for (width, height) in windows {
    tab.resize(width, height)
    wait(100ms)
    (scoreboard, call) = (tab.bounding_box(css(".scoreboard")), tab.bounding_box("Call 5"))
    is_clear = scoreboard.y >= 0.0
      and scoreboard.y + scoreboard.height <= call.y
      and call.y + call.height <= tab.bounding_box(css(".prompt")).y
    if not is_clear { covered.push("{width} by {height}") }
  }

  expect covered == []
}
