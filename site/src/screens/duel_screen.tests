import test_tabs { BoundingBox, BrowserTab, css, wait }
import ../duel { Stage }
import ../helpers/anna_and_boris { anna_packing, boris_starts, colors_apart, friends_round, named, open_friends }
import ../helpers/on_screen { press, purses }
import ../helpers/rounds { finished_round, packed, round_after, sample_round }
import ../helpers/saves { save, save_duel }
import ../helpers/scenes { Screen, duel_at, open_after, open_at, open_packing }
import ../rules/betting { Move }
import ../rules/packing { Packed, Packing }
import ../rules/places { Both, Mat }
import ../rules/round { Round }

with test_tabs

test "the purses and the abacus follow the antes, stakes and openings" {
  expect purses(open_packing()) == ["40", "40"]
  tab = open_after([:open(:sun), :stake(:moon, 5)])
  expect purses(tab) == ["30", "33"]
  expect tab.count(css(".abacus .bead")) == 80 and tab.count(css(".abacus .staked")) == 17
  expect tab.count(css(".abacus > g:nth-of-type(31).staked")) == 1
  expect tab.count(css(".abacus > g:nth-of-type(30).staked")) == 0
  expect tab.count(css("#mat-moon .pile .bead")) == 9
  tab.click("Call 5")
  expect purses(tab) == ["30", "28"]
}

test "leaving a duel asks first" {
  tab = open_after([])
  tab.click("Leave the duel")
  tab.click("Stay")
  expect tab.is_visible("Round 1 of 4")
  tab.click("Leave the duel")
  tab.click("Leave")
  tab.reload()
  expect tab.is_visible("Choose your rival")
}

test "the rival talks about what has just happened" {
  tab = open_after([:pass, :stake(:moon, 5)])
  expect tab.texts(css(".speech")) == ["Five. Do not hurry."]
  tab.click("Fold")
  expect tab.texts(css(".speech")) == ["A sensible child."]
}

test "the rival says the same over a bluff as over a great nest" {
  bluff = open_after([:pass, :stake(:sun, 3)]).texts(css(".speech"))
  expect open_after([:pass, :stake(:moon, 3)]).texts(css(".speech")) == bluff
}

test "the choice of sound outlasts a reload" {
  tab = open_packing()
  tab.click("Turn the sound on")
  tab.reload()
  expect tab.is_visible("Turn the sound off")
}

test "every screen fits a phone" {
  set_time_limit(120s)
  round = finished_round([:stake(:sun, 5), :fold, :stake(:moon, 5), :fold, :stake(:star, 1), :fold])
  tab = match each("packing", "betting", "showdown", "result") {
    "packing" => open_packing()
    "betting" => open_after([])
    "showdown" => open_at(:playing(round))
    else => open_at(:over, past: [round, round, round, round])
  }

  tab.resize(360, 700)
  expect not tab.overflows_horizontally(css("html, .pair"))
}

// Both players have a nest of all eight sizes on the Sun mat.
fn crowded(moment: Str) -> Stage {
  you = packed("r8 r7 r6 r5 r4 r3 r2 r1", "b8", "b7")
  rival = packed("g8 g7 g6 g5 g4 g3 g2 g1", "y8", "y7")
  if moment == "packing" {
    var packing = Packing(you.hand)
    for doll in you.dolls_on(:sun) { expect packing.place(doll, :sun) }
    return :packing(packing, rival)
  }

  var round = Round(Both { you, rival }, Both { you: 40, rival: 40 }, :you)
  if moment == "betting" { return :playing(round) }
  expect round.play(:you, :pass) and round.play(:rival, :stake(:sun, 5))
  if moment == "answering" { return :playing(round) }
  expect round.play(:you, :call) and round.play(:you, :pass) and round.play(:rival, :pass)
  round.reveal_all()
  :playing(round)
}

test "every doll, button and figure stays on its own mat, in a window of any size" {
  set_time_limit(5m)
  tab = open_at(crowded(each("packing", "betting", "answering", "showdown")))
  wait(1s)

  // Each layout is tightest at its narrowest, and a taller window has larger dolls.
  var spills = List<Text>()
  for width in [320, 390, 701, 768, 851, 1024, 1101, 1280, 1920] {
    for height in [400, 1100] {
      tab.resize(width, height)
      for mat in Mat.all {
        cloth = tab.bounding_box(css("#mat-{mat.name}"))
        parts = tab.bounding_boxes(css("#mat-{mat.name} :is(.doll, button, p)"))
        if parts.any(part => part.x < cloth.x or part.x + part.width > cloth.x + cloth.width) {
          spills.push("{mat.label} at {width} by {height}")
        }
      }
    }
  }

  expect spills == []
}

test "on a phone, a stake on the last mat brings its buttons into view" {
  set_time_limit(120s)
  tab = open_after([])
  tab.resize(360, 600)
  wait(1s)
  save(tab, :playing(round_after([:pass, :stake(:star, 3)])))
  wait(1s)
  call = tab.bounding_box("Call 3")
  expect call.y + call.height <= tab.bounding_box(css(".prompt")).y
}

// Whether both purses, and this mat's nests, pot and buttons, are in the window and uncovered.
fn can_play_on(tab: BrowserTab, mat: Mat) -> Bool {
  if tab.count(css("#mat-{mat.name} button:enabled")) == 0 { return false }
  scoreboard = tab.bounding_box(css(".scoreboard"))
  floor = tab.bounding_box(css(".prompt")).y
  parts = tab.bounding_boxes(css("#mat-{mat.name} :is(h2, .doll, .tag, .pot, button)"))
  tab.bounding_boxes(css(".purse")).all(purse => purse.y >= 0.0)
    and parts.all(
      part => part.y >= scoreboard.y + scoreboard.height and part.y + part.height <= floor
    )
    and not tab.overflows_horizontally(css("html, .pair"))
}

test "on a phone that's held sideways, you see your moves and both purses" {
  set_time_limit(120s)
  (width, height) = each((844, 390), (667, 375))
  tab = open_packing()
  tab.resize(width, height)
  tab.click("Pack for me")
  tab.click("Seal the nests")
  wait(1s)
  expect can_play_on(tab, :sun)
  expect tab.texts(css("#mat-sun button")) == ["Open −1", "1", "3", "5"]

  save(tab, :playing(round_after([:pass, :stake(:star, 3)])))
  wait(1s)
  expect can_play_on(tab, :star)
  tab.reload()
  wait(1s)
  expect can_play_on(tab, :star)
  expect tab.texts(css("#mat-star button")) == ["Open −1", "Fold", "Call 3"]
}

test "a reload brings back the mat with a stake waiting, wherever you had scrolled to" {
  set_time_limit(120s)
  (mat, distance) = each((Mat.sun, 2000.0), (Mat.star, -2000.0))
  tab = open_after([:pass, :stake(mat, 3)])
  tab.resize(667, 375)
  wait(1s)
  tab.scroll_by(css(".prompt"), 0.0, distance)
  wait(1s)
  expect not can_play_on(tab, mat)
  tab.reload()
  wait(1s)
  expect can_play_on(tab, mat)
}

test "when a friend's purse is empty, the other's turn begins with a nest that he can open" {
  set_time_limit(120s)
  (width, height) = each((360, 640), (667, 375))
  tab = open_friends(:playing(boris_starts(7)), rounds_before: 1)
  tab.resize(width, height)
  press(tab, ["Stake 1 on Moon", "Fold", "Stake 1 on Sun", "Call 1", "Open Star", "Open Star"])
  expect purses(tab) == ["70", "0"] and tab.texts(css(".pair button:enabled")) == ["Open −1"]
  expect can_play_on(tab, :sun)
}

test "when the rival's purse is empty, your turn begins with a nest that you can open" {
  set_time_limit(120s)
  (width, height) = each((360, 640), (667, 375))
  var round = Round(sample_round().packs, Both { you: 73, rival: 7 }, :you)
  expect round.play(:you, :stake(:moon, 1)) and round.play(:rival, :fold)
  expect round.play(:rival, :stake(:sun, 1)) and round.play(:you, :call)
  expect round.play(:you, :open(:sun))
  tab = open_at(:playing(copy round))
  tab.resize(width, height)
  tab.scroll_by(css(".prompt"), 0.0, -2000.0)

  // Her nest on Sun is open all the way, and she spends her last bead there.
  expect round.play(:rival, :open(:sun))
  save(tab, :playing(round))
  wait(1s)
  expect purses(tab) == ["0", "70"] and can_play_on(tab, :star)
}

fn touches(one: BoundingBox, other: BoundingBox) -> Bool {
  BoundingBox { ..one, x: one.x - 1.0, width: one.width + 2.0 }.overlaps(other)
}

test "on an upright phone, no mat's name touches the words beside it" {
  set_time_limit(120s)
  tab = open_packing()
  save_duel(tab, duel_at(:your_turn, 1))

  // A scroll bar takes 15 pixels.
  tab.resize(each(360, 345), 640)
  for mat in Mat.all {
    owner = css("#mat-{mat.name} .owner", text: "Uncle Grisha's nest")
    expect not touches(tab.bounding_box(css("#mat-{mat.name} h2")), tab.bounding_box(owner))
    expect not tab.overflows_horizontally(owner)
  }
}

// Phones both ways up, with and without the browser's bars, and the corners of each larger layout.
const windows: List<(Int, Int)> = [
  (320, 568), (568, 320), (345, 640), (640, 345), (480, 320), (780, 280), (390, 844), (932, 430),
  (701, 620), (1280, 620), (1920, 620), (701, 621), (1024, 768), (1100, 621), (1101, 621),
  (1920, 621),
]

test "when it's your move, you see both purses and a mat to play on, in a window of any size" {
  set_time_limit(5m)
  scenes: List<(List<Move>, List<Mat>)> = [
    ([:open(:star), :pass], Mat.all.list()),
    ([:stake(:sun, 1), :fold, :stake(:moon, 1), :fold, :open(:star), :pass], [:star]),
    ([:stake(:star, 1), :fold, :pass], [:sun, :moon]),
    ([:pass, :stake(:sun, 5)], [:sun]),
    ([:pass, :stake(:star, 5)], [:star]),
  ]
  (moves, mats) = scenes[each(0..scenes.size)]
  tab = open_after(moves)
  var hidden = List<Text>()
  for at, (width, height) in windows {
    // The window changes during your move, as it does when a phone is turned.
    tab.resize(width, height)
    wait(100ms)
    if not mats.any(mat => can_play_on(tab, mat)) { hidden.push("turned to {width} by {height}") }

    // You scroll to one end of the page while the rival thinks.
    save(tab, :playing(round_after(moves[..moves.size - 1])))
    tab.scroll_by(css(".prompt"), 0.0, if at % 2 == 0 { 2000.0 } else { -2000.0 })
    save(tab, :playing(round_after(moves)))
    wait(100ms)
    if not mats.any(mat => can_play_on(tab, mat)) { hidden.push("at {width} by {height}") }
  }

  expect hidden == []
}

test "no words or buttons on a mat are printed over others, in a window of any size" {
  set_time_limit(5m)
  tab = open_packing()
  save_duel(tab, duel_at(each(Screen.your_turn, Screen.answering, Screen.round_over), 1))
  wait(1s)
  words = css(".pair :is(h2, p, button, .caption)")
  var clashes = List<Text>()
  for (width, height) in windows {
    tab.resize(width, height)

    // Rows of text have some room above and below their letters.
    boxes = tab.bounding_boxes(words)
      .map(box => BoundingBox { ..box, y: box.y + 2.0, height: box.height - 4.0 })
    has_overlap = boxes.any(box => boxes.count(other => box.overlaps(other)) > 1)
    if has_overlap or tab.overflows_horizontally(words) { clashes.push("{width} by {height}") }
  }

  expect clashes == []
}

test "a finger can drag a doll, and an interrupted touch leaves her where she was" {
  set_time_limit(120s)
  tab = open_packing()
  tab.resize(390, 900)
  for is_interrupted in [true, false] {
    tab.finger_down("Pick up the red 8", 20.0, 30.0)
    tab.finger_move(css("#mat-star"), 100.0, 50.0)
    if is_interrupted { tab.cancel_touch() } else { tab.finger_up() }
    expect tab.count(css("#mat-star .pick")) == if is_interrupted { 0 } else { 1 }
    expect tab.count(css(".carried, .landing")) == 0
  }
}

test "the rival is sour after losing a round, and pleased after winning one" {
  tab = open_at(:playing(finished_round([:stake(:sun, 3), :call, :pass, :pass])))
  expect tab.texts(css(".speech")) == ["Enjoy them while you hold them."]
  save(tab, :playing(finished_round([:stake(:moon, 3), :call, :pass, :pass])))
  expect tab.texts(css(".speech")) == ["As I counted."]
}

// No words touch others in the same part of the page, or are cut off.
fn are_words_apart(tab: BrowserTab) -> Bool {
  ["header", ".pair", ".prompt"].all(part => {
    words = css("{part} :is(h1, h2, p, button, .caption)")
    boxes = tab.bounding_boxes(words)
      .map(box => BoundingBox { ..box, y: box.y + 2.0, height: box.height - 4.0 })
    boxes.all(box => boxes.count(other => box.overlaps(other)) == 1)
      and not tab.overflows_horizontally(words)
  })
}

test "on a phone, friends with long names begin each move with all that they need in view" {
  set_time_limit(5m)
  (width, height) = each((360, 640), (667, 375))
  tab = open_friends(:playing(friends_round([])), friends: named("Wilhelmina W", "Maximilian M"))
  tab.resize(width, height)
  wait(1s)
  var cramped = List<Text>()
  for move in [
    "Open Sun",
    "Stake 5 on Star",
    "Open Star",
    "Call 5",
    "Open Star",
    "Stake 3 on Moon",
    "Fold",
    "Pass",
    "Pass, and show down",
  ] {
    look = tab.bounding_box("Look in secret")
    is_in_view = look.y + look.height <= F64(height) and Mat.all.any(mat => can_play_on(tab, mat))
    if not is_in_view { cramped.push("out of view before {move}") }
    if not are_words_apart(tab) { cramped.push("words touch before {move}") }
    press(tab, [move])
  }

  press(tab, ["Skip ahead"])
  expect cramped == [] and are_words_apart(tab)
}

// Each line that has a range is whole, on its mat, and touches no doll, button or other words.
fn are_ranges_clear(tab: BrowserTab) -> Bool {
  lines = css(".pair p:has(.could-be)")
  ranges = tab.bounding_boxes(lines)
  cloths = tab.bounding_boxes(css(".pair"))
  parts = tab.bounding_boxes(css(".pair :is(h2, p, .doll, .lid, .tag, .heap, .caption, button)"))
  ranges.size >= 5
    and not tab.overflows_horizontally(lines)
    and ranges.all(
      range => parts.count(part => touches(range, part)) == 1
        and cloths.any(
          cloth => cloth.x <= range.x and range.x + range.width <= cloth.x + cloth.width
        )
    )
}

// What's wrong with the shared table as a move begins, in a window of this size.
fn faults_in(tab: BrowserTab, width: Int, height: Int) -> List<Text> {
  var faults = List<Text>()
  look = tab.bounding_box("Look in secret")
  is_in_view = look.y + look.height <= F64(height) and Mat.all.any(mat => can_play_on(tab, mat))
  if not is_in_view { faults.push("out of view at {width} by {height}") }
  if not are_ranges_clear(tab) { faults.push("a range is cramped at {width} by {height}") }
  faults
}

test "the ranges can be read beside long names, and each move begins with what it needs in view" {
  set_time_limit(5m)
  (width, height) = each((360, 640), (667, 375), (1366, 768))
  tab = open_friends(colors_apart(), friends: named("Wilhelmina W", "Maximilian M"))
  tab.resize(width, height)
  wait(1s)
  expect faults_in(tab, width, height) == []
  for move in ["Open Sun", "Open Moon", "Open Star", "Stake 3 on Moon", "Open Moon", "Fold"] {
    press(tab, [move])
    wait(1s)
    expect faults_in(tab, width, height) == []
  }
}

test "so it is with the shortest names and the widest, in a window of any size" {
  set_time_limit(5m)
  length = each(1, 12)
  tab = open_friends(colors_apart(), friends: named("W".repeat(length), "M".repeat(length)))
  var faults = List<Text>()
  for moves in [["Open Sun", "Open Sun"], ["Open Star", "Stake 5 on Star"]] {
    press(tab, moves)
    wait(1s)
    for (width, height) in windows {
      tab.resize(width, height)
      wait(100ms)
      faults += faults_in(tab, width, height)
    }
  }

  expect faults == []
}

test "however many words the bar has, a secret look begins with the mat's buttons above it" {
  set_time_limit(5m)
  tab = open_friends(colors_apart(), friends: named("W".repeat(12), "M".repeat(12)))
  press(tab, ["Stake 5 on Star", "Look in secret", "I'm {"M".repeat(12)}", "Open Star"])
  var covered = List<Text>()
  for (width, height) in windows {
    tab.resize(width, height)
    wait(100ms)
    (scoreboard, call) = (tab.bounding_box(css(".scoreboard")), tab.bounding_box("Call 5"))
    is_clear = scoreboard.y >= 0.0
      and scoreboard.y + scoreboard.height <= call.y
      and call.y + call.height <= tab.bounding_box(css(".prompt")).y
    if not is_clear { covered.push("{width} by {height}") }
  }

  expect covered == []
}

// Where everything is after Anna has looked in secret and hidden it again, and then in Boris's
// look.
fn places_after_a_look(hers: Packed, width: Int, height: Int) -> List<BoundingBox> {
  tab = open_friends(colors_apart(hers: hers))
  tab.resize(width, height)
  parts = css(".scoreboard, .pair, .doll, .moves button, .prompt")
  press(tab, ["Stake 1 on Sun", "Fold", "Stake 3 on Star", "Look in secret", "I'm Anna", "Hide"])
  at_the_table = tab.bounding_boxes(parts)
  press(tab, ["Call 3", "Pass", "Look in secret", "I'm Boris"])
  in_his_look = tab.bounding_boxes(parts)
  tab.close()
  at_the_table + in_his_look
}

test "how far the table is scrolled gives no hidden doll away, even just after a look" {
  set_time_limit(5m)
  (width, height) = each((360, 640), (480, 320), (667, 375), (1101, 621))
  expect places_after_a_look(packed("r8", "b7 b6 b5 r4 b3 r2 b1", "b2 r1"), width, height)
    == places_after_a_look(packed("r8 r7 r6 b5 r4 r3 r2 r1", "b7", "b2"), width, height)
}

test "even the widest names leave both purses in a phone's window" {
  set_time_limit(120s)
  tab = open_friends(
    each(anna_packing(), Stage.playing(friends_round([]))),
    friends: named("W".repeat(12), "M".repeat(12)),
  )
  tab.resize(320, 568)
  expect not tab.overflows_horizontally(css("html, .pair, .scoreboard"))
}
