import random
import test_tabs { BrowserTab, css, open_blank_tab, open_tab, wait }
import ../duel { Stage }
import ../helpers/anna_and_boris { friends_duel, named }
import ../helpers/on_screen { dolls_in, press, prompt }
import ../helpers/rounds { doll, hand, packed, sample_round }
import ../helpers/saves { save, save_duel }
import ../helpers/scenes { open_at, open_packing }

with test_tabs

// This picks up by the keyboard, since pressing a doll with the pointer needs a real browser.
fn put(tab: BrowserTab, names: [Str], mat: Str) {
  for name in names {
    tab.press_in("Pick up the {name}", "enter")
    tab.click("Put her on the {mat} mat")
  }
}

test "dolls nest by size, and the mat shows how its strength adds up" {
  tab = open_packing()
  put(tab, ["red 2", "blue 8", "red 5"], "Moon")
  expect dolls_in(tab, "#mat-moon .lineup") == "blue 8, red 5, red 2"
  expect tab.name_of(css("#mat-moon .preview svg[role=img]")) == "blue 8"
  expect tab.count(css("#mat-moon .shell")) == 3 and tab.count(css(".paint-red > .shell")) == 2
  expect tab.texts(css("#mat-moon .arithmetic")) == ["sizes 15 + colors 3 + innermost 2"]
  expect tab.texts(css("#mat-moon .strength b")) == ["20"]
  expect tab.texts(css("#mat-moon .pick:last-child .tag")) == ["+3", "×2"]
  expect tab.count(css("#mat-moon .tag")) == 2
  expect dolls_in(tab, "#hand") == "red 8, green 7, blue 4, gold 4, blue 3, green 3, gold 2"
  expect prompt(tab).ends_with("7 left to pack.")
}

test "each mat says what the held doll would do there, or why she can't go" {
  tab = open_packing()
  put(tab, ["blue 8"], "Sun")
  put(tab, ["gold 4"], "Moon")
  tab.click("Pick up the blue 4")
  expect tab.texts(css(".landing"))
    == ["Put here: 16 → 19", "No room for a second 4", "Put here: 0 → 8"]
  expect tab.is_disabled("Put her on the Moon mat")
}

test "a doll can be moved, taken back or let go" {
  tab = open_packing()
  put(tab, ["green 7"], "Sun")
  put(tab, ["green 7"], "Star")
  expect dolls_in(tab, "#mat-sun .lineup") == "" and dolls_in(tab, "#mat-star .lineup") == "green 7"
  tab.click("Pick up the green 7")
  expect tab.count(css(".landing")) == 2
  tab.press("escape")
  expect tab.count(css(".landing")) == 0
  tab.click("Pick up the green 7")
  tab.click("Back to your hand")
  expect tab.count(css("#hand .pick")) == 10
}

test "the nests can't be sealed with a doll left over, or a mat left empty" {
  tab = open_packing()
  put(tab, ["red 8", "green 7", "red 5", "blue 4", "blue 3", "red 2"], "Sun")
  put(tab, ["blue 8", "gold 4", "green 3"], "Moon")
  expect tab.is_disabled("Seal the nests")
  put(tab, ["gold 2"], "Moon")
  expect tab.is_disabled("Seal the nests") and prompt(tab) == "The Star mat needs a doll too."
  put(tab, ["blue 8"], "Star")
  tab.click("Seal the nests")
  expect tab.count(css(".pick")) == 0
}

test "the page can pack for you, and unpack, even while a doll is held" {
  tab = open_packing()
  tab.click("Pick up the red 8")
  tab.click("Pack for me")
  expect tab.count(css(".lineup .pick")) == 10 and tab.count(css(".landing")) == 0
  expect tab.is_enabled("Seal the nests")
  tab.click("Unpack")
  expect tab.count(css("#hand .pick")) == 10
}

// The dolls on each mat, and then those in your hand.
fn layout(tab: BrowserTab) -> List<Text> {
  Mat.all.map(mat => dolls_in(tab, "#mat-{mat.name} .lineup")) + [dolls_in(tab, "#hand")]
}

test "Undo goes back to before the first of several presses, and only once" {
  tab = open_packing()
  put(tab, ["red 8", "red 5"], "Sun")
  put(tab, ["blue 4"], "Star")
  expect not tab.is_visible("Undo")
  for label in ["Pack for me", "Pack for me", "Unpack", "Undo"] { tab.click(label) }
  expect layout(tab)
    == ["red 8, red 5", "", "blue 4", "blue 8, green 7, gold 4, blue 3, green 3, red 2, gold 2"]
  expect not tab.is_visible("Undo")
}

test "Undo isn't offered once you've moved a doll or sealed, or in the next round" {
  set_time_limit(120s)
  tab = open_packing()
  tab.click("Pack for me")
  expect tab.is_visible("Undo")
  tab.press_in("Pick up the red 8", "enter")
  tab.press("0")
  expect not tab.is_visible("Undo")

  tab.click("Pack for me")
  expect tab.is_visible("Undo")
  tab.click("Seal the nests")
  for _ in 0..40 {
    wait(1400ms)
    expect not tab.is_visible("Undo")
    for label in ["Fold", "Pass", "Pass, and show down", "Skip ahead", "Next round"] {
      if tab.count(css("button:enabled", text: label)) == 1 { tab.click(label) }
    }

    if tab.is_visible("Round 2 of 4") { break }
  }

  expect tab.count(css("#hand .pick")) == 10 and not tab.is_visible("Undo")
}

test "Undo isn't carried into another duel" {
  tab = open_packing()
  for label in ["Pack for me", "Leave the duel", "Leave", "Play Masha"] { tab.click(label) }
  expect tab.count(css("#hand .pick")) == 10 and not tab.is_visible("Undo")
}

test "in any run of presses and moves, Undo is offered and acts as a plain model says" {
  set_time_limit(120s)
  var rng = random.new(each(0..4)), undone = 0
  var earlier: List<Text>? = none
  tab = open_packing()
  for _ in 0..40 {
    before = layout(tab)
    choice = rng.below(4)
    if choice == 0 {
      tab.click(if rng.chance(0.5) { "Unpack" } else { "Pack for me" })
      if earlier is none { earlier = before }
    } else if choice == 1 and earlier.take() is some(expected) {
      tab.click("Undo")
      expect layout(tab) == expected
      undone += 1
    } else {
      // Some of these are refused, or put her back where she was.
      chosen = sample_round().packs.you.hand.dolls[rng.below(10)]
      tab.press_in("Pick up the {chosen.name()}", "enter")
      tab.press(["0", "1", "2", "3", "escape"][rng.below(5)])
      if layout(tab) != before { earlier = none }
    }

    expect tab.is_visible("Undo") == (earlier is not none)
  }

  expect undone > 0
}

test "moving a doll in another tab ends the offer of Undo, though other changes there don't" {
  first = open_packing()
  second = open_tab("/")
  first.click("Unpack")
  second.click("Turn the sound on")
  second.click("Turn the sound off")
  expect first.is_visible("Undo")
  put(second, ["red 8"], "Sun")
  second.press_in("Pick up the red 8", "enter")
  second.press("0")
  expect not first.is_visible("Undo")
}

test "in a tab that has fallen behind, no press undoes newer packing, or offers to" {
  tab = open_packing()
  tab.click("Pack for me")
  packs = sample_round().packs
  var newer = Packing(packs.you.hand)
  expect newer.place(doll("r2"), :moon)
  save(tab, :packing_last(newer, packs.rival), is_heard: false)
  tab.click(each("Undo", "Unpack"))
  expect layout(tab)[..3] == ["", "red 2", ""] and not tab.is_visible("Undo")
}

test "Undo fits beside the other buttons, and doesn't move them from under your finger" {
  set_time_limit(120s)
  (width, height) = each((320, 568), (360, 640), (667, 375), (701, 900), (844, 390))
  tab = open_packing()
  tab.resize(width, height)
  others = css(".prompt button:not(.undo)")
  before = tab.bounding_boxes(others).map(box => (box.x, box.width))
  tab.click("Pack for me")
  expect tab.is_visible("Undo") and not tab.overflows_horizontally(css("html, .prompt"))
  expect tab.bounding_boxes(others).map(box => (box.x, box.width)) == before
}

test "half-packed nests are still there after a reload" {
  tab = open_packing()
  put(tab, ["red 8", "red 2"], "Star")
  tab.reload()
  expect dolls_in(tab, "#mat-star .lineup") == "red 8, red 2"
}

test "the game goes on when the browser won't save it" {
  tab = open_packing()
  tab.set_storage_full(true)
  put(tab, ["red 8", "red 2"], "Star")
  expect dolls_in(tab, "#mat-star .lineup") == "red 8, red 2"
}

fn lift(tab: BrowserTab, name: Str) {
  tab.point_at("Pick up the {name}", 15.0, 30.0)
  tab.pointer_down()
  tab.point_at(css("#hand"), 5.0, 5.0)
}

fn let_go_over(tab: BrowserTab, selector: Str) {
  tab.point_at(css(selector), 20.0, 10.0)
  tab.pointer_up()
  wait(1s)
}

test "a doll can be dragged to a mat, on to another, and back to your hand" {
  tab = open_packing()
  for mat in ["sun", "star"] {
    lift(tab, "red 5")
    let_go_over(tab, "#mat-{mat}")
    expect dolls_in(tab, "#mat-{mat} .lineup") == "red 5" and tab.count(css("#hand .pick")) == 9
  }

  lift(tab, "red 5")
  let_go_over(tab, "#hand")
  expect tab.count(css("#hand .pick")) == 10 and tab.count(css(".landing")) == 0
}

test "a drag that's refused, dropped elsewhere or interrupted changes nothing" {
  tab = open_packing()
  put(tab, ["red 8"], "Sun")
  before = tab.screen()
  for selector in ["#mat-sun", ".prompt"] {
    lift(tab, "blue 8")
    expect tab.count(css(".carried")) == 1
    let_go_over(tab, selector)
    expect tab.screen() == before
  }

  lift(tab, "blue 8")
  tab.press("escape")
  let_go_over(tab, "#mat-moon")
  expect tab.screen() == before
}

test "a finger can drag a doll, and an interrupted touch leaves her where she was" {
  set_time_limit(120s)
  tab = open_packing()
  tab.resize(390, 900)
  for is_interrupted in [true, false] {
    tab.finger_down("Pick up the red 8", 20.0, 30.0)
    tab.finger_move(css("#mat-star"), 100.0, 50.0)
    if is_interrupted { tab.cancel_touch() } else { tab.finger_up() }
    expect tab.count(css("#mat-star .pick")) == if is_interrupted { 0 } else { 1 }
    expect tab.count(css(".carried, .landing")) == 0
  }
}

test "the number keys place the held doll, or else the largest that's left" {
  tab = open_packing()
  for key in ["1", "1", "2", "1"] { tab.press(key) }
  expect dolls_in(tab, "#mat-sun .lineup") == "red 8, green 7"
  expect dolls_in(tab, "#mat-moon .lineup") == "blue 8"
  tab.press_in("Pick up the gold 2", "enter")
  tab.press("3")
  expect dolls_in(tab, "#mat-star .lineup") == "gold 2"
  tab.press_in("Pick up the gold 2", "enter")
  tab.press("0")
  expect dolls_in(tab, "#mat-star .lineup") == ""
}

test "on a tablet, the innermost doll of a large nest can still be picked up" {
  set_time_limit(120s)
  tab = open_packing()
  tab.resize(768, 1024)
  put(tab, ["red 8", "green 7", "red 5", "blue 4", "blue 3", "red 2"], "Sun")
  wait(1s)
  expect not tab.bounding_box("Pick up the red 2").overlaps(tab.bounding_box(css("#mat-moon")))
  tab.click("Pick up the red 2")
  expect prompt(tab) == "Choose a mat for the red 2."
}

// No hand takes more room than this one.
fn widest_hand() -> Stage {
  theirs = packed("y8 y4 y3 y2", "y7 r4 r3", "y6 b4 b3")
  :packing_last(Packing(hand("r8 b8 g8 r7 b7 g7 r6 b6 g6 r5")), theirs)
}

// The header, the mats, the loose dolls' numbers and the bar are in the window, one under another.
fn is_all_in_view(tab: BrowserTab, height: Int) -> Bool {
  var floor = 0.0
  for selector in ["header", ".workbench", "#hand :is(text, p)", ".prompt"] {
    boxes = tab.bounding_boxes(css(selector))
    if boxes.any(box => box.y < floor) { return false }
    for box in boxes { floor = max(floor, box.y + box.height) }
  }

  floor <= F64(height) + 0.5 and not tab.overflows_horizontally(css("html, #hand"))
}

test "on a phone that's held sideways, all ten dolls can be dragged or tapped without scrolling" {
  set_time_limit(5m)
  (width, height) = each((667, 375), (844, 390))
  is_dragged = each(true, false)
  tab = open_at(widest_hand())
  tab.resize(width, height)
  for at in 0..10 {
    expect is_all_in_view(tab, height)
    (next, mat) = (css("#hand .pick:first-child"), Mat.all[at % 3])
    if is_dragged {
      tab.finger_down(next, 15.0, 30.0)
      tab.finger_move(css("#mat-{mat.name}"), 100.0, 50.0)
      tab.finger_up()
    } else {
      tab.tap(next)
      tab.tap("Put her on the {mat.label} mat")
    }
  }

  expect is_all_in_view(tab, height) and tab.is_enabled("Seal the nests")
}

// A touch screen has larger buttons.
fn open_phone(width: Int, height: Int) -> BrowserTab {
  tab = open_blank_tab()
  tab.add_touch_screen()
  tab.resize(width, height)
  tab.visit("/")
  tab
}

test "on a small phone that's held sideways, packing begins with every doll and mat in view" {
  set_time_limit(5m)
  tab = open_phone(each(480, 533, 559), 320)
  press(
    tab,
    each(["Play Masha"].list(), ["Play a friend", "Start the duel", "I'm Player 1"].list()),
  )
  expect tab.count(css("#hand .pick")) == 10

  // Dolls of one size are next to each other in the hand, so each of these has room.
  for at in 0..10 {
    expect is_all_in_view(tab, 320)
    tab.tap(css("#hand .pick:first-child"))
    expect is_all_in_view(tab, 320)
    tab.tap("Put her on the {Mat.all[at % 3].label} mat")
  }

  expect is_all_in_view(tab, 320) and tab.is_enabled("Seal the nests")
}

test "the mats and the loose dolls are in view together in any low window" {
  set_time_limit(120s)
  tab = open_at(widest_hand())

  // "Undo" and "Back to your hand" take room too.
  put(tab, ["red 5"], "Sun")
  tab.click("Unpack")
  is_holding = each(true, false)
  if is_holding {
    tab.click("Undo")
    tab.press_in("Pick up the red 5", "enter")
  }

  var cramped = List<Text>()
  for (width, height) in [
    (480, 320), (568, 320), (640, 345), (780, 280), (932, 430), (700, 620), (701, 561), (1280, 561),
  ] {
    tab.resize(width, height)
    numbers = tab.bounding_boxes(css("#hand text"))
    is_covered = is_holding
      and tab.bounding_boxes(css(".take-back"))
        .any(button => numbers.any(number => number.overlaps(button)))
    if is_covered or not is_all_in_view(tab, height) { cramped.push("{width} by {height}") }
  }

  expect cramped == []
}

test "on any phone that's held sideways, from 480 by 320 up, all of the packing is in view" {
  set_time_limit(5m)
  tab = open_phone(480, 320)
  if each(true, false) {
    save(tab, widest_hand())
  } else {
    save_duel(tab, friends_duel(widest_hand(), friends: named("W".repeat(12), "M".repeat(12))))
    press(tab, ["I'm {"M".repeat(12)}"])
  }

  // Each of these leaves other words and buttons in the bar.
  press(tab, each(["Unpack"].list(), ["Pack for me"].list(), ["Pick up the green 8"].list()))
  var cramped = List<Text>()
  for width in [480, 520, 559, 560, 640, 700, 701, 932] {
    for height in [320, 375, 479] {
      tab.resize(width, height)
      is_cut_off = tab.overflows_horizontally(css("header, .workbench, .prompt, .prompt p"))
      if is_cut_off or not is_all_in_view(tab, height) { cramped.push("{width} by {height}") }
    }
  }

  expect cramped == []
}
