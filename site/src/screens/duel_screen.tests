import test_tabs { css, wait }
import ../scenes { finished_round, open_after, open_at, open_packing, purses, round_after, save }

with test_tabs

test "the purses and the abacus follow the antes, stakes and openings" {
  expect purses(open_packing()) == ["40", "40"]
  tab = open_after([:open(:sun), :stake(:moon, 5)])
  expect purses(tab) == ["30", "33"]
  expect tab.count(css(".abacus .bead")) == 80 and tab.count(css(".abacus .staked")) == 17
  expect tab.count(css(".abacus > g:nth-of-type(31).staked")) == 1
  expect tab.count(css(".abacus > g:nth-of-type(30).staked")) == 0
  expect tab.count(css("#mat-moon .pile .bead")) == 9
  tab.click("Call 5")
  expect purses(tab) == ["30", "28"]
}

test "leaving a duel asks first" {
  tab = open_after([])
  tab.click("Leave the duel")
  tab.click("Stay")
  expect tab.is_visible("Round 1 of 4")
  tab.click("Leave the duel")
  tab.click("Leave")
  tab.reload()
  expect tab.is_visible("Choose your rival")
}

test "the rival talks about what has just happened" {
  tab = open_after([:pass, :stake(:moon, 5)])
  expect tab.texts(css(".speech")) == ["Five. Do not hurry."]
  tab.click("Fold")
  expect tab.texts(css(".speech")) == ["A sensible child."]
}

test "the rival says the same over a bluff as over a great nest" {
  bluff = open_after([:pass, :stake(:sun, 3)]).texts(css(".speech"))
  expect open_after([:pass, :stake(:moon, 3)]).texts(css(".speech")) == bluff
}

test "the choice of sound outlasts a reload" {
  tab = open_packing()
  tab.click("Turn the sound on")
  tab.reload()
  expect tab.is_visible("Turn the sound off")
}

test "every screen fits a phone" {
  set_time_limit(120s)
  round =
    finished_round(40, [:stake(:sun, 5), :fold, :stake(:moon, 5), :fold, :stake(:star, 1), :fold])
  tab = match each("packing", "betting", "showdown", "result") {
    "packing" => open_packing()
    "betting" => open_after([])
    "showdown" => open_at(:playing(round))
    else => open_at(:over, past: [round, round, round, round])
  }

  tab.resize(360, 700)
  expect not tab.overflows_horizontally(css("html"))
}

test "on a phone, a stake on the last mat brings its buttons into view" {
  set_time_limit(120s)
  tab = open_after([])
  tab.resize(360, 600)
  wait(1s)
  save(tab, :playing(round_after([:pass, :stake(:star, 3)])))
  wait(1s)
  call = tab.bounding_box("Call 3")
  expect call.y + call.height <= tab.bounding_box(css(".prompt")).y
}

test "a finger can drag a doll, and an interrupted touch leaves her where she was" {
  set_time_limit(120s)
  tab = open_packing()
  tab.resize(390, 900)
  for is_interrupted in [true, false] {
    tab.finger_down("Pick up the red 8", 20.0, 30.0)
    tab.finger_move(css("#mat-star"), 100.0, 50.0)
    if is_interrupted { tab.cancel_touch() } else { tab.finger_up() }
    expect tab.count(css("#mat-star .pick")) == if is_interrupted { 0 } else { 1 }
    expect tab.count(css(".carried, .landing")) == 0
  }
}

test "the rival is sour after losing a round, and pleased after winning one" {
  tab = open_at(:playing(finished_round(40, [:stake(:sun, 3), :call, :pass, :pass])))
  expect tab.texts(css(".speech")) == ["Enjoy them while you hold them."]
  save(tab, :playing(finished_round(40, [:stake(:moon, 3), :call, :pass, :pass])))
  expect tab.texts(css(".speech")) == ["As I counted."]
}
