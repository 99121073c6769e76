// Everything fits on its mat and in the window, and no words touch others.
import test_tabs { css, wait }
import ../duel { Stage }
import ../helpers/anna_and_boris { anna_packing, friends_round, named, open_friends }
import ../helpers/measuring { are_words_apart, touches, windows }
import ../helpers/rounds { finished_round, packed }
import ../helpers/saves { save_duel }
import ../helpers/scenes { Screen, duel_at, open_after, open_at, open_packing }
import ../rules/packing { Packing }
import ../rules/places { Both, Mat }
import ../rules/round { Round }

with test_tabs

test "every screen fits a phone" {
  set_time_limit(120s)
  round = finished_round([:stake(:sun, 5), :fold, :stake(:moon, 5), :fold, :stake(:star, 1), :fold])
  tab = match each("packing", "betting", "showdown", "result") {
    "packing" => open_packing()
    "betting" => open_after([])
    "showdown" => open_at(:playing(round))
    else => open_at(:over, past: [round, round, round, round])
  }

  tab.resize(360, 700)
  expect not tab.overflows_horizontally(css("html, .pair"))
}

// Both players have a nest of all eight sizes on the Sun mat.
fn crowded(moment: Str) -> Stage {
  you = packed("r8 r7 r6 r5 r4 r3 r2 r1", "b8", "b7")
  rival = packed("g8 g7 g6 g5 g4 g3 g2 g1", "y8", "y7")
  if moment == "packing" {
    var packing = Packing(you.hand)
    for doll in you.dolls_on(:sun) { expect packing.place(doll, :sun) }
    return :packing_last(packing, rival)
  }

  var round = Round(Both { you, rival }, Both { you: 40, rival: 40 }, :you)
  if moment == "betting" { return :playing(round) }
  expect round.play(:you, :pass) and round.play(:rival, :stake(:sun, 5))
  if moment == "answering" { return :playing(round) }
  expect round.play(:you, :call) and round.play(:you, :pass) and round.play(:rival, :pass)
  round.reveal_all()
  :playing(round)
}

test "every doll, button and figure stays on its own mat, in a window of any size" {
  set_time_limit(5m)
  tab = open_at(crowded(each("packing", "betting", "answering", "showdown")))
  wait(1s)

  // Each layout is tightest at its narrowest, and a taller window has larger dolls.
  var spills = List<Text>()
  for width in [320, 390, 701, 768, 851, 1024, 1101, 1280, 1920] {
    for height in [400, 1100] {
      tab.resize(width, height)
      for mat in Mat.all {
        cloth = tab.bounding_box(css("#mat-{mat.name}"))
        parts = tab.bounding_boxes(css("#mat-{mat.name} :is(.doll, button, p)"))
        if parts.any(part => part.x < cloth.x or part.x + part.width > cloth.x + cloth.width) {
          spills.push("{mat.label} at {width} by {height}")
        }
      }
    }
  }

  expect spills == []
}

test "on an upright phone, no mat's name touches the words beside it" {
  set_time_limit(120s)
  tab = open_packing()
  save_duel(tab, duel_at(:your_turn, 1))

  // A scroll bar takes 15 pixels.
  tab.resize(each(360, 345), 640)
  for mat in Mat.all {
    owner = css("#mat-{mat.name} .owner", text: "Uncle Grisha's nest")
    expect not touches(tab.bounding_box(css("#mat-{mat.name} h2")), tab.bounding_box(owner))
    expect not tab.overflows_horizontally(owner)
  }
}

test "no words or buttons on a mat are printed over others, in a window of any size" {
  set_time_limit(5m)
  tab = open_packing()
  save_duel(tab, duel_at(each(Screen.your_turn, Screen.answering, Screen.round_over), 1))
  wait(1s)
  var clashes = List<Text>()
  for (width, height) in windows {
    tab.resize(width, height)
    if not are_words_apart(tab, ".pair") { clashes.push("{width} by {height}") }
  }

  expect clashes == []
}

test "even the widest names leave both purses in a phone's window" {
  set_time_limit(120s)
  tab = open_friends(
    each(anna_packing(), Stage.playing(friends_round([]))),
    friends: named("W".repeat(12), "M".repeat(12)),
  )
  tab.resize(320, 568)
  expect not tab.overflows_horizontally(css("html, .pair, .scoreboard"))
}
