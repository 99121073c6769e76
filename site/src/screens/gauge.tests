import random
import test_tabs { BrowserTab, css }
import ../helpers/anna_and_boris { colors_apart, open_friends }
import ../helpers/on_screen { press }
import ../helpers/rounds { finished_round, packed, random_move, random_round }
import ../helpers/saves { save }
import ../helpers/scenes { open_after, open_at }
import ../rules/dolls { Color, Doll, full_set }
import ../rules/guesses { guesses }
import ../rules/places { Both }
import ../rules/round { Round }

with test_tabs

// The strengths that have a bar on a mat's chart.
fn bars(tab: BrowserTab, mat: Str, kind: Str) -> List<Int> {
  var found = List<Int>()
  for value in 0..60 {
    if tab.count(css("#mat-{mat} .possible{kind}[x='{value * 5}']")) == 1 { found.push(value) }
  }

  found
}

test "the chart narrows to just the strengths that still fit" {
  tab = open_after([])

  // The weakest is 7 + 1 + 1. The strongest is r7 r6 g5 g4 g2 g1, at 25 + 1 + 4 × 3.
  expect tab.texts(css("#mat-star .range b")) == ["9–38"]
  tab.click("Open Star")

  // The red 7 and the blue 2 make 11 alone or with most 1s, and 14 with the blue 1.
  expect tab.texts(css("#mat-star .gauge p")) == ["Could be 11–14", "5 possible fillings"]
  expect bars(tab, "star", "") == [11, 14]
  expect bars(tab, "star", ".stronger") == [14] and bars(tab, "star", ".beaten").is_empty()
  expect tab.texts(css(".marker text")) == ["yours 23", "yours 25", "yours 11"]
}

test "a nest that's open all the way has one strength" {
  tab = open_after([:open(:sun), :pass])
  expect tab.texts(css("#mat-sun .gauge p")) == ["Strength 16"]
  expect bars(tab, "sun", ".beaten") == [16]
}

test "the tally crosses off your dolls and those on show, but not those that are hidden" {
  tab = open_after([:open(:moon), :pass])
  expect tab.texts(css(".lit.paint-red")) == ["6", "4", "3", "1"]
  expect tab.texts(css(".lit.paint-green")) == ["5", "4", "2", "1"]
  expect tab.texts(css(".tally p"))
    == ["Of these 18 dolls, 6 are in your rival's nests. The rest stayed in the box."]
}

test "the likeliest strength has the tallest bar, and your marker is under your strength" {
  tab = open_after([:open(:star), :pass])

  // Four of the five fillings make 11, which is drawn at 55. Only one makes 14.
  heights = [55, 70, 60].map(x => bar_height(tab, "#mat-star .bar[x='{x}']"))
  expect heights[0] > 0.99 and 0.1 < heights[1] < 0.9 and heights[2] == 0.0
  expect tab.attribute(css("#mat-star .marker"), "transform") == "translate(57 32)"
}

fn bar_height(tab: BrowserTab, selector: Str) -> F64 {
  style = tab.attribute(css(selector), "style") else panic("it has no style")
  style.replace(";", "").words().list().last()?.to_float() else panic("{style} has no height")
}

test "the question mark is as large as the largest doll that could be inside" {
  tab = open_after([:open(:moon), :pass])
  expect tab.attribute(css("#mat-moon .unknown"), "style")?.contains("--size: 5") == true
}

test "the tally crosses off a doll that no nest has room for any more" {
  // The gold 8 turns out to be empty, which leaves the green 6 and the red 7 to hide in.
  tab = open_after([:open(:sun), :pass, :open(:moon), :pass])
  expect tab.texts(css(".lit.paint-blue")) == ["6", "5", "2", "1"]
  expect tab.texts(css(".tally p"))
    == ["Of these 16 dolls, 6 are in your rival's nests. The rest stayed in the box."]
}

test "the tally says when nobody is hiding, and when nobody is left in doubt" {
  tab = open_at(:playing(finished_round([:pass, :pass])))
  expect tab.texts(css(".tally p")) == ["Nobody. All of your rival's dolls are on show."]
  expect tab.name_of(css(".chips")) == "Nobody"

  // Seven dolls are hidden in a 4 and two 3s, and you hold all the other small ones.
  you = packed("r8 b3 y2 y1", "b8 g7 g6", "g8 y7 y6")
  rival = packed("r4 r3 r2 r1", "g3 b2 b1", "y3 g2 g1")
  save(tab, :playing(Round(Both { you, rival }, Both { you: 40, rival: 40 }, :you)))
  expect tab.texts(css(".tally p")) == ["Every doll that's lit is in your rival's nests."]
  expect tab.name_of(css(".chips")) == "red 3, red 2, blue 2, green 2, red 1, blue 1, green 1"
}

test "at each moment of a round, the tally lights up just the dolls that are in some filling" {
  set_time_limit(120s)
  var rng = random.new(each(0..6)), round = random_round(:you, edit rng)
  tab = open_at(:playing(copy round))
  loop {
    var hiding = Set<Doll>()
    for mat in Mat.all {
      for guess in guesses(round.sight(:you), mat) {
        for doll in guess.inside { hiding.add(doll) }
      }
    }

    for color in Color.all {
      expected = full_set.filter(doll => doll.color == color and hiding.has(doll))
      expect tab.texts(css(".lit.paint-{color.name}")) == expected.map(doll => "{doll.size}")
    }

    if round.is_finished() { break }
    if round.betting.to_move() is some(seat) {
      expect round.play(seat, random_move(round, edit rng))
    } else {
      round.reveal()
    }

    save(tab, :playing(copy round))
  }
}

test "the rules say how to read the chart, for anyone who can't hover over it" {
  tab = open_after([])
  tab.press_in("How to play", "enter")
  expect tab.has_text(css("dialog"), "Tall bars are likelier, and you beat the green ones.")
}

test "a secret look counts the last doll that's hidden, and the fillings that are left" {
  set_time_limit(120s)
  tab = open_friends(colors_apart())
  press(tab, ["Open Sun"])
  for _ in 0..2 {
    press(tab, ["Stake 1 on Sun", "Open Sun", "Call 1", "Open Sun"])
  }

  press(tab, ["Stake 1 on Moon", "Open Moon", "Look in secret", "I'm Anna"])
  expect tab.texts(css(".tally p"))
    == ["Of these 10 dolls, 1 is in Boris's nests. The rest stayed in the box."]
  expect tab.texts(css(".gauge .range")) == ["Could be 37–40", "Could be 16–23", "Could be 9–19"]
  expect tab.texts(css(".fillings"))
    == ["5 possible fillings", "9 possible fillings", "11 possible fillings"]
}
