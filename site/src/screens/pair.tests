import test_tabs { BrowserTab, css, wait }
import ../helpers/anna_and_boris { colors_apart, open_friends }
import ../helpers/on_screen { is_shared, press, purses }
import ../helpers/rounds { packed }

with test_tabs

// What stands by each of a friend's nests, after their name.
fn said_of(tab: BrowserTab, name: Str) -> List<Text> {
  tab.texts(css(".pair p")).filter_map(line => line.strip_prefix("{name}'s nest: "))
}

test "the six ranges keep up with each doll that's opened, and go when the betting ends" {
  set_time_limit(120s)
  tab = open_friends(colors_apart())
  expect said_of(tab, "Anna") == ["Could be 10–55", "Could be 9–47", "Could be 4–7"]
  expect said_of(tab, "Boris") == ["Could be 10–58", "Could be 8–37", "Could be 9–44"]
  expect is_shared(tab) and tab.count(css(".fillings")) == 0 and purses(tab) == ["34", "34"]

  press(tab, ["Open Sun"])
  expect said_of(tab, "Anna") == ["Could be 10–55", "Could be 9–47", "Could be 4–7"]
  expect said_of(tab, "Boris") == ["Could be 20–58", "Could be 8–37", "Could be 9–44"]
  press(tab, ["Open Moon"])
  annas = said_of(tab, "Anna")
  expect annas == ["Could be 10–53", "Could be 18–47", "Could be 4–7"]
  expect said_of(tab, "Boris") == ["Could be 20–58", "Could be 8–37", "Could be 9–44"]
  tab.reload()
  expect said_of(tab, "Anna") == annas
  expect said_of(tab, "Boris") == ["Could be 20–58", "Could be 8–37", "Could be 9–44"]

  for move in ["Open Star", "Stake 3 on Moon"] {
    press(tab, [move])
    expect said_of(tab, "Anna") == annas
    expect said_of(tab, "Boris") == ["Could be 20–58", "Could be 8–37", "14"]
  }

  for move in ["Open Moon", "Fold", "Pass"] {
    press(tab, [move])
    expect said_of(tab, "Anna") == annas
    expect said_of(tab, "Boris") == ["Could be 20–55", "Could be 16–37", "14"]
  }

  press(tab, ["Pass, and show down"])
  expect said_of(tab, "Anna") == [] and said_of(tab, "Boris") == ["14"]
  for _ in 0..30 {
    expect tab.count(css(".could-be")) == 0
    wait(1s)
  }

  expect said_of(tab, "Anna") == ["29", "26", "4"] and purses(tab) == ["48", "32"]
}

test "a nest that can only have one strength says so, and can still be opened" {
  tab = open_friends(colors_apart(hers: packed("r8 r7 r6 b5 b4 r3 b2", "b7 r1", "r2")))
  press(tab, ["Pass", "Open Moon"])
  expect said_of(tab, "Anna") == ["Could be 24–52", "9", "Strength 4"]
  press(tab, ["Open Sun", "Open Star"])
  expect said_of(tab, "Anna") == ["Could be 30–52", "9", "4"]
}

test "a secret look has its own ranges, which are narrower if the looker's hidden dolls say more" {
  set_time_limit(120s)
  (star, in_look) = each(("g7", "Could be 4–7"), ("g7 r1", "Strength 4"))
  sun = if star == "g7" { "y8 y7 y5 g4 y3 g2" } else { "y8 y7 y5 g4 y3" }
  tab = open_friends(colors_apart(his: packed(sun, "g6 g5 y2", star)))
  press(tab, ["Pass"])
  expect said_of(tab, "Anna") == ["Could be 10–55", "Could be 9–47", "Could be 4–7"]
  press(tab, ["Look in secret", "I'm Boris"])
  expect tab.texts(css("#mat-star .range")) == [in_look] and tab.count(css(".could-be")) == 0
}
