import test_tabs { BrowserTab, css, wait }
import ./helpers/anna_and_boris { colors_apart, friends_round, named, open_friends }
import ./helpers/on_screen { dolls_in, is_shared, press, prompt, purses, strengths }

with test_tabs

fn side(tab: BrowserTab, which: Str) -> List<Text> {
  Mat.all.map(mat => dolls_in(tab, "#mat-{mat.name} {which}"))
}

test "the shared table begins with six outer dolls and no strengths" {
  tab = open_friends(:playing(friends_round([])))
  expect is_shared(tab) and strengths(tab) == [] and tab.count(css(".tag, .speech")) == 0
  expect side(tab, ".yours") == ["red 8", "blue 8", "blue 4"]
  expect side(tab, ".theirs") == ["gold 8", "green 8", "red 7"]
  expect tab.texts(css(".pot b")) == ["4", "4", "4"] and purses(tab) == ["34", "34"]
}

test "nobody moves for either friend, however long they wait, and each keeps one side" {
  tab = open_friends(:playing(friends_round([])))
  wait(1m)
  expect prompt(tab).starts_with("Anna's turn (4 left)") and tab.is_visible("Anna's move")
  tab.click("Open Sun")
  wait(1m)
  expect prompt(tab).starts_with("Anna opens Sun and finds the gold 7. Boris's turn (4 left)")
  expect side(tab, ".theirs") == ["gold 8, gold 7", "green 8", "red 7"]
  expect tab.texts(css(".purse")) == ["Boris 35", "Anna 33"]
}

test "every move can be made at the shared table, and the story and the stamps go by name" {
  tab = open_friends(:playing(friends_round([])))
  press(tab, ["Open Sun", "Stake 5 on Moon", "Open Moon"])
  expect prompt(tab).ends_with("Anna, call 5 on Moon, or fold and lose the 2 you have there.")
  expect strengths(tab) == ["16"] and tab.is_visible("Boris's nest: 16")
  press(tab, ["Call 5", "Stake 3 on Star", "Fold", "Pass", "Pass, and show down"])
  wait(30s)
  expect tab.texts(css(".story li"))[2..] == [
    "Boris stakes 5 on Moon.",
    "Anna opens Moon and finds nothing at all.",
    "Anna calls.",
    "Anna stakes 3 on Star.",
    "Boris folds.",
    "Boris passes.",
    "Anna passes.",
  ]
  expect is_shared(tab) and strengths(tab) == ["27", "25", "16", "25", "26", "11"]
  expect tab.texts(css(".verdict")) == ["Boris wins: +2", "Anna wins: +7", "Boris folded: −2"]
  expect tab.texts(css("#mat-star .bluff")) == ["Anna's bluff worked!"]
  expect purses(tab) == ["35", "45"] and prompt(tab) == "Anna is up 5 beads this round."
}

test "a friend who's called You still goes by name" {
  tab = open_friends(:playing(friends_round([:pass, :pass])), friends: named("You", "Masha"))
  tab.click("Skip ahead")
  expect tab.texts(css(".story li"))[1..] == ["You passes.", "Masha passes."]
  expect prompt(tab) == "Masha is up 2 beads this round."
}

test "friends who end a round as they began it broke even" {
  tab = open_friends(colors_apart())
  press(tab, ["Stake 3 on Moon", "Call 3", "Pass", "Open Sun", "Pass", "Pass, and show down"])
  wait(30s)
  expect tab.texts(css(".verdict")) == ["Boris wins: +2", "Anna wins: +5", "Boris wins: +2"]
  expect purses(tab) == ["40", "40"] and prompt(tab) == "Anna and Boris broke even this round."
}
