import test_tabs { BrowserTab, css, open_tab }
import ../helpers/anna_and_boris {
  anna_packing, boris_packing, colors_apart, friends_duel, friends_round, named, open_friends,
}
import ../helpers/on_screen { is_at_curtain, press, prompt, purses }
import ../helpers/saves { save_duel, saved_in, saved_text }
import ../helpers/scenes { open_at }
import ../saved { score }

with test_tabs

// Anna's wins, and then Boris's.
fn saved_score(tab: BrowserTab) -> (Int, Int) {
  wins = score(saved_in(tab), named("Anna", "Boris"))
  (wins.you, wins.rival)
}

fn choices(tab: BrowserTab) -> List<Text> { tab.texts(css("dialog button")) }

test "leaving doesn't count when only one friend has sealed" {
  tab = open_friends(boris_packing())
  tab.click("Leave the duel")
  expect tab.has_text(css("dialog"), "it won't count") and choices(tab) == ["Leave", "Stay"]
  tab.click("Leave")
  expect tab.is_visible("Choose your rival") and saved_score(tab) == (0, 0)
}

test "after that, giving up is a win for the other, and staying changes nothing" {
  (quitter, wins) = each(("Anna", (0, 1)), ("Boris", (1, 0)))
  tab = open_friends(anna_packing(), rounds_before: 1)
  saved = saved_text(tab)
  press(tab, ["Leave the duel", "Stay"])
  expect saved_text(tab) == saved and purses(tab) == ["35", "45"]
  tab.click("Leave the duel")
  expect choices(tab) == ["Anna gives up", "Boris gives up", "Stay"]
  tab.click("{quitter} gives up")
  expect saved_score(tab) == wins
}

test "the question keeps up with another tab, and nobody gives up in the last showdown" {
  tab = open_friends(:playing(friends_round([:pass], beads: 42)), rounds_before: 3)
  tab.click("Leave the duel")
  expect choices(tab).size == 3
  open_tab("/").click("Pass, and show down")
  expect tab.has_text(css("dialog"), "true result counts") and choices(tab) == ["Leave", "Stay"]

  // It will leave them 40 beads each.
  tab.click("Leave")
  expect tab.is_visible("Choose your rival") and saved_score(tab) == (0, 0)
}

test "if hidden dolls decide whether the duel ends early, they're opened before the question" {
  // Anna will be left with 5 beads or 6. With 12 she could go on whatever is hidden.
  (beads, stamps, buttons) = each((7, 3, 2), (8, 3, 3), (12, 0, 3))
  tab = open_friends(:playing(friends_round([:pass, :pass], beads: beads)))
  tab.click("Leave the duel")
  expect choices(tab).size == buttons
  tab.click("Stay")
  expect tab.count(css(".verdict")) == stamps
}

test "in a tab that has fallen behind, nobody gives up a duel that they've since won" {
  tab = open_friends(:playing(friends_round([:pass], beads: 60)), rounds_before: 3)
  won = friends_duel(:playing(friends_round([:pass, :pass], beads: 60)), rounds_before: 3)
  save_duel(tab, won, is_heard: false)
  press(tab, ["Leave the duel", "Anna gives up", "Leave"])
  expect saved_score(tab) == (1, 0)
}

test "the result goes by name and has the score, and playing again swaps who starts" {
  tab = open_friends(:playing(friends_round([:pass, :pass])), rounds_before: 3)
  press(tab, ["Skip ahead", "See the result"])
  tab.reload()
  expect tab.texts(css(".result > :is(h2, p)")) == [
    "Boris wins!",
    "Anna finishes with 38 beads, and Boris with 42.",
    "Duels won: Anna 0, Boris 1",
    "Anna's beads, round by round",
  ]
  press(tab, ["Play again"])
  for name in ["Boris", "Anna"] {
    expect is_at_curtain(tab, name)
    press(tab, ["I'm {name}", "Pack for me", "Seal the nests"])
  }

  expect prompt(tab).starts_with("Boris's turn")
  press(tab, ["Leave the duel", "Boris gives up"])
  expect saved_score(tab) == (1, 1)
}

test "the question starts on Stay, and Escape closes it and changes nothing" {
  is_friends = each(true, false)
  tab = if is_friends { open_friends(colors_apart()) } else { open_at(colors_apart()) }
  saved = saved_text(tab)
  tab.press_in("Leave the duel", "enter")
  if is_friends {
    expect tab.texts(css("dialog p")) == [
      "You've both sealed your first nests, so giving up is a win for the other. You can't come back to it.",
    ]
    expect choices(tab) == ["Anna gives up", "Boris gives up", "Stay"]
  } else {
    expect choices(tab) == ["Stay", "Leave"]
  }

  expect tab.is_focused("Stay")
  tab.press("escape")
  expect tab.count(css("dialog")) == 0 and saved_text(tab) == saved
  expect tab.is_focused("Leave the duel")
}

test "friends' question goes when another tab leaves their duel, or starts another" {
  tab = open_friends(colors_apart())
  tab.click("Leave the duel")
  expect choices(tab).size == 3
  save_duel(tab, each(none, some(friends_duel(anna_packing()))))
  expect tab.count(css("dialog")) == 0
}
