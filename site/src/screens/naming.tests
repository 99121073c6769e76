import test_tabs { BrowserTab, css }
import ../helpers/on_screen { enter_names, is_at_curtain, press }
import ../helpers/saves { open_saved, saved_with }
import ../rival/characters { Rival }
import ../saved { Record }

with test_tabs

fn open_welcome() -> BrowserTab {
  open_saved(saved_with(none, records: [(Rival.masha, Record { won: 2, lost: 1 })]))
}

test "names that are too long or the same are refused, with the reason" {
  (first, second, told) = each(
    ("Anna", " anna ", "You need two different names, not counting capitals."),
    ("Player 2", "", "You need two different names, not counting capitals."),
    ("Konstantinova", "Boris", "The first name is over 12 characters."),
    ("Anna", "Konstantinova", "The second name is over 12 characters."),
  )
  tab = open_welcome()
  expect enter_names(tab, first, second) == told
  tab.click("Start the duel")
  expect tab.is_visible(told) and tab.count(css(".curtain")) == 0
}

test "two blanks start a duel between Player 1 and Player 2" {
  tab = open_welcome()
  for label in ["Play a friend", "Start the duel", "I'm Player 1"] { tab.click(label) }

  // That last click came too soon to lift the curtain.
  expect is_at_curtain(tab, "Player 1")
  expect tab.texts(css(".purse")) == ["Player 2 40", "Player 1 40"]
}

fn seal_and_give_up(tab: BrowserTab, first: Str, second: Str) {
  press(tab, ["Start the duel"])
  for name in [first, second] { press(tab, ["I'm {name}", "Pack for me", "Seal the nests"]) }
  press(tab, ["Leave the duel", "{first} gives up"])
}

test "the last pair is offered, and each pair of names has its own score" {
  set_time_limit(120s)
  tab = open_welcome()
  expect enter_names(tab, " Anna ", "Boris") == "No score yet between Anna and Boris"
  seal_and_give_up(tab, "Anna", "Boris")
  tab.reload()
  tab.click("Play a friend")
  expect tab.value("First player") == "Anna" and tab.value("Second player") == "Boris"
  expect tab.is_visible("Duels won: Anna 0, Boris 1")
  press(tab, ["Cancel"])
  expect enter_names(tab, "BORIS", "anna") == "Duels won: BORIS 1, anna 0"
  press(tab, ["Cancel"])

  expect enter_names(tab, "Anna", "Masha") == "No score yet between Anna and Masha"
  seal_and_give_up(tab, "Anna", "Masha")
  expect tab.texts(css(".record")) == ["You've won 2 and lost 1"]
}
