import test_tabs { css, open_tab }
import ../helpers/anna_and_boris { boris_starts, open_friends }
import ../helpers/on_screen { press, purses }
import ../helpers/saves { save_duel }
import ../helpers/scenes { Screen, duel_at }

with test_tabs

test "on every screen, a tooltip that Tab can't reach is also a paragraph of the rules" {
  set_time_limit(120s)
  tab = open_tab("/")
  tab.press_in("How to play", "enter")
  var only_by_hovering = ":is([data-tip], [title]):not(button, [tabindex='0'])"
  for paragraph in tab.texts(css("dialog p")) {
    only_by_hovering.add(":not([data-tip=\"{paragraph}\"])")
  }

  tab.press("escape")
  for screen in Screen.all {
    save_duel(tab, duel_at(screen, 1))
    expect tab.count(css(only_by_hovering)) == 0
  }
}

test "the rules say what a bluff is" {
  tab = open_tab("/")
  tab.click("How to play")
  expect tab.has_text(
    css("dialog"),
    "A stake was a bluff if its nest was weaker than the one it faced",
  )
}

test "the rules say how to play a friend" {
  tab = open_tab("/")
  tab.click("How to play")
  expect tab.is_visible("Playing a friend") and tab.has_text(css("dialog"), "Look in secret")
}

test "the rules say what the shared table's ranges are" {
  tab = open_tab("/")
  tab.click("How to play")
  expect tab.has_text(css("dialog .friends"), "Could be gives the lowest and highest strength")
}

test "as the rules say, someone who can only just call can't open first" {
  tab = open_friends(:playing(boris_starts(11)), rounds_before: 1)
  press(tab, ["Stake 5 on Sun"])
  expect purses(tab) == ["58", "5"] and tab.is_disabled("Open Sun")
  expect tab.is_enabled("Call 5") and tab.is_enabled("Fold")
  tab.click("How to play")
  expect tab.has_text(
    css("dialog"),
    "They may pay to open one layer first, but only if they could still afford to call.",
  )
}

test "with one bead more, she can open and then call" {
  tab = open_friends(:playing(boris_starts(12)), rounds_before: 1)
  press(tab, ["Stake 5 on Sun", "Open Sun", "Call 5"])
  expect purses(tab) == ["58", "0"] and tab.texts(css("#mat-sun .pot b")) == ["14"]
}
