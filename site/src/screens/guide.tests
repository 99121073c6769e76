import test_tabs { css, open_tab }
import ../scenes { Screen, duel_at, save_duel }

with test_tabs

test "on every screen, a tooltip that Tab can't reach is also a paragraph of the rules" {
  set_time_limit(120s)
  tab = open_tab("/")
  tab.press_in("How to play", "enter")
  var only_by_hovering = ":is([data-tip], [title]):not(button, [tabindex='0'])"
  for paragraph in tab.texts(css("dialog p")) {
    only_by_hovering.add(":not([data-tip=\"{paragraph}\"])")
  }

  tab.press("escape")
  for screen in Screen.all {
    save_duel(tab, duel_at(screen, 1))
    expect tab.count(css(only_by_hovering)) == 0
  }
}

test "the rules say what a bluff is" {
  tab = open_tab("/")
  tab.click("How to play")
  expect tab.has_text(
    css("dialog"),
    "A stake was a bluff if its nest was weaker than the one it faced",
  )
}

test "the rules say how to play a friend" {
  tab = open_tab("/")
  tab.click("How to play")
  expect tab.is_visible("Playing a friend") and tab.has_text(css("dialog"), "Look in secret")
}

test "the rules say what the shared table's ranges are" {
  tab = open_tab("/")
  tab.click("How to play")
  expect tab.has_text(css("dialog .friends"), "Could be gives the lowest and highest strength")
}
