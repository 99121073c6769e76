import test_tabs { css, open_tab }

with test_tabs

test "the first screen offers three rivals" {
  tab = open_tab("/")
  expect tab.texts(css(".rival strong")) == ["Masha", "Uncle Grisha", "Baba Zoya"]
}

test "the rules can be read before a duel, and during one" {
  tab = open_tab("/")
  tab.click("How to play")
  expect tab.texts(css("dialog .arithmetic")) == ["sizes 17 + colors 3 + innermost 3"]
  tab.click("Got it")
  tab.click("Play Masha")
  tab.click("How to play")
  expect tab.is_visible("1. Pack")
  tab.press("1")
  tab.press("escape")
  expect not tab.is_visible("1. Pack") and tab.count(css("#hand .pick")) == 10
}

test "the packing keys still work after the rules have been read" {
  tab = open_tab("/")
  tab.click("Play Masha")
  tab.click("How to play")
  tab.click("Got it")
  tab.press("1")
  expect tab.count(css("#hand .pick")) == 9
}

test "a doll that was held when a duel was left isn't carried into the next" {
  tab = open_tab("/")
  tab.click("Play Masha")
  tab.press_in(css("#hand .pick:first-child"), "enter")
  expect tab.count(css(".landing")) == 3
  tab.click("Leave the duel")
  tab.click("Leave")
  tab.click("Play Masha")
  expect tab.count(css(".landing")) == 0
}
