import test_tabs { css }
import ../helpers/on_screen { purses }
import ../helpers/scenes { open_after, open_packing }

with test_tabs

test "the purses and the abacus follow the antes, stakes and openings" {
  expect purses(open_packing()) == ["40", "40"]
  tab = open_after([:open(:sun), :stake(:moon, 5)])
  expect purses(tab) == ["30", "33"]
  expect tab.count(css(".abacus .bead")) == 80 and tab.count(css(".abacus .staked")) == 17
  expect tab.count(css(".abacus > g:nth-of-type(31).staked")) == 1
  expect tab.count(css(".abacus > g:nth-of-type(30).staked")) == 0
  expect tab.count(css("#mat-moon .pile .bead")) == 9
  tab.click("Call 5")
  expect purses(tab) == ["30", "28"]
}

test "the choice of sound outlasts a reload" {
  tab = open_packing()
  tab.click("Turn the sound on")
  tab.reload()
  expect tab.is_visible("Turn the sound off")
}
