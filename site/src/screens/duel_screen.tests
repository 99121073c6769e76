import test_tabs { css }
import ../scenes { open_after, open_packing, purses }

with test_tabs

test "the purses and the abacus follow the antes, stakes and openings" {
  expect purses(open_packing()) == ["40", "40"]
  tab = open_after([:open(:sun), :stake(:moon, 5)])
  expect purses(tab) == ["30", "33"]
  expect tab.count(css(".abacus .bead")) == 80 and tab.count(css(".abacus .staked")) == 17
  expect tab.count(css(".abacus > g:nth-of-type(31).staked")) == 1
  expect tab.count(css(".abacus > g:nth-of-type(30).staked")) == 0
  expect tab.count(css("#mat-moon .pile .bead")) == 9
  tab.click("Call 5")
  expect purses(tab) == ["30", "28"]
}

test "leaving a duel asks first" {
  tab = open_after([])
  tab.click("Leave the duel")
  tab.click("Stay")
  expect tab.is_visible("Round 1 of 4")
  tab.click("Leave the duel")
  tab.click("Leave")
  tab.reload()
  expect tab.is_visible("Choose your rival")
}

test "the rival talks about what has just happened" {
  tab = open_after([:pass, :stake(:moon, 5)])
  expect tab.texts(css(".speech")) == ["Five. Do not hurry."]
  tab.click("Fold")
  expect tab.texts(css(".speech")) == ["A sensible child."]
}

test "the rival says the same over a bluff as over a great nest" {
  bluff = open_after([:pass, :stake(:sun, 3)]).texts(css(".speech"))
  expect open_after([:pass, :stake(:moon, 3)]).texts(css(".speech")) == bluff
}

test "the choice of sound outlasts a reload" {
  tab = open_packing()
  tab.click("Turn the sound on")
  tab.reload()
  expect tab.is_visible("Turn the sound off")
}
