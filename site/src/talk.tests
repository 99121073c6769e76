import test_tabs { css }
import ./helpers/anna_and_boris { nests_apart }
import ./helpers/rounds { finished_round, round_after }
import ./helpers/saves { save }
import ./helpers/scenes { open_after, open_at }

with test_tabs

test "the rival talks about what has just happened" {
  tab = open_after([:pass, :stake(:moon, 5)])
  expect tab.texts(css(".speech")) == ["Five. Do not hurry."]
  tab.click("Fold")
  expect tab.texts(css(".speech")) == ["A sensible child."]
}

test "the rival says the same over a bluff as over a great nest" {
  bluff = open_after([:pass, :stake(:sun, 3)]).texts(css(".speech"))
  expect open_after([:pass, :stake(:moon, 3)]).texts(css(".speech")) == bluff
}

test "the rival is sour after losing a round, and pleased after winning one" {
  tab = open_at(:playing(finished_round([:stake(:sun, 3), :call, :pass, :pass])))
  expect tab.texts(css(".speech")) == ["Enjoy them while you hold them."]
  save(tab, :playing(finished_round([:stake(:moon, 3), :call, :pass, :pass])))
  expect tab.texts(css(".speech")) == ["As I counted."]
}

test "the rival remarks on opening a doll that's empty" {
  tab = open_at(:playing(round_after([:pass, :open(:star)], packs: nests_apart())))
  expect tab.texts(css(".story li:last-child"))
    == ["Baba Zoya opens Star and finds nothing at all."]
  expect tab.texts(css(".speech")) == ["And there the family ends."]
}
