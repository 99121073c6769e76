import test_tabs { BrowserTab, css, wait }
import ../helpers/anna_and_boris { boris_starts, open_friends }
import ../helpers/on_screen { enter_names, press, purses }
import ../helpers/rounds { finished_round }
import ../helpers/scenes { open_at, open_last_showdown }

with test_tabs

test "the result lists what you won and lost on each mat" {
  tab = open_last_showdown()
  tab.click("See the result")
  expect tab.is_visible("You win!") and tab.is_visible("You finish with 47 beads to 33.")
  rows = tab.texts(css(".ledger .gain")).chunks(5).list().map(row => row.join(" "))
  expect rows == ["+7 −2 0 0 +5", "+2 −2 0 −1 −1", "−2 −2 0 0 −4", "+2 +2 +2 +1 +7"]
  expect tab.texts(css(".ledger small"))[6..9] == ["23 v 16, folded", "25 v 39", "11 v 11"]
}

test "a win is recorded once, and playing again starts from 40 beads each" {
  tab = open_last_showdown()
  tab.click("See the result")
  tab.reload()
  tab.click("Play again")
  expect tab.is_visible("Round 1 of 4") and purses(tab) == ["40", "40"]
  tab.click("Leave the duel")
  tab.click("Leave")
  expect tab.texts(css(".record")) == ["You've won 1 and lost 0"]
}

test "running out of beads loses the duel early" {
  tab = open_at(
    :playing(
      finished_round(
        [:stake(:moon, 3), :call, :open(:sun), :pass, :stake(:star, 1), :fold, :pass, :pass],
        beads: 9,
      )
    )
  )
  tab.click("See the result")
  expect tab.is_visible("Baba Zoya wins")
  expect tab.texts(css(".summary"))
    == ["You finish with 5 beads to 75. There weren't enough left on one side for another round."]
  wait(1s)
  tab.click("Choose another rival")
  expect tab.texts(css(".record")) == ["You've won 0 and lost 1"]
}

test "level purses are a draw, which isn't recorded" {
  even = finished_round([:pass, :pass])
  tab = open_at(:playing(even), past: [even, even, even])
  tab.click("See the result")
  expect tab.is_visible("A draw")
  tab.click("Choose another rival")
  expect tab.is_visible("Choose your rival") and tab.count(css(".record")) == 0
}

test "a duel that has been won is recorded, even if you leave without seeing the result" {
  tab = open_last_showdown()
  tab.click("Leave the duel")
  tab.click("Leave")
  expect tab.texts(css(".record")) == ["You've won 1 and lost 0"]
}

fn result_of(tab: BrowserTab) -> List<Text> {
  tab.texts(css(".result > :is(h2, .summary, .score)"))
}

test "a draw between friends leaves them with no score" {
  set_time_limit(120s)
  tab = open_friends(:playing(boris_starts(40)), rounds_before: 3)
  press(tab, [
    "Pass",
    "Stake 3 on Moon",
    "Call 3",
    "Pass",
    "Open Sun",
    "Pass",
    "Pass, and show down",
  ])
  press(tab, ["Skip ahead", "See the result"])
  expect result_of(tab) == [
    "A draw",
    "Anna finishes with 40 beads, and Boris with 40.",
    "No score yet between Anna and Boris",
  ]
}

test "a friend who runs out of beads loses early, and leaving the result asks nothing" {
  set_time_limit(120s)
  tab = open_friends(:playing(boris_starts(7)), rounds_before: 1)
  press(tab, [
    "Stake 1 on Moon",
    "Fold",
    "Pass",
    "Pass, and show down",
    "Skip ahead",
    "See the result",
  ])
  expect result_of(tab) == [
    "Boris wins!",
    "Anna finishes with 1 bead, and Boris with 79. There weren't enough left on one side for another round.",
    "Duels won: Anna 0, Boris 1",
  ]
  press(tab, ["Leave the duel"])
  expect tab.is_visible("Choose your rival") and tab.count(css("dialog")) == 0
  expect enter_names(tab, "Anna", "Boris") == "Duels won: Anna 0, Boris 1"
}
