import test_tabs { BrowserTab, css, open_tab, role, wait }
import ./helpers/on_screen { press, purses }
import ./helpers/rounds { finished_round }
import ./helpers/saves { saved_text, storage_key }
import ./helpers/scenes { open_after, open_at, open_packing }

with test_tabs

test "the first screen offers three rivals" {
  tab = open_tab("/")
  expect tab.texts(css(".rival strong")) == ["Masha", "Uncle Grisha", "Baba Zoya"]
}

test "the rules can be read before a duel, and during one" {
  tab = open_tab("/")
  tab.click("How to play")
  expect tab.texts(css("dialog .arithmetic")) == ["sizes 17 + colors 3 + innermost 3"]
  tab.click("Got it")
  tab.click("Play Masha")
  tab.click("How to play")
  expect tab.is_visible("1. Pack")
  tab.press("1")
  tab.press("escape")
  expect not tab.is_visible("1. Pack") and tab.count(css("#hand .pick")) == 10
}

test "the packing keys still work after the rules have been read" {
  tab = open_tab("/")
  tab.click("Play Masha")
  tab.click("How to play")
  tab.click("Got it")
  tab.press("1")
  expect tab.count(css("#hand .pick")) == 9
}

test "a doll that was held when a duel was left isn't carried into the next" {
  tab = open_tab("/")
  tab.click("Play Masha")
  tab.press_in(css("#hand .pick:first-child"), "enter")
  expect tab.count(css(".landing")) == 3
  tab.click("Leave the duel")
  tab.click("Leave")
  tab.click("Play Masha")
  expect tab.count(css(".landing")) == 0
}

fn hand_in(tab: BrowserTab) -> List<Text> {
  List.filled_by(10, at => tab.name_of(css("#hand .pick:nth-child({at + 1})")))
}

test "each duel is shuffled afresh" {
  tab = open_tab("/")
  tab.click("Play Masha")
  first = hand_in(tab)
  tab.click("Leave the duel")
  tab.click("Leave")
  tab.click("Play Masha")
  expect hand_in(tab) != first
}

fn next_hand() -> List<Text> {
  tab = open_at(:playing(finished_round([:pass, :pass])))
  tab.click("Next round")
  hand = hand_in(tab)
  tab.close()
  hand
}

test "so is each later round" { expect next_hand() != next_hand() }

// Presses the first of these that's there to be pressed.
fn press_one_of(tab: BrowserTab, labels: [Str]) {
  for label in labels {
    if tab.is_visible(role(:button, label)) and tab.is_enabled(label) { return tab.click(label) }
  }
}

test "the first round goes as README.md says" {
  set_time_limit(5m)
  tab = open_tab("/")
  tab.click("Play Masha")
  expect tab.count(css("#hand .pick")) == 10 and purses(tab) == ["40", "40"]
  press(tab, ["Pack for me", "Seal the nests"])
  expect purses(tab) == ["34", "34"] and tab.count(css(".theirs .figure")) == 3
  tab.click("Stake 3 on Moon")
  expect purses(tab) == ["34", "31"] and tab.texts(css("#mat-moon .pot b")) == ["7"]
  for _ in 0..60 {
    wait(1400ms)
    press_one_of(tab, ["Call 1", "Call 3", "Call 5", "Pass", "Pass, and show down", "Next round"])
    if tab.is_visible("Round 2 of 4") { break }
  }

  expect tab.is_visible("Round 2 of 4")
}

test "a whole duel can be played, and the ledger accounts for every bead" {
  set_time_limit(5m)
  tab = open_tab("/")
  tab.click("Play Uncle Grisha")
  for _ in 0..200 {
    if tab.is_visible("Play again") { break }
    press_one_of(tab, [
      "Seal the nests", "Pack for me", "Call 1", "Call 3", "Fold", "Stake 3 on Moon", "Pass",
      "Pass, and show down", "Skip ahead", "Next round", "See the result",
    ])
    wait(1400ms)
  }

  totals = tab.texts(css(".ledger td:last-child .gain"))
  gain = totals.sum(total => total.replace("−", "-").to_int() else panic("{total} isn't a number"))
  expect not totals.is_empty() and purses(tab) == ["{40 - gain}", "{40 + gain}"]
}

test "two tabs share one duel, so neither can repack what the other has sealed" {
  first = open_packing()
  second = open_tab("/")
  first.click("Pack for me")
  second.press_in("Pick up the red 8", "enter")
  first.click("Seal the nests")
  sealed = first.texts(css(".own-strength b"))
  second.press("0")
  expect sealed.size == 3 and second.texts(css(".own-strength b")) == sealed

  // Both tabs let the rival move, but she only answers once.
  wait(1s)
  first.press_in("Stake 1 on Moon", "enter")
  wait(1500ms)
  expect second.texts(css(".story li"))[1..] == ["You stake 1 on Moon.", "Baba Zoya calls."]
}

test "a saved duel that breaks a rule is set aside" {
  tab = open_after([])
  saved = saved_text(tab)
  nest = `{"size":8,"color":"red"},{"size":5,"color":"red"},{"size":2,"color":"red"}`
  inside_out = `{"size":2,"color":"red"},{"size":5,"color":"red"},{"size":8,"color":"red"}`
  expect saved.contains(nest) and not tab.is_visible("Choose your rival")
  tab.store(:local, storage_key, saved.replace(nest, inside_out))
  tab.reload()
  expect tab.is_visible("Choose your rival")
}

test "clicking at random never breaks the page" {
  set_time_limit(5m)
  tab = if each(true, false) { open_packing() } else { open_after([]) }
  tab.run_random_steps(40)
}
