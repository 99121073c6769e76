// Tabs share one saved duel, so it can change between being shown and being acted on.
import test_tabs { BrowserTab, css, open_tab, wait }
import ./helpers/on_screen { prompt }
import ./helpers/rounds { round_after }
import ./helpers/saves { save, save_duel, saved_in }
import ./helpers/scenes { Screen, duel_at, open_after, open_last_showdown }

with test_tabs

test "agreeing to leave one duel doesn't wipe the next, which another tab has started" {
  set_time_limit(120s)
  first = open_last_showdown()
  first.click("Leave the duel")
  second = open_tab("/")
  second.click("See the result")
  wait(1s)
  second.click("Play again")
  second.click("Pack for me")
  first.click("Leave")
  expect second.count(css(".lineup .pick")) == 10 and first.count(css(".lineup .pick")) == 10
}

test "a tab that has fallen behind doesn't call a larger stake than it shows" {
  tab = open_after([:pass, :stake(:sun, 1)])
  later = round_after([:pass, :stake(:sun, 1), :call, :pass, :stake(:moon, 5)])
  save(tab, :playing(later), is_heard: false)
  tab.click("Call 1")
  expect prompt(tab).ends_with("Call 5 on Moon, or fold and lose the 2 you have there.")
}

// `screen` writes each control as [Label] or [Label: its words], and may add ", disabled".
fn enabled_buttons(tab: BrowserTab) -> List<Text> {
  var labels = List<Text>()
  for piece in tab.screen().split('[') {
    (control, some(_)) = piece.cut(']') else continue
    if not control.ends_with(", disabled") { labels.push(control.cut(':').0) }
  }

  labels
}

test "in a tab that has fallen behind, no button on any screen changes the newer duel" {
  set_time_limit(5m)
  screen = Screen.all[each(0..Screen.all.size)]

  // The newer duel is one that the press would otherwise work on.
  shown = duel_at(screen, 1)
  newer = duel_at(if screen is :welcome | :result { :your_turn } else { screen }, 2)
  tab = open_tab("/")
  save_duel(tab, shown)
  buttons = enabled_buttons(tab)
  expect buttons.size >= 4
  for label in buttons {
    save_duel(tab, shown)
    save_duel(tab, newer, is_heard: false)
    tab.press_in(label, "enter")
    if tab.is_visible("Leave this duel?") { tab.click("Leave") }

    // This puts down a doll that was picked up, or closes the rules.
    tab.press("1")
    tab.press("escape")
    expect saved_in(tab).duel == newer
    wait(500ms)
  }
}

test "you can still leave a duel in which the rival moved while you were being asked" {
  tab = open_after([:stake(:moon, 1)])
  tab.click("Leave the duel")
  wait(1500ms)
  expect tab.count(css(".story li")) == 3
  tab.click("Leave")
  expect tab.is_visible("Choose your rival")
}

test "the rival still answers in a tab that had fallen behind" {
  tab = open_after([:stake(:sun, 1)])
  save(tab, :playing(round_after([:stake(:moon, 5)])), is_heard: false)
  wait(3s)
  expect tab.texts(css(".story li")).has("Baba Zoya calls.")
}
