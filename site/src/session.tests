// Tabs share one saved duel, so it can change between being shown and being acted on.
import test_tabs { BrowserTab, css, open_tab, wait }
import ./scenes { open_after, prompt, round_after, save, storage_key }
import ./screens/result_screen { open_last_showdown }

with test_tabs

test "agreeing to leave one duel doesn't wipe the next, which another tab has started" {
  set_time_limit(120s)
  first = open_last_showdown()
  first.click("Leave the duel")
  second = open_tab("/")
  second.click("See the result")
  wait(1s)
  second.click("Play again")
  second.click("Pack for me")
  first.click("Leave")
  expect second.count(css(".lineup .pick")) == 10 and first.count(css(".lineup .pick")) == 10
}

test "a tab that has fallen behind doesn't call a larger stake than it shows" {
  tab = open_after([:pass, :stake(:sun, 1)])
  later = round_after([:pass, :stake(:sun, 1), :call, :pass, :stake(:moon, 5)])
  save(tab, :playing(later), is_heard: false)
  tab.click("Call 1")
  expect prompt(tab).ends_with("Call 5 on Moon, or fold and lose the 2 you have there.")
}
