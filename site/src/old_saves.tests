// Saves that are already in players' browsers. Their JSON is spelled out here, so these tests fail
// if a change to a type changes how it's saved.
import json
import test_tabs
import ./helpers/on_screen { press }
import ./helpers/rounds { round_after }
import ./helpers/saves { open_save_text }

with test_tabs

test "a save from before friends could play keeps its waiting stake and its record" {
  round = json.encode(round_after([:pass, :stake(:moon, 3)]))
  duel = `{"rival": "zoya", "stage": {"playing": ` + round + `}, "past": []}`
  records = `[["zoya", {"won": 2, "lost": 1}]]`
  tab = open_save_text(`{"duel": ` + duel + `, "records": ` + records + `, "is_muted": true}`)
  expect tab.is_enabled("Call 3")
  press(tab, ["Leave the duel", "Leave"])
  expect tab.has_text("Play Baba Zoya", "You've won 2 and lost 2")
}
