// Saves that are already in players' browsers. Their JSON is spelled out here, so these tests fail
// if a change to a type changes how it's saved.
import json
import test_tabs
import ./helpers/on_screen { press }
import ./helpers/rounds { round_after }
import ./helpers/saves { open_save_text }
import ./saved { Saved }

with test_tabs

// The page wrote each of these, in January 2027.
const rival_packing: Str = embed "old_saves/rival_packing.json"
const first_friend_packing: Str = embed "old_saves/first_friend_packing.json"
const second_friend_packing: Str = embed "old_saves/second_friend_packing.json"
const friend_answering: Str = embed "old_saves/friend_answering.json"
const rival_result: Str = embed "old_saves/rival_result.json"

test "a save from each stage of a duel opens where it was left, and is written back the same" {
  (text, words) = each(
    (rival_packing, "Drag or tap each doll onto a mat. 10 left to pack."),
    (first_friend_packing, "Pass the device to Player 1"),
    (second_friend_packing, "Pass the device to Player 2"),
    (friend_answering, "Player 1's move"),
    (rival_result, "Uncle Grisha wins"),
  )
  expect open_save_text(text).is_visible(words)
  expect json.encode(json.decode<Saved>(text)) == text
}

test "a saved duel needs a rival or two friends, and can't have both" {
  (rival, friends) = (`"rival":"zoya",`, `"friends":{"names":{"you":"Anna","rival":"Boris"}},`)
  (players, can_be_read) = each(
    (rival, true),
    (friends, true),
    (`"rival":null,` + friends, true),
    (rival + `"friends":null,"unknown":1,`, true),
    (rival + friends, false),
    ("", false),
  )
  expect (json.try_decode<Saved>(rival_packing.replace(rival, players)) is not none) == can_be_read
}

test "a save from before friends could play keeps its waiting stake and its record" {
  round = json.encode(round_after([:pass, :stake(:moon, 3)]))
  duel = `{"rival": "zoya", "stage": {"playing": ` + round + `}, "past": []}`
  records = `[["zoya", {"won": 2, "lost": 1}]]`
  tab = open_save_text(`{"duel": ` + duel + `, "records": ` + records + `, "is_muted": true}`)
  expect tab.is_enabled("Call 3")
  press(tab, ["Leave the duel", "Leave"])
  expect tab.has_text("Play Baba Zoya", "You've won 2 and lost 2")
}
