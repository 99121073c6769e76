// What leaving a duel puts on your record, and what you're told of that first.
import test_tabs { BrowserTab, css, open_tab, wait }
import ./helpers/rounds { finished_round, round_after, sample_round }
import ./helpers/saves { duel_of, open_saved, save, saved_text, saved_with }
import ./helpers/scenes { open_after, open_at, open_packing }
import ./rules/betting { Move }
import ./rules/packing { Packing }
import ./rules/round { Round }

with test_tabs

const wont_count = "You haven't sealed any nests yet, so it won't count. You can't come back to it."

const is_a_loss =
  "You've sealed your first nests, so it counts as a loss. You can't come back to it."

const result_counts =
  "The last betting is over, so its true result counts. You can't come back to it."

fn question(tab: BrowserTab) -> Text { tab.texts(css("dialog p")).join(" ") }

fn record(tab: BrowserTab) -> Text {
  expect tab.is_visible("Choose your rival")
  tab.texts(css(".record")).join(", ")
}

// Returns what you were told, and your record afterward.
fn leave(tab: BrowserTab) -> (Text, Text) {
  tab.click("Leave the duel")
  told = question(tab)
  tab.click("Leave")
  (told, record(tab))
}

fn even_rounds(count: Size) -> List<Round> { List.filled(count, finished_round([:pass, :pass])) }

test "leaving a duel asks first" {
  tab = open_after([])
  tab.click("Leave the duel")
  tab.click("Stay")
  expect tab.is_visible("Round 1 of 4")
  tab.click("Leave the duel")
  tab.click("Leave")
  tab.reload()
  expect tab.is_visible("Choose your rival")
}

test "leaving counts as nothing until you've sealed your first nests, and then as a loss" {
  set_time_limit(120s)
  tab = open_tab("/")
  tab.click("Play Masha")
  tab.click("Pack for me")
  expect leave(tab) == (wont_count, "")

  tab.click("Play Masha")
  tab.click("Pack for me")
  tab.click("Seal the nests")
  saved = saved_text(tab)
  tab.click("Leave the duel")
  expect question(tab) == is_a_loss
  tab.click("Stay")
  expect saved_text(tab) == saved and tab.is_visible("Round 1 of 4")
  expect leave(tab) == (is_a_loss, "You've won 0 and lost 1")
  expect tab.has_text("Play Masha", "You've won 0 and lost 1")
}

test "leaving with a lead, while packing for the third round, adds a loss to an old record" {
  set_time_limit(120s)
  past = [
    finished_round([:stake(:sun, 5), :call, :pass, :stake(:sun, 5), :call, :pass, :pass]),
    finished_round([:stake(:sun, 5), :call, :pass, :pass], beads: 50),
  ]
  packs = sample_round().packs
  duel = duel_of(:packing_last(Packing(packs.you.hand), packs.rival), past: past)
  records = [(Rival.masha, Record { won: 5, lost: 1 }), (Rival.zoya, Record { won: 2, lost: 3 })]
  tab = open_saved(saved_with(duel, records: records))
  expect tab.texts(css(".purse b")) == ["25", "55"]
  expect leave(tab) == (is_a_loss, "You've won 5 and lost 1, You've won 2 and lost 4")
}

test "leaving during the last showdown counts its true result, and a draw counts as neither" {
  set_time_limit(120s)
  (round, rounds_before, recorded) = each(
    // These leave you 46, 40 and 35 beads.
    (round_after([:stake(:sun, 5), :call, :pass, :pass], beads: 41), 3, "You've won 1 and lost 0"),
    (round_after([:pass, :pass], beads: 40), 3, ""),
    (round_after([:stake(:moon, 5), :call, :pass, :pass], beads: 40), 3, "You've won 0 and lost 1"),
    // This leaves the rival 4, which ends the duel early.
    (round_after([:stake(:moon, 1), :fold, :pass, :pass], beads: 72), 1, "You've won 1 and lost 0"),
  )
  expect leave(open_at(:playing(round), past: even_rounds(rounds_before)))
    == (result_counts, recorded)
}

test "leaving during an earlier showdown, or before the last bet, is a loss even if you lead" {
  set_time_limit(120s)
  (round, rounds_before) = each(
    (round_after([:stake(:sun, 5), :call, :pass, :pass], beads: 60), 2),
    (round_after([:stake(:sun, 5), :call, :pass], beads: 60), 3),
    // This leaves the rival 6, which is just enough for another round.
    (round_after([:stake(:sun, 1), :call, :pass, :pass], beads: 73), 1),
  )
  tab = open_at(:playing(round), past: even_rounds(rounds_before))
  expect leave(tab) == (is_a_loss, "You've won 0 and lost 1")
}

test "closing or reloading the page isn't leaving, even while you're being asked" {
  set_time_limit(120s)
  tab = open_after([])
  saved = saved_text(tab)
  tab.click("Leave the duel")
  tab.reload()
  tab.close()
  later = open_tab("/")
  expect later.is_visible("Round 1 of 4") and saved_text(later) == saved
}

test "the question changes if the rival ends the last betting while you're being asked" {
  set_time_limit(120s)
  moves: List<Move> = [
    :pass, :open(:sun), :pass, :open(:star), :pass, :open(:moon), :pass, :stake(:moon, 1),
  ]
  tab = open_at(:playing(round_after(moves, beads: 60, first: :rival)), past: even_rounds(3))
  tab.click("Leave the duel")
  expect question(tab) == is_a_loss
  tab.focus("Leave")
  wait(1500ms)
  expect question(tab) == result_counts and tab.is_focused("Stay")
  tab.click("Leave")
  expect record(tab) == "You've won 1 and lost 0"
}

test "a duel that's sealed in one tab, and left in two, is one loss" {
  set_time_limit(120s)
  first = open_packing()
  second = open_tab("/")
  first.click("Leave the duel")
  second.click("Pack for me")
  second.click("Seal the nests")
  expect question(first) == is_a_loss
  second.click("Leave the duel")
  first.click("Leave")
  second.click("Leave")
  expect record(first) == "You've won 0 and lost 1" and record(second) == record(first)
}

test "a tab that has fallen behind doesn't leave a sealed duel after saying that it won't count" {
  set_time_limit(120s)
  tab = open_packing()
  save(tab, :playing(round_after([])), is_heard: false)
  tab.click("Leave the duel")
  expect question(tab) == wont_count
  tab.click("Leave")
  expect tab.is_visible("Round 1 of 4")
  expect leave(tab) == (is_a_loss, "You've won 0 and lost 1")
}
