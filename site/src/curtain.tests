import test_tabs { css, open_tab, wait }
import ./helpers/anna_and_boris {
  anna_packing, boris_packing, boriss, friends_duel, friends_round, open_friends,
}
import ./helpers/on_screen {
  dolls_in, enter_names, is_at_curtain, is_shared, press, prompt, strengths,
}
import ./helpers/rounds { disguised, packed, random_move, random_round, round_after }
import ./helpers/saves { open_saved, save_duel, saved_text, saved_with }
import ./rules/betting { Move }
import ./rules/round { Round }

with test_tabs

test "a packing begins behind a curtain, which a reload brings back and the keys can't reach past" {
  tab = open_friends(anna_packing())
  expect is_at_curtain(tab, "Anna")
  tab.press("3")
  tab.click("I'm Anna")
  for key in ["1", "2", "1"] { tab.press(key) }
  expect is_at_curtain(open_tab("/"), "Anna")
  tab.reload()
  expect is_at_curtain(tab, "Anna")
  tab.click("I'm Anna")
  expect dolls_in(tab, "#mat-sun .lineup") == "red 8, blue 7"
  expect dolls_in(tab, "#mat-moon .lineup") == "blue 8" and tab.count(css("#hand .pick")) == 7
}

test "the first curtain and the empty hand name the other friend" {
  tab = open_saved(saved_with(none))
  _ = enter_names(tab, "Anna", "Boris")
  press(tab, ["Start the duel"])
  expect tab.texts(css(".curtain p")) == ["It's time to pack. No peeking, Boris!"]
  press(tab, ["I'm Anna", "Pack for me"])
  expect tab.texts(css("#hand p"))
    == ["Each nest will face one of Boris's, and the stronger takes the beads."]
}

test "the second friend packs with nothing of the first's, and each can undo" {
  tab = open_friends(anna_packing())
  press(tab, ["I'm Anna", "Pack for me", "Unpack", "Undo", "Pack for me"])
  tab.press_in("Pick up the red 8", "enter")
  tab.double_click("Seal the nests")
  wait(1m)
  expect is_at_curtain(tab, "Boris")
  tab.click("I'm Boris")
  expect dolls_in(tab, "#hand")
    == "green 8, gold 8, red 7, gold 7, green 6, red 5, green 4, gold 3, blue 2, gold 1"
  expect tab.count(css(".doll")) == 10 and not tab.is_visible("Undo")
  expect prompt(tab).ends_with("10 left to pack.")
  press(tab, ["Pack for me", "Undo"])
  expect tab.count(css("#hand .pick")) == 10
  press(tab, ["Pack for me", "Seal the nests"])
  expect is_shared(tab) and prompt(tab).starts_with("Anna's turn")
}

test "Boris packs first in the second round, and bets first" {
  tab = open_friends(:playing(friends_round([:pass, :pass])))
  press(tab, ["Skip ahead", "Next round"])
  for name in ["Boris", "Anna"] {
    expect is_at_curtain(tab, name)
    press(tab, ["I'm {name}", "Pack for me", "Seal the nests"])
  }

  expect is_shared(tab) and prompt(tab).starts_with("Boris's turn")
}

test "a secret look shows what that friend knows, in one tab, until the move passes" {
  set_time_limit(120s)
  tab = open_friends(:playing(friends_round([])))
  press(tab, ["Look in secret"])
  expect is_at_curtain(tab, "Anna")
  tab.click("I'm Anna")
  expect strengths(tab) == ["25", "25", "11"]
  expect tab.texts(css("#mat-star .gauge p")) == ["Could be 9–47", "3,600 possible fillings"]
  press(tab, ["Open Sun"])
  expect is_shared(tab) and tab.texts(css(".purse")) == ["Boris 35", "Anna 33"]

  press(tab, ["Look in secret", "I'm Boris"])
  expect strengths(tab) == ["27", "16", "26"] and tab.is_visible("For Boris's eyes only")
  expect tab.texts(css("#mat-star .gauge p")) == ["Could be 6–17", "64 possible fillings"]
  expect tab.has_text(css(".tally"), "7 are in Anna's nests")
  second = open_tab("/")
  expect is_shared(second) and not is_shared(tab)
  second.click("Stake 5 on Moon")
  expect is_shared(tab)
}

test "a look lasts through an opening and a call, into the turn that follows" {
  tab = open_friends(:playing(friends_round([:open(:sun), :stake(:moon, 5)])))
  press(tab, ["Look in secret", "I'm Anna", "Open Moon", "Call 5"])
  expect strengths(tab) == ["25", "25", "11"] and tab.is_visible("nothing at all!")
  tab.click("Stake 3 on Star")
  expect is_shared(tab) and strengths(tab) == ["16"]
}

test "a look is free, and ends with Hide, a reload or the end of the betting" {
  set_time_limit(120s)
  moves: List<Move> = [
    :pass, :open(:sun), :pass, :open(:moon), :pass, :open(:star), :pass, :stake(:sun, 1),
  ]
  tab = open_friends(:playing(friends_round(moves)))
  saved = saved_text(tab)
  press(tab, ["Look in secret", "Back to the table", "Look in secret", "I'm Anna", "Hide"])
  expect is_shared(tab)
  press(tab, ["Look in secret", "I'm Anna"])
  tab.reload()
  expect is_shared(tab) and saved_text(tab) == saved
  press(tab, ["Look in secret", "I'm Anna", "Call 1"])
  expect is_shared(tab) and not tab.is_visible("Look in secret")
}

test "a curtain isn't still lifted when another tab has played on to the same friend's next go" {
  tab = open_friends(anna_packing())
  tab.click("I'm Anna")
  save_duel(tab, friends_duel(anna_packing(), rounds_before: 2))
  expect is_at_curtain(tab, "Anna")

  other_deal = packed("r8 b7 b5", "b8 g7 y4 b3", "b4 g3 y2")
  for later in [
    friends_duel(:playing(friends_round([:pass, :open(:sun)]))),
    friends_duel(:playing(friends_round([])), rounds_before: 2),
    friends_duel(:playing(round_after([], packs: Both { you: other_deal, rival: boriss() }))),
  ] {
    save_duel(tab, friends_duel(:playing(friends_round([]))))
    tab.reload()
    press(tab, ["Look in secret", "I'm Anna"])
    save_duel(tab, later)
    expect is_shared(tab)
  }
}

test "in a tab that has fallen behind, lifting a curtain only brings it up to date" {
  tab = open_friends(anna_packing())
  save_duel(tab, friends_duel(boris_packing()), is_heard: false)
  tab.click("I'm Anna")
  expect is_at_curtain(tab, "Boris")
}

test "a look that ended while its tab was asleep is gone when the tab comes back" {
  tab = open_friends(:playing(friends_round([])))
  press(tab, ["Look in secret", "I'm Anna"])
  tab.hide()
  save_duel(tab, friends_duel(:playing(friends_round([:pass]))), is_heard: false)
  tab.show()
  expect is_shared(tab)
}

test "a second click or a second Enter lifts no curtain, and doesn't move for the other friend" {
  tab = open_friends(anna_packing())
  press(tab, ["I'm Anna", "Pack for me"])
  tab.press_in("Seal the nests", "enter")
  wait(450ms)
  tab.press("enter")
  expect is_at_curtain(tab, "Boris")

  save_duel(tab, friends_duel(:playing(friends_round([]))))
  tab.double_click("Pass")
  wait(600ms)
  tab.press_in("Open Sun", "enter")
  wait(450ms)
  tab.press("enter")
  expect tab.texts(css(".story li"))[1..]
    == ["Anna passes.", "Boris opens Sun and finds the blue 7."]
  for label in ["Look in secret", "I'm Anna"] { tab.click(label) }
  expect is_at_curtain(tab, "Anna")
}

// All the words and labels at the shared table, and then in the look of whoever isn't the owner.
fn appearance(round: Round, owner: Seat) -> List<Text> {
  tab = open_friends(:playing(copy round))
  var seen: List<Text> = [tab.screen(), "{tab.count(css(".duel *"))}"]
  if round.betting.to_move() == owner.other() {
    press(tab, ["Look in secret", css(".curtain .primary")])
    seen += [tab.screen(), tab.name_of(css(".chips")), "{tab.count(css(".duel *"))}"]
  }

  tab.close()
  seen
}

test "two packings with the same outer dolls look the same, at the shared table and to Boris" {
  set_time_limit(120s)
  other = Both { you: packed("r8 g7 g5 y4 b3", "b8 b7", "b4 g3 y2"), rival: boriss() }
  moves = List.filled(each(0, 1), Move.pass)
  expect appearance(friends_round(moves), :you)
    == appearance(round_after(moves, packs: other), :you)
}

test "so do any two, at any moment of the betting" {
  set_time_limit(5m)
  owner = each(Seat.you, Seat.rival)
  var rng = random.new(Int(owner)), round = random_round(:you, edit rng)
  while round.betting.to_move() is some(seat) {
    expect appearance(disguised(round, owner, edit rng), owner) == appearance(round, owner)
    expect round.play(seat, random_move(round, edit rng))
  }
}
