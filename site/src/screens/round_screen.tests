import random
import test_tabs { BrowserTab, becomes_true, css, wait }
import ../helpers/on_screen { dolls_in, prompt, purses }
import ../helpers/rounds { disguised, random_move, random_round, sample_round }
import ../helpers/scenes { open_after, open_at }
import ../rules/places { Both }

with test_tabs

fn pots(tab: BrowserTab) -> List<Text> { tab.texts(css(".pot b")) }

fn latest(tab: BrowserTab) -> Text { tab.texts(css(".story li:last-child")).join("") }

test "you see all of your own nests, and only the rival's outer dolls" {
  tab = open_after([])
  expect Mat.all.map(mat => dolls_in(tab, "#mat-{mat.name} .theirs"))
    == ["gold 8", "green 8", "red 7"]
  expect dolls_in(tab, "#mat-moon .yours") == "blue 8, green 7, gold 4, blue 3"
  expect tab.texts(css(".own-strength b")) == ["23", "25", "11"]
  expect tab.count(css(".secret")) == 7 and tab.count(css(".theirs .tag")) == 0
  expect pots(tab) == ["4", "4", "4"]
  expect prompt(tab) == "Your turn (4 left): stake on a mat, pay 1 to open a doll, or pass."
}

test "opening a nest shows its next doll" {
  tab = open_after([])
  tab.click("Open Moon")
  expect dolls_in(tab, "#mat-moon .theirs") == "green 8, green 6"
  expect tab.texts(css("#mat-moon .theirs .tag")) == ["+3"]
  expect tab.count(css("#mat-moon .theirs svg.open")) == 1
  expect prompt(tab) == "You open Moon and find the green 6. Baba Zoya is thinking…"
  expect tab.is_disabled("Pass") and tab.is_disabled("Stake 1 on Sun")
}

test "an empty grandmother is shown up, and can't be opened again" {
  tab = open_after([:open(:sun), :pass])
  expect tab.texts(css(".hollow")) == ["nothing at all!"]
  expect tab.is_disabled("Open Sun") and tab.is_enabled("Open Star")
}

test "the story tells each move, and what each opening found" {
  tab = open_after([:open(:sun), :open(:sun), :stake(:sun, 3), :open(:sun), :fold, :pass])
  expect tab.texts(css(".story li"))[1..] == [
    "You open Sun and find nothing at all.",
    "Baba Zoya opens Sun and finds the red 5.",
    "You stake 3 on Sun.",
    "Baba Zoya opens Sun and finds the red 2.",
    "Baba Zoya folds.",
    "Baba Zoya passes.",
  ]
  expect tab.count(css("#mat-sun .secret")) == 0
  expect tab.texts(css(".verdict")) == ["Baba Zoya folded: +2"]
  expect tab.count(css("#mat-sun button")) == 0
}

test "the rival calls a stake against a great nest, and then takes a turn" {
  tab = open_after([])
  tab.click("Stake 5 on Moon")
  expect pots(tab) == ["4", "9", "4"]
  wait(1500ms)
  expect latest(tab) == "Baba Zoya calls." and pots(tab) == ["4", "14", "4"]
  wait(1500ms)
  expect tab.count(css(".story li")) == 4 and not prompt(tab).contains("thinking")
}

test "you can open a nest once before you answer a stake on it" {
  tab = open_after([:pass, :stake(:moon, 5)])
  expect prompt(tab).ends_with("Call 5 on Moon, or fold and lose the 2 you have there.")
  expect tab.is_disabled("Open Sun") and tab.is_disabled("Pass")
  tab.click("Open Moon")
  wait(5s)
  expect tab.is_disabled("Open Moon")
  tab.click("Fold")
  expect tab.texts(css(".verdict")) == ["You folded: −2"]
}

test "a second click that lands on a new button isn't a move" {
  tab = open_after([:pass, :stake(:moon, 3)])
  tab.click("Call 3")
  tab.click("Stake 5 on Moon")
  expect latest(tab) == "You call." and pots(tab) == ["4", "10", "4"]
}

test "the Pass button warns when it would end the betting" {
  tab = open_after([:open(:sun), :pass])
  expect tab.is_enabled("Pass, and show down")
}

test "a reload doesn't take back a move, or stall the rival" {
  tab = open_after([])
  tab.click("Stake 1 on Moon")
  tab.reload()
  wait(1500ms)
  expect latest(tab) == "Baba Zoya calls."
}

test "the showdown opens one mat at a time, and pays each pot when it gets there" {
  tab = open_after([:stake(:sun, 3), :call, :stake(:moon, 1), :call, :pass, :pass])
  wait(2s)
  expect dolls_in(tab, "#mat-sun .theirs") == "gold 8" and tab.count(css(".hollow")) == 1
  expect tab.count(css(".verdict")) == 0 and purses(tab) == ["30", "30"]
  expect becomes_true(5s, () => tab.texts(css(".verdict")) == ["You win: +5"])
  expect dolls_in(tab, "#mat-moon .theirs") == "green 8" and purses(tab) == ["30", "40"]
  wait(20s)
  expect dolls_in(tab, "#mat-moon .theirs") == "green 8, green 6, green 5, green 4, green 2, blue 1"
  expect tab.texts(css(".range b")) == ["16", "39", "11"]
  expect tab.texts(css(".verdict")) == ["You win: +5", "You lose: −3", "A tie: stakes returned"]
  expect prompt(tab) == "You're up 2 beads this round." and purses(tab) == ["38", "42"]
  tab.click("Next round")
  expect tab.is_visible("Round 2 of 4") and purses(tab) == ["38", "42"]
}

test "skipping the showdown pays the same, and counts what opening cost" {
  tab = open_after([:open(:star), :pass, :pass])
  tab.click("Skip ahead")
  tab.click("Next round")
  expect prompt(tab) == "You're down 1 bead this round." and purses(tab) == ["41", "39"]
}

test "the showdown shows up a bluff, and only a bluff" {
  tab = open_after([:stake(:moon, 5), :fold, :stake(:sun, 5), :fold, :stake(:star, 1), :fold])
  expect tab.count(css(".bluff")) == 0
  tab.click("Skip ahead")
  expect tab.texts(css(".bluff")) == ["You were bluffed!", "Your bluff worked!"]
  honest = open_after([:stake(:sun, 5), :fold, :stake(:moon, 5), :fold, :pass, :pass])
  honest.click("Skip ahead")
  expect honest.count(css(".verdict")) == 3 and honest.count(css(".bluff")) == 0
}

test "the prompt counts your own turns, even when the rival went first" {
  var round = Round(sample_round().packs, Both { you: 40, rival: 40 }, :rival)
  expect round.play(:rival, :pass)
  expect prompt(open_at(:playing(round))).starts_with("Baba Zoya passes. Your turn (4 left)")
}

// All the words on the table, and how the rival's side of it is drawn.
fn appearance(round: Round) -> List<Text> {
  tab = open_at(:playing(copy round))
  var seen: List<Text> = [tab.screen(), tab.name_of(css(".chips"))]
  for kind in [".theirs svg.open", ".theirs .tag", ".possible", ".lit", "button:disabled"] {
    seen.push("{tab.count(css(kind))} of {kind}")
  }

  for mat in Mat.all {
    seen.push(dolls_in(tab, "#mat-{mat.name} .theirs"))
    unknown = css("#mat-{mat.name} .unknown")
    if tab.count(unknown) > 0 { seen.push(tab.attribute(unknown, "style") else "") }

    for value in 0..60 {
      seen.push(
        tab.attribute(css("#mat-{mat.name} .bar[x='{value * 5}']"), "style")
          else panic("the bar has no height")
      )
    }
  }

  tab.close()
  seen
}

test "the table looks the same, whatever the rival has hidden" {
  set_time_limit(120s)
  moves = each(0, 4, 8)
  var rng = random.new(moves), round = random_round(:you, edit rng)
  for _ in 0..moves {
    seat = round.betting.to_move() else break
    expect round.play(seat, random_move(round, edit rng))
  }

  twin = disguised(round, :rival, edit rng)
  expect twin.packs.rival != round.packs.rival
  expect appearance(twin) == appearance(round)
}
