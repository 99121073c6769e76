# Reviews

## 2027-01-09, at 2ba3c92

Two bugs, both in what a phone brings into view. I found none in the dolls, beads, ranges, secrets or scores.

### What I tried

I drove the built page in Chromium, with a mouse and with its emulation of a phone (a mobile viewport and touch). I had no real phone or screen reader.

- 67 random rounds, some 820 moves, in 14 phone sizes, between friends and against rivals, with purses down to nothing. Every range, at the shared table and in a look, and every payout matched a separate model.
- Double clicks and double taps on curtains, dialogs and the result, a held Enter, and the packing keys behind a dialog.
- A whole duel played from two tabs in turn, then "Play again" and leaving. A save that was cut short.
- Names with accents, emoji, markup and right-to-left letters, and nests of all eight sizes.

### Bugs

Both use the nests in TICKET.md's cases:

| | Sun | Moon | Star |
|-|-|-|-|
| First player | red 8, red 6, blue 5, red 3, blue 2 | blue 7, blue 6, red 4, blue 3 | red 2 |
| Second player | gold 8, gold 7, gold 5, green 4, gold 3, green 2 | green 6, green 5, gold 2 | green 7 |

**1. After a fold, a secret look on an upright phone leaves "Call" and "Fold" behind the bar.**

- Input: an emulated phone at 360 by 640, with "Wilhelmina W" and "Maximilian M" in round one. She stakes 1 on Sun, and he folds. He stakes 3 on Star. She presses "Look in secret" and "I'm Wilhelmina W".
- Right answer: Star and its buttons are in view. README.md says, "On your move, both purses and a mat that you can play on are brought into view. If a stake is waiting, it's that mat."
- What it did: the bar at the foot begins 536 pixels down, and "Call 3" at 618, so all three of Star's buttons are covered. The bar asks her to call or fold, and she has to scroll to find either. They're still covered at the shared table after "Hide".
- It happened on every try. With "Player 1" and "Player 2" they're wholly covered too. With "Anna" and "Boris" only their top 10 pixels show, and they're partly covered at 375 by 667 and 390 by 664. It doesn't happen without the fold, or in a desktop window of the same size.

**2. When a purse is empty, a move can begin with no mat in view that can be played on.**

- Input: 360 by 640 or 667 by 375. Round two begins with Anna, the first player, on 7 beads and Boris on 73. Boris stakes 1 on Moon, and Anna folds. She stakes 1 on Sun, and he calls. He opens Star, and she opens Star, which leaves her no beads. It's Boris's turn.
- Right answer: Sun is brought into view, since he can still open it and can play on no other mat. That's the same rule in README.md, and a "must hold" in TICKET.md.
- What it did: it stayed on Star, where every button is disabled. "Open Sun" is wholly above the top of the window, so passing looks like his only move.

Not counted: twice at 412 by 915, a look after a fold left the page wider than the window, and "Hide" below it. Both came after the emulated phone had been resized, and nine fresh tries didn't repeat it.

### For the owner to decide

- **The shared range isn't always the look's,** though TICKET.md asks for that. If Boris hides the red 1, the table says that Anna's red 2 "Could be 4–7", and his look says "Strength 4". README.md explains that copying the look would give his doll away.
- **A player who can only just call can't open first.** With 5 beads against a stake of 5, "Open" is disabled, even for someone who would then fold. The page doesn't say why, and "How to play" says that they may.
- **A damaged save loses every record and score without a word,** as README.md says. One with its last 30 bytes cut off opened on a fresh first screen.
- **Either friend can read the other's nests** in the browser's storage, as README.md says.
- **Turkish capitals make a different name.** "Işık" and "IŞIK" are accepted as two players, and so are "ipek" and "İPEK", so such a pair's score can be split in two.

## 2027-01-09, a second look, at d833629

Three more bugs, all in what can be seen. I found none in the dolls, beads, secrets, saves or scores. The code hasn't changed since the review above, so its two bugs are still open.

### What I tried

I drove the built page in Chromium, where the review above didn't go. I had no real phone or screen reader either.

- 90 random duels against the rivals, with 302 rounds and 39 early ends. Every count of fillings, lit doll, opening in the story, bluff stamp, ledger and record matched a separate model. No rival folded a nest that couldn't lose, or called with one that was sure to lose.
- Packing with two fingers, with the keyboard alone, and with a key pressed or the phone turned during a drag.
- Storage that's full or blocked. Play goes on, and a notice says that it isn't saved.
- Two windows in view at once, and leaving the page and pressing Back during a look or a rival's move.
- 15 pairs of odd names, such as `__proto__`, invisible characters and half an emoji. Each pair that was accepted kept its score after a reload.
- Packing and showdowns on phones, betting in 16 sizes of window up to 1920 pixels wide, larger fonts, and high contrast.

### Bugs

Bugs 2 and 3 use the nests in the table above, with the second player's as Baba Zoya's, on your first turn.

**1. On a small phone held sideways, packing begins with no doll in view.**

- Input: an emulated phone at 533 by 320, 480 by 320 or 559 by 320. Press "Play Masha".
- Right answer: "While you pack on a phone that's held sideways, the three mats and every loose doll are in view together", as README.md says. It gives no smallest size, and the betting's tests include 480 by 320.
- What it did: the bar says "Drag or tap each doll onto a mat", but all ten dolls are below the window, and only Moon shows whole. Scrolling down to the dolls leaves only Star whole, so each doll for Sun takes a scroll there and back. It's right at 560 by 320.

**2. With a larger font in the browser, a range reads as a wrong number, and your turn begins with the purses out of view.**

- Input: a window of 1366 by 650, with the browser's font size at 20 pixels, which is Chromium's "Large".
- Right answer: Sun reads "Could be 10–58", apart from "4,320 possible fillings". README.md says, "On your move, both purses and a mat that you can play on are brought into view."
- What it did: the two run together, as "Could be 10–584,320 possible fillings". The page scrolls itself down until neither purse can be read.
- At 24 pixels, "Very large", each chart also runs off its mat, and every "Open" and stake is behind the bar. At that size the numbers run together and the purses are lost at 1536 by 730 too. It's right at the usual 16 pixels.

**3. In high contrast, "Who could be hiding?" doesn't say who.**

- Input: forced colors, as Windows' contrast themes give, in Chromium's emulation.
- Right answer: the 17 dolls that could be hiding stand out from the other 15. README.md says that it "lights up just the dolls that are in" a filling.
- What it did: it shows four identical rows of "8 7 6 5 4 3 2 1", with nothing lit and no colors, above "Of these 17 dolls, 7 are in your rival's nests." The dolls and the charts keep their colors.

### For the owner to decide

- **With two windows in view, each makes the rival's move.** In 14 of 30 tries against Uncle Grisha they chose differently, so one showed "stakes 5 on Star" and then "stakes 5 on Moon". When I timed it, the first of those showed for 21 ms at most. The windows always ended up agreeing, and no bead was lost.
- **Names that look the same can be two players.** "Ann Lee" is accepted against "Ann Lee" with two spaces, and both are drawn alike. "D'Arcy" with a straight apostrophe and with a curly one are two names too, so a pair's score can be split.
