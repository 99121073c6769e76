# Dolls Within Dolls

Dolls Within Dolls is a bluffing game that's played in a web page. You hide nesting dolls inside one another, and bet beads on whose nests are stronger. You can play one of three computer rivals, or a friend on the same device.

## Play a first round

You need Stet, the language that the game is written in, and Node 22.15 or later. Run this in the project's folder, and then open http://127.0.0.1:8080.

    stet run

Every deal is different, but these steps work with any of them.

1. Press **Play Masha**. You're dealt ten dolls, and you each have 40 beads.
2. Press **Pack for me**. Your dolls go into three nests, on the mats Sun, Moon and Star, and each nest shows its strength.
3. Press **Seal the nests**. You both put 2 beads on each mat, which leaves you 34 each. You can see only the outer doll of each of Masha's nests.
4. On the Moon mat, press **3** to stake three beads. You now have 31, and that pot has 7. Masha will call or fold.
5. Press **Pass** on each of your later turns, and **Call** if she stakes. In the showdown every doll is opened, and the stronger nests take the pots.
6. Press **Next round**. Whoever has more beads after four rounds wins.

## The rules

### Packing

There are 32 dolls, in eight sizes and four colors. In each round both players get ten, and a deal that would give someone four dolls of one size is shuffled again.

You pack all ten into three nests, so that each mat has at least one doll, and each doll is smaller than those around her. Drag a doll to a mat, or tap her and then the mat, or press 1, 2 or 3. Sealing the nests is final.

A nest's *strength* is the sum of its sizes, plus 3 for each doll directly inside one of her own color, and the innermost doll counts double. So a blue 8 that holds a red 6 and a red 3 has a strength of 17 + 3 + 3, which is 23.

After "Unpack" or "Pack for me", "Undo" puts every doll back where she was before that press, or before the first of several in a row. It's offered in that tab until you use it, reload or seal, or until a doll is moved by hand or in another tab.

### Betting

Both players put 2 beads on each mat, and take up to four turns each. The first player, which is you against a rival, starts rounds one and three. On your turn you do one of three things.

- You **stake** 1, 3 or 5 beads on a mat, but never more than either purse holds. The other player has to *call* with as many, or *fold* and give up that pot. They may first open one layer of that nest, if they could still afford to call. Answering doesn't use a turn, and whoever answers has the next one.
- You **open** one layer of an opposing nest, by paying its owner 1 bead. That shows the next doll, or that there's none. A doll of size 1 is solid, so nobody pays to open her.
- You **pass**.

Nobody can stake on a folded mat, or pay to open it. The betting ends early after two passes in a row, or once all three mats are folded.

A *filling* is a run of dolls that could still be hiding in a nest. A chart on each mat shows the strengths that the opposing nest's fillings would give it, and "Who could be hiding?" lights up the dolls that are in one.

### The showdown, and the end of the duel

Every doll is opened. The stronger nest takes each pot that wasn't folded, and a tie returns the stakes.

You each start with 40 beads, and the purses carry over. The duel ends after four rounds, or as soon as a round leaves someone unable to pay the next 6 beads. Whoever has more beads wins.

A duel against a rival goes on your record against that rival. A duel between friends goes only on their score, which belongs to that pair of names in either order and with any capitals. A draw counts for nobody.

### The rivals

Masha, Uncle Grisha and Baba Zoya weigh the fillings of your nests, and never peek at your hidden dolls. Uncle Grisha packs a lone 7 or 8 in more than one round in four, and neither the mat nor the outer dolls say where.

A stake was a *bluff* just when its nest was weaker than the one it faced, whether it was called or folded. Baba Zoya and Uncle Grisha trust your stakes less after a bluff, and more after an honest one.

### Playing a friend

Two friends play by the same rules on one device, and no rival talks or moves.

- **You enter your names first.** The last pair is offered, in the order of their last duel. Spaces at the ends are dropped, and a blank becomes "Player 1" or "Player 2". A name over 12 characters is refused, and so are two that are the same ignoring capitals. An accented letter or an emoji is one character. The pair's score shows here and with the result, and "Play again" swaps who starts.
- **Each of you packs behind a curtain,** which says "Pass the device to Anna" until she presses "I'm Anna". Whoever starts the round packs first, and neither sees any of the other's dolls.
- **You bet at the shared table,** which shows only what you both know. Every move can be made there. The first player keeps the near side, which is the right on a phone.
- **Each nest there has a range,** such as "Could be 9–47", by its owner's name. It gives the lowest and highest strength that the nest could still have. If they're the same it reads "Strength 4", though the nest can still be opened, and a nest that's open all the way has its strength instead. Ranges are free, and only opening a doll changes them. A folded mat keeps its ranges, and they all go when the betting ends.
- **Whoever must move or answer can "Look in secret" for free.** After their curtain they see the table as they would against a rival, and can move from there. The look ends when they press "Hide", when the move passes, or when the betting ends.
- **A look's range can be narrower than the shared table's,** because it also rules out the looker's hidden dolls. "Could be 4–7" on a red 2 becomes "Strength 4" just when the looker holds the red 1. So the shared table goes only by the dolls on show, and gives the narrowest range that covers whatever a look might say.
- **A curtain is lifted in one tab, for one packing or look,** even if another tab plays on. A reload or a new tab resumes at the curtain during packing, and at the shared table during betting. The second half of a double click never lifts a curtain or makes a move.

### Leaving and coming back

What leaving a duel counts as depends on when you leave.

| When you leave | Against a rival | Between friends |
|-|-|-|
| Before the first round's nests are all sealed | It doesn't count. | It doesn't count. |
| From then until the last betting is over | It's a loss, however the beads stand. | One gives up, and the other wins. |
| After the last betting | Its true result counts. | Its true result counts. |

"Leave this duel?" says which applies, and keeps up if that changes. If friends ask during a showdown that might end the duel early, it skips ahead first, so that the question gives no hidden doll away.

Closing or reloading the page isn't leaving. The duel is saved in the browser after every move, and tabs share it. In a tab that has fallen behind, a move only brings it up to date.

### What's in view

Every move begins with both purses and the bar's buttons in view, and with the buttons of a mat that you can play on, if there is one. If a stake is waiting, it's that mat. What's brought into view, and how it's drawn, never gives a hidden doll away. The page is never wider than the window.

While you pack on a phone that's held sideways, the three mats and every loose doll are in view together. The smallest phones leave out the sum under each nest.

The words grow with the browser's font. Everything stays on its mat, and each range stands apart from its count of fillings. If the font leaves too little room, the mats become strips, and "Who could be hiding?" may go below them. In high contrast, dark or light, the dolls that could be hiding stand out in their own colors, and the charts can be read.

All this holds in windows of at least 320 by 568 or 480 by 320 with the usual font of 16 pixels, and of at least 1366 by 650 with a font of up to 24.

## Limits

- On a phone with a font over 16 pixels, the page can be too wide, which may hide a purse or a button.
- Stet's pages are experimental, and this one has only been tried in Chromium. Nobody has tried a real phone, or listened to the sounds.
- Names that differ by a doubled space, a kind of apostrophe or a Turkish capital ("ipek" and "İPEK") are different names, so a pair's score can be split between them.
- If two windows are in view at once, each makes the rival's move, and one may show a different move for an instant before they agree.
- A damaged or edited save that can't be read takes your record with it. The page starts afresh, and says nothing.
- The developer tools can show a rival's or a friend's nests, since they're in the save. Hiding them would take a server.
- The heights of a chart's bars are an estimate, which supposes that a packer likes matching colors.

## What is proved, and what is only tested

The proofs are about the game's rules, and hold for every deal and every run of moves. **The page around those rules is only tested.** That covers what it draws and scrolls to, that each press reaches the rules, that the save passes each move on to the duel, and how the browser stores it.

- **The nests are sound.** It's proved that each doll is smaller than those around her, that each dealt doll is used exactly once and by one player, and that nothing repacks a sealed nest. Moving a doll, sealing and "Undo" do just what the rules say, and "Pack for me" gives nests that can be sealed. It's only tested that each deal is fresh and has no four of a size, and that dealing and packing always finish.
- **The betting follows the rules.** It's proved that a move is allowed just when the rules allow it, that it moves the beads, passes the turn and shows dolls as they say, and that an illegal move changes nothing. There are always 80 beads, and nobody faces a stake that they can't call.
- **The stronger nest is paid.** It's proved that a round can't end before its showdown does, with everything open and each pot paid once as the rules say, and that the gain worked out for a round is what the purse gained. So are who starts each round, when the duel ends and who wins it.
- **A rival plays fair.** It's proved that its moves are legal, and are chosen from what it can see and from the finished rounds. So your hidden dolls make no difference to them, given the same luck. It weighs only fillings that fit the sizes on show and use no doll that it holds or sees, and it misses none. Its talk during a round depends only on what you can see, and it judges your stake honest just when it wasn't a bluff. It's only tested that each filling leaves room for the other hidden dolls, how the rivals weigh, trust, pack and bet, and that Baba Zoya beats the other two.
- **Friends' secrets are kept.** It's proved that the betting screen is given the same round whatever one friend has hidden, except in that friend's own look, and that the packing screen gets a hand only while its curtain is lifted. A curtain comes down just when its owner seals or no longer has to move. It's only tested that a look waits for its curtain, that curtains stay down at the next go and in other tabs, and that the rest of the screen gives nothing away.
- **The shared table's ranges are true.** It's proved that a nest has a range just when the rules say, that it comes from the dolls on show alone, and that it holds the true strength. Only an opening changes it, and never widens it. Each end is the strength of a filling that fits. That a range is as narrow as it can be, and covers the look's, is only tested.
- **The mat that's chosen for your move has a move on it,** whenever any mat has. That's proved, and so is that a waiting stake's mat is the one chosen. The choice uses only what both players know.
- **Each duel is counted once.** It's proved that a duel goes on the right record or score just as the rules say, whether it's finished or left, and that no win or loss is taken away after its last bet. A move in a tab that has fallen behind changes nothing, and starting a duel never replaces one that's under way. Leaving ends only the duel that you were asked about, and only if it still counts as you were told. Which names are refused, and which count as the same, is only tested.

A save is checked each time that it's read, and is set aside if it breaks a rule about its nests, hands, beads or number of rounds. That doesn't show that it came from fair play.

Some tests would notice a mistake that a claim shares with the code. They play whole duels beside a plain model of the rules, and compare the fillings and the ranges with searches of every layout. Others measure the page in windows from 320 to 1920 pixels wide, on emulated phones, with larger fonts and in high contrast.

## Changing the game

`stet run --watch` rebuilds the page as you edit. A change has to pass `stet prove --thorough`, and then `stet test --thorough --scripts`, which needs Chromium. `stet release` writes the site to site/dist.

| In site/src | What it has |
|-|-|
| rules/ | Dolls, nests, packing, betting, a round, and what can be seen and guessed of one. The lemmas are in rules/proofs/ |
| rival/ | The three characters: how they pack, weigh a nest, bet, remember and talk |
| duel.stet | A duel, its `Players` (against a rival or between friends), and the one function that changes it |
| vantage.stet | All that the page is told of a round, from one `Viewpoint`: against a rival, the shared table or a secret look |
| friends.stet, curtain.stet | Two friends' names, and whose curtain can be lifted |
| saved.stet, undo.stet | What's saved and how it may change, and what "Undo" would put back |
| session.stet | The page's state: the save in the browser's storage, and the undo and the curtains in the tab |
| narration.stet, wording.stet, talk.stet, cues.stet | The words and the sounds that go with what happens |
| art/, screens/ | The drawings and the screens, each with its own style sheet |
| helpers/ | What the tests share: rounds, saves, scenes to open, and ways to read and measure the page |
| old_saves/ | Saves that the page has written, which must go on opening |

site/layouts.css names every layout and says when it applies. The style sheets use those names through Tailwind's `@variant`, and have no size queries of their own.

The scripts in test/ drive Chromium themselves, in Node, since Stet's page tests can't emulate a phone's viewport, change the font or force the colors. To run one alone, use `stet build && SITE=site/tmp/site test/fonts.mjs`.

The page uses Stet's look, dialog, tooltips, shortcuts, icons and data table, and the drag helper of extra/sortable. It leaves out `Sortable` itself, because a doll's size decides her place in a nest, and a gap that followed the pointer would mislead. It leaves out toasts, because the mat or the bar at the foot of the table already says what has happened.
