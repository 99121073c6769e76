# Dolls Within Dolls

A bluffing duel with nesting dolls, played in a web page against one of three computer rivals, or against a friend on the same device. It's written in Stet, whose pages are experimental. It has only been tried in Chromium.

    stet run --watch       # serves it at http://127.0.0.1:8080 (needs Node 22.15 or later)
    stet test              # runs the tests, some of them in Chromium
    stet test --scripts    # also tries the built site on phones, with larger fonts and in high contrast
    stet prove             # proves the claims
    stet release           # writes the site to site/dist

## How to play

You each start with 40 beads, and whoever has more after four rounds wins.

1. **Pack.** You get ten of 32 dolls, which come in eight sizes and four colors. Hide them in three nests, one on each mat. Drag a doll, or tap her and then a mat, or press 1, 2 or 3. A nest's strength is the sum of its sizes, plus 3 for each doll directly inside one of her own color, and the innermost doll counts double.
2. **Bet.** You both put 2 beads on each mat, and take up to four turns each. *Stake* 1, 3 or 5 beads on a mat, which the other player has to call or fold. Or pay them 1 bead to *open* one layer of a nest. Or *pass*. A chart on each mat shows the strengths that the rival's nest could still have.
3. **Show down.** Everything is opened, and the stronger nest takes each pot that wasn't folded.

A stake was a *bluff* just when its nest was weaker than the one it faced, whether it was called or folded. Baba Zoya and Uncle Grisha trust your stakes less after a bluff, and more after an honest one.

The finer points, which the brief leaves open:

- Every mat needs a doll. A deal that would give someone four dolls of one size is shuffled again.
- After "Unpack" or "Pack for me", "Undo" puts every doll back where she was before that press, or before the first of several in a row. It's offered in that tab until you use it, move a doll yourself, seal or reload.
- Uncle Grisha packs a lone 7 or 8 in more than one round in four, on any mat.
- Before answering a stake, you may pay to open one layer of that nest, if you could still afford to call. An answer doesn't use a turn, and whoever answers has the next one.
- You can't stake more than either purse holds, and nobody can stake on a folded mat or pay to open it.
- The betting ends early after two passes in a row, or once all three mats are folded. A tie returns the stakes.
- A doll of size 1 is solid, so nobody pays to open her.
- You start the first and third rounds. The duel ends early if a round leaves someone unable to pay the next 6 beads.
- Leaving counts as nothing until you've sealed your first nests, and then as a loss, however the beads stand. Once the duel's last betting is over, its true result counts, and a draw counts as neither. "Leave this duel?" says which applies, and keeps up if that changes. Closing or reloading the page isn't leaving.
- The duel is saved in the browser after every move, and tabs share it. In a tab that has fallen behind, a move only brings it up to date.

## Playing a friend

"Play a friend" is a duel for two people with one device. The rules for dolls, beads and turns are the same, and no rival talks or moves.

1. **Names.** The last pair is offered, in the order of their last duel. Spaces at the ends are dropped, and a blank becomes "Player 1" or "Player 2". A name over 12 characters is refused, and so are two that are the same ignoring capitals. An accented letter or an emoji is one character. The first player starts rounds one and three.
2. **Packing.** Whoever starts the round packs first. Each packing begins behind a curtain, "Pass the device to Anna", until she presses "I'm Anna". Sealing is final, and neither packer sees any of the other's dolls.
3. **The shared table** shows only what both know. While they bet, each nest has "Could be 9–47" by its owner's name: the lowest and highest strength that it could still have. Once it's open all the way, it has its strength instead. The first player keeps the near side, which is the right on a phone. Every move can be made here.
4. **"Look in secret"** is free, for whoever must move or answer. After their curtain they see the table as they would against a rival, and can move from there. The shared table returns when they press "Hide", when the move passes to the other player, or when the betting ends.

The finer points:

- **A range at the shared table can be wider than the one in a secret look.** The look also rules out the looker's own hidden dolls, so its range would give them away: "Could be 4–7" on a red 2 would become "Strength 4" just when the looker held the red 1. The shared table goes only by the dolls on show, and gives the narrowest range that covers whatever that look might say.
- A range whose ends are the same reads "Strength 4", though the nest can still be opened. Ranges are free, and only opening a doll changes them. A folded mat keeps its ranges, and they all go when the betting ends.
- A curtain is lifted in one tab only, and only for that packing or look, even if another tab plays on. A reload or a new tab resumes at the curtain during packing, and at the shared table during betting.
- The second half of a double click never lifts a curtain or makes a move.
- Each pair of names has a score of duels won, whatever their order or capitals. It shows with the result, and when those names are entered. A draw adds nothing, and your record against the rivals isn't touched. "Play again" swaps who starts.
- Leaving counts as nothing until both have sealed their first nests. After the duel's last betting, its true result counts. In between, one of them has to give up, which is a win for the other.
- If they ask to leave during a showdown that might end the duel early, it skips ahead first, so that the question gives no hidden doll away.

## What's in view

- Every move begins with both purses and the bar's buttons in view, and with the buttons of a mat that you can play on, if there is one. If a stake is waiting, it's that mat. The page is never wider than the window.
- What's brought into view, and how it's drawn, never gives a hidden doll away.
- While you pack on a phone that's held sideways, the three mats and every loose doll are in view together. The smallest leave out the sum under each nest.
- The words grow with the browser's font. Everything stays on its mat, and each range stands apart from its count of fillings. If the font leaves too little room, the mats become strips, and "Who could be hiding?" may go below them.
- In high contrast, dark or light, the dolls that could be hiding stand out in their own colors, and the charts can be read.

These hold in the following windows, and any that are larger:

| Smallest window | Largest font |
|-|-|
| 320 by 568, a phone held upright | 16 pixels, the usual size |
| 480 by 320, a phone held sideways | 16 pixels |
| 1366 by 650 | 24 pixels |

## Limits

- Names that differ by a doubled space, a kind of apostrophe or a Turkish capital ("ipek" and "İPEK") are different names, so a pair's score can be split between them.
- If two windows are in view at once, each makes the rival's move, and one may show a different move for an instant before they agree.
- A save that can't be read takes your record with it. The page starts afresh, and says nothing. Only a damaged or edited save does that.
- The developer tools can show a rival's or a friend's nests, since they're in the save. Hiding them would take a server.

## The rules that it keeps

### Proved

These are proved of the game's rules. The page around them is only tested: that each press reaches those rules, that the save passes each move on to the duel, what's drawn, and how the browser stores it.

The dolls:

- **Every doll is strictly smaller than those around her,** in every nest, even while it's being packed.
- **Each dealt doll is used exactly once** in the nests that are bet on, no other doll is used, and no doll is dealt to both players. Nests can be sealed just when no doll is loose and no mat is empty. Moving a doll leaves the others in their nests, and "Pack for me" gives nests that can be sealed.
- **Nests can't be repacked after the betting starts.** No move changes either player's nests, and a round can't end before its showdown does. You can still abandon the whole duel.
- **Undo never changes a sealed nest, and never brings back dolls from another deal.** It puts back your packing from before "Unpack" or "Pack for me", or before the first of several presses in a row. It's offered only while the duel is just as the last press left it.
- Only the outer dolls show at first. Until the showdown, more shows only when a player pays to open the other's nest, which shows the next doll or that there's none.

The rival:

- **It considers only contents that fit.** It lists the *fillings* of each of your nests: the runs of dolls that could be hiding there. Each filling gets smaller going inward, is smaller than every doll on show there, and uses no doll that the rival holds or can see. Each strength that it weighs is that of such a filling.
- **It misses no filling.** Whatever your nest could hold is on that list, including what it really holds, and its strength is weighed. How much weight each gets, and how that leads to a move, is only tested.
- **It can't peek.** In two duels that differ only in your hidden dolls, the same luck gives the same move or answer.
- Its moves are always legal. It chooses each one from what it can see and from its memory of all the earlier rounds, which are finished, and it plays the move that it chose.
- **A stake that the table calls a bluff is never judged honest** by its memory. One of yours is judged honest just when its nest was at least as strong as the one it faced. Adding those up into its trust is only tested.
- What it says during a round depends only on what you can see.

The beads and the turns:

- A move is allowed just when the rules above allow it. A legal move takes effect in the duel: it moves the beads, and passes the turn or ends the betting, as they say. An illegal move changes nothing.
- **The stronger nest is paid.** Strength is as described above. The showdown comes to an end with everything open, and each pot that wasn't folded has then reached the stronger nest's purse, or gone back after a tie. No pot is paid twice.
- There are always 80 beads, no purse goes below zero, and nobody faces a stake that they can't afford to call. The gain that's worked out for a round is what the purse gained.
- You start the first and third rounds, and the purses carry over. The duel ends after the fourth round, or as soon as one leaves someone under 6 beads. Whoever has more wins.

What's in view:

- **The mat that's chosen for your move has a move on it, whenever any mat has.** If a stake is waiting, it's that mat. It's chosen from what both players know, and nothing else. That the page then scrolls to it is only tested.

The save:

- **A duel against a rival in which you've sealed your nests goes on your record exactly once,** when it's finished or left, unless it ends in a draw. Nothing else adds to the record. Leaving it before its last betting is over is a loss.
- **A win or a loss is never taken away** once its last bet has been made, even if you leave before the result.
- A move in a tab that has fallen behind changes nothing, and starting a duel never replaces one that's under way.
- Leaving ends only the duel that you were asked about, which is known by its first deal. It does nothing if what leaving counts as has changed since you were asked.

Two friends:

- The rules above for dolls, beads and turns hold for both. Whoever starts the round packs first, each bets with just the nests that they sealed, and no rival moves.
- **The mats get no hidden doll to show,** except in its owner's secret look. Whatever one friend has hidden, the mats get the same at the shared table, and the same in the other's look. That a look waits for its curtain, and that the rest of the screen gives nothing away, is only tested.
- The packing screen gets a hand only while its curtain is lifted.
- **A nest's true strength is always within its range at the shared table.** A nest has a range just while friends bet there and it isn't open all the way. It's worked out from the dolls on show, and nothing else.
- **Opening a doll never widens any of those ranges,** and no other move changes one.
- Each end of a range is the strength of a filling that fits the nest and uses no doll on show. That this filling leaves room for all the other hidden dolls is only tested.
- A lifted curtain comes down when its owner seals or no longer has to move, and no other move brings it down. That it's still down at their next go, and in other tabs, is only tested.
- **A duel in which both have sealed goes on their score exactly once,** when it's finished or left, unless it's a draw. It goes on no other score or record. It's a win for the one with more beads, or for the one who didn't give up. Which spellings count as one name is only tested.

Dealing, "Pack for me" and the rival's packing try again until they succeed. That they always finish is only tested.

### Checked as it runs

A saved duel is checked when it's read, and the whole save is set aside if it breaks a rule about its nests, its hands, its beads or its number of rounds. That doesn't show that it came from fair play.

### Only tested

- That each listed filling leaves room for the other hidden dolls, and in how many ways. The list is compared with a search of every layout, on 25 deals.
- That nobody is dealt four dolls of one size, and that each deal is shuffled afresh.
- That Uncle Grisha packs a lone 7 or 8 in at least 100 of 400 deals, twice as often as Baba Zoya, and that neither the mat nor the outer dolls say where.
- How else the rivals pack and bet, how far your stakes move their trust, and that Baba Zoya beats the other two over 400 rounds each.
- That the table gives none of the rival's hidden dolls away. Its words, dolls and charts are compared for two different fillings.
- That the shared table and a friend's look read the same for different hidden dolls, and that a double click lifts no curtain and makes no move.
- That the shared table's ranges are as narrow as they can be. They're compared with a search of every layout, on 90 tables. That each covers the range in the secret look is checked through five rounds.
- That each range stands by its owner's name, touches nothing else, and leaves the purses, a mat and "Look in secret" in view, in 19 sizes of window.
- Which names are refused.
- That your charts follow the list of fillings, and that "Who could be hiding?" lights up just the dolls that are in one.
- That no button in a tab that has fallen behind changes a newer duel.
- That the purses and a mat are in view on your move, in 16 sizes of window, with phones both ways up. So they are through ten random rounds on Chromium's emulated phones, where no frame is wider than the phone. No real phone has been tried.
- That the table is scrolled to the same place for different hidden dolls, even just after a look.
- That all of the packing is in view, in 24 sizes of sideways phone.
- That a move can be read and played with six fonts from 16 to 24 pixels, in seven windows each, and that every word grows with the font.
- That whatever can be read in the usual colors can be read in Chromium's forced colors, through one round and the next packing.
- Everything else on the page: what it draws, dragging, the keys, saving, and the layout in windows from 320 to 1920 pixels wide. The tests check which sound is chosen, but nobody has listened to the sounds.

Whole duels are also played beside a plain model of the rules, in site/src/model.tests, which would notice a mistake that a claim shares with the code.

The heights of the chart's bars are an estimate, which supposes that a packer likes matching colors.

## Where things are

| In site/src | What it has |
|-|-|
| rules/ | Dolls, nests, packing, betting, a round, and what each player can see and guess |
| rules/proofs/ | The lemmas that show that no filling is missed, and that a range holds the truth and never widens |
| rival/ | The three characters: how they pack, weigh a nest, bet, remember and talk |
| duel.stet | A duel of four rounds, and the one function that changes it |
| friends.stet | Two friends' names |
| curtain.stet | Whose curtain can be lifted, and for how long |
| vantage.stet | What a round is drawn from, which is the shared table or one player's sight, and which mat to bring into view |
| saved.stet | What's saved, and the rules for changing it |
| undo.stet | What "Undo" would put back, and when it's offered |
| session.stet | Keeps the save in the browser's storage, and the undo and the curtains in the tab |
| art/, screens/ | The drawings and the screens, each with its own styles |

The scripts in test/ drive Chromium themselves, in Node, since Stet's page tests can't emulate a phone's viewport, change the font or force the colors. To run one alone: `stet build && SITE=site/tmp/site test/fonts.mjs`.

The page uses Stet's look, dialog, tooltips, shortcuts, icons and data table, and the drag helper of extra/sortable. It leaves out `Sortable` itself, because a doll's size decides her place in a nest, and a gap that followed the pointer would mislead. It leaves out toasts, because the mat or the bar at the foot of the table already says what has happened.
