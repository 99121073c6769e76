// The rules, as a button and the dialog that it opens.
import icons { Icon }
import widgets/dialog { Dialog }
import ../art/figure { Figure }
import ../duel { rounds_in_a_duel }
import ../rules/betting { ante, opening_price, starting_beads, turns_each }
import ../rules/dolls { Doll }
import ../rules/nest { match_bonus }
import ./gauge { chart_key }
import ./nest_preview { Arithmetic }

const example: List<Doll> = [
  Doll { size: 8, color: :blue },
  Doll { size: 6, color: :red },
  Doll { size: 3, color: :red },
]

pub view GuideButton() {
  var is_open = false

  <button class="ghost" aria-label="How to play" on.click={@is_open = true}>
    <Icon name={icons.book_open}/> <span class="words">"How to play"</span>
  </button>
  if @is_open { <Guide on.close={@is_open = false}/> }
}

view Guide(on.close) {
  <Dialog class="guide" aria-label="How to play" on.close={on.close()}>
    <h2 tabindex="-1" autofocus>"How to play"</h2>
    <p>
      "You each start with {starting_beads} beads. Whoever has more after {rounds_in_a_duel} rounds wins. "
      "The duel ends early if a round leaves someone with fewer than {3 * ante}."
    </p>
    <div class="steps">
      <Packing/>
      <Betting/>
    </div>
    <PlayingAFriend/>
    <footer><button class="primary" on.click={on.close()}>"Got it"</button></footer>
  </Dialog>
}

view Packing() {
  <section>
    <h3>"1. Pack"</h3>
    <p>
      "There are 32 dolls, in eight sizes and four colors. You each get ten, and hide them in three nests. "
      "A doll only fits inside a larger one, and only the outer doll shows."
    </p>
    <p>
      "A nest's "
      <b>"strength"</b>
      " is the sum of its sizes, plus {match_bonus} for each doll directly inside "
      "one of her own color. The innermost doll counts double."
    </p>
    <div class="example">
      <div class="lineup">
        for depth in 0..example.size {
          <Figure dolls={example} depth={depth} is_whole={true}/>
        }
      </div>
      <Arithmetic dolls={example}/>
    </div>
    <p class="muted wide-only">"To pack quickly, press 1, 2 or 3 for a mat, or 0 for your hand."</p>
  </section>
}

view Betting() {
  <section>
    <h3>"2. Bet"</h3>
    <p>"You both put {ante} beads on each mat, and then take up to {turns_each} turns each."</p>
    <ul>
      <li>
        <b>"Stake"</b> " 1, 3 or 5 beads on a mat. The other player must " <b>"call"</b>
        " with as many, or "
        <b>"fold"</b>
        " and give up that pot. They may pay to open one layer first, "
        "but only if they could still afford to call."
      </li>
      <li>
        <b>"Open"</b> " one layer of an opposing nest, by paying its owner {opening_price} bead."
      </li>
      <li><b>"Pass."</b> " Two passes in a row end the betting."</li>
    </ul>
    <p>{chart_key}</p>
    <p>"Your rival reasons the same way about your nests, and never peeks for free."</p>
    <h3>"3. Show down"</h3>
    <p>"Every doll is opened. On each mat where nobody folded, the stronger nest takes the pot."</p>
    <p>
      "A stake was a " <b>"bluff"</b> " if its nest was weaker than the one it faced, "
      "whether it was called or folded. An equal or stronger nest makes it honest."
    </p>
  </section>
}

view PlayingAFriend() {
  <section class="friends">
    <h3>"Playing a friend"</h3>
    <p>
      "Two of you can duel on one device, by the same rules. You pack in turn, each behind a "
      <b>"curtain"</b>
      ", so pass the device and look away. Then you bet together at a shared table, "
      "which shows only what you both know."
    </p>
    <p>
      "While you bet, " <b>"Could be"</b> " gives the lowest and highest strength that each nest "
      "could still have, for free. It goes only by the dolls on show. A secret look also rules out "
      "your own hidden dolls, so its range can be narrower."
    </p>
    <p>
      "On your move, " <b>"Look in secret"</b> " shows your own nests and the charts, for free. "
      "You can move from there. It ends when you press " <b>"Hide"</b> ", when the move passes, "
      "or when the betting ends."
    </p>
    <p>
      "Each pair of names keeps a score of duels won. Once you've both sealed your first nests, "
      "leaving before the last betting is over means that one of you gives up."
    </p>
  </section>
}
