// One mat during the betting: the far nest, the pot, the near nest, and what can be done about
// them.
import icons { Icon }
import ../art/beads { Pile }
import ../art/cloth { Cloth }
import ../art/doll { Unknown }
import ../art/figure { Figure }
import ../narration { Verdict, bluff_news, verdict }
import ../rules/betting { Move, opening_price, stake_sizes }
import ../rules/dolls { Doll }
import ../rules/nest { strength }
import ../rules/places { Mat }
import ../rules/ranges { StrengthRange }
import ../rules/sight { Glimpse, Sight }
import ../session
import ../vantage { Progress, Vantage }
import ../wording { range_words }
import ./gauge { Gauge }

pub view Pair(vantage: Vantage, mat: Mat) {
  live pot = vantage.shared().betting.pots.at(mat)
  live is_challenged = vantage.shared().betting.phase is :answer(challenge) and challenge.mat == mat

  <Cloth
    mat={mat}
    class="pair"
    class.friendly={vantage.is_between_friends()}
    class.shared={vantage.viewpoint is :shared_table(_)}
    class.spotlit={@is_challenged or vantage.progress == Progress.showing_down(mat)}
    class.folded={@pot.ending is some(:folded(_))}
  >
    match vantage.viewpoint {
      :shared_table(_) => <SharedNests vantage={vantage} mat={mat}/>
      :against_rival(sight) | :secret_look(sight) => {
        <NestsInSight vantage={vantage} sight={sight} mat={mat}/>
      }
    }
    // Each friend gets new buttons, so a second press of one can't move for the other.
    <div class="moves" key={vantage.player()}>
      if @is_challenged and vantage.allows(:call) {
        <Answers vantage={vantage} mat={mat}/>
      } else if @pot.ending is none and vantage.progress is :betting {
        <Offers vantage={vantage} mat={mat}/>
      } else if bluff_news(vantage, mat) is some(news) {
        <p class="bluff">{news}</p>
      }
    </div>
  </Cloth>
}

// At the shared table, both nests show only what's been opened. The first player's is the nearer.
view SharedNests(vantage: Vantage, mat: Mat) {
  live far = vantage.shared().nests.rival.at(mat)
  live near = vantage.shared().nests.you.at(mat)

  <p class="owner">
    "{vantage.names.rival}'s nest"
    <SharedStrength glimpse={@far} range={vantage.range(:rival, mat)}/>
  </p>
  <div class="lineup theirs"><NestOnShow glimpse={@far}/></div>
  <Stakes vantage={vantage} mat={mat}/>
  <div class="lineup yours"><NestOnShow glimpse={@near}/></div>
  <p class="own-strength">
    "{vantage.names.you}'s nest"
    <SharedStrength glimpse={@near} range={vantage.range(:you, mat)}/>
  </p>
}

// Against a rival or in a secret look, you see all of your own nest, and a chart for the other.
view NestsInSight(vantage: Vantage, sight: Sight, mat: Mat) {
  live own = sight.own.dolls_on(mat)
  live on_show = sight.own_on_show(mat)

  <p class="owner">"{vantage.names.at(sight.seat.other())}'s nest"</p>
  <div class="lineup theirs"><NestOnShow glimpse={sight.theirs(mat)}/></div>
  <Gauge sight={sight} mat={mat}/>
  <Stakes vantage={vantage} mat={mat}/>
  <div class="lineup yours"><YourNest dolls={@own} on_show={@on_show}/></div>
  <p class="own-strength">
    "Your nest: " <b>{strength(@own)}</b>
    if @on_show.dolls.size < @own.size { <small>"faded dolls are secret"</small> }
  </p>
}

view SharedStrength(glimpse: Glimpse, range: StrengthRange?) {
  if glimpse.is_complete {
    ": " <b>{strength(glimpse.dolls)}</b>
  } else if range is some(possible) {
    (words, figures) = range_words(possible)
    ": " <span class="could-be">"{words} " <strong>{figures}</strong></span>
  }
}

fn has_been_opened(glimpse: Glimpse, depth: Int) -> Bool {
  doll = glimpse.dolls.get(depth) else return false
  doll.size > 1 and (glimpse.is_complete or depth < glimpse.dolls.size - 1)
}

view NestOnShow(glimpse: Glimpse) {
  for depth, doll in glimpse.dolls key doll {
    <div class="place" class.emerging={depth > 0}>
      <Figure
        dolls={glimpse.dolls}
        depth={depth}
        is_whole={glimpse.is_complete}
        is_open={has_been_opened(glimpse, depth)}
      />
    </div>
  }
  if not glimpse.is_complete {
    <div class="mystery"><Unknown size={glimpse.size_limit() - 1}/></div>
  } else if glimpse.dolls.size == 1 and has_been_opened(glimpse, 0) {
    <p class="hollow emerging">"nothing at all!"</p>
  }
}

view YourNest(dolls: [Doll], on_show: Glimpse) {
  for depth, doll in dolls key doll {
    <div class="place" class.secret={depth >= on_show.dolls.size}>
      <Figure
        dolls={dolls}
        depth={depth}
        is_whole={true}
        is_open={has_been_opened(on_show, depth)}
      />
    </div>
  }
}

view Stakes(vantage: Vantage, mat: Mat) {
  live pot = vantage.shared().betting.pots.at(mat)

  <div class="stakes">
    if verdict(vantage, @pot) is some(Verdict { words, gain }) {
      <p class="verdict" class.won={gain > 0} class.lost={gain < 0}>{words}</p>
    } else {
      <div class="heap"><Pile count={@pot.beads()}/></div>
      <p class="pot">"Pot " <b>{@pot.beads()}</b></p>
    }
  </div>
}

view Offers(vantage: Vantage, mat: Mat) {
  <OpenButton vantage={vantage} mat={mat}/>
  <span class="caption">"Stake"</span>
  for beads in stake_sizes {
    <MoveButton
      vantage={vantage}
      move={:stake(mat, beads)}
      class="stake"
      aria-label="Stake {beads} on {mat.label}"
    >
      {beads}
    </MoveButton>
  }
}

view Answers(vantage: Vantage, mat: Mat) {
  <OpenButton vantage={vantage} mat={mat}/>
  <MoveButton vantage={vantage} move={:fold} class="fold">"Fold"</MoveButton>
  <MoveButton vantage={vantage} move={:call} class="call">
    "Call {vantage.shared().betting.to_call()}"
  </MoveButton>
}

view OpenButton(vantage: Vantage, mat: Mat) {
  <MoveButton vantage={vantage} move={:open(mat)} class="open" aria-label="Open {mat.label}">
    <Icon name={icons.eye}/> "Open" <small>"−{opening_price}"</small>
  </MoveButton>
}

view MoveButton(vantage: Vantage, move: Move, children: view(), ...button) {
  <button disabled={not vantage.allows(move)} on.click={session.commit_to(:play(move))} ...>
    children()
  </button>
}
