// One mat during the betting: the far nest, the pot, the near nest, and what can be done about
// them.
import icons { Icon }
import ../art/beads { Pile }
import ../art/cloth { Cloth }
import ../art/doll { Unknown }
import ../art/figure { Figure }
import ../rules/betting { Move, Pot, opening_price, stake_sizes }
import ../rules/dolls { Doll }
import ../rules/nest { strength }
import ../rules/places { Mat }
import ../rules/ranges { StrengthRange }
import ../rules/sight { Glimpse }
import ../session
import ../vantage { Vantage }
import ./gauge { Gauge }

pub view Pair(vantage: Vantage, mat: Mat, is_spotlit: Bool) {
  live betting = vantage.shared.betting
  live pot = @betting.pots.at(mat)
  live is_challenged = @betting.phase is :answer(challenge) and challenge.mat == mat
  live near = vantage.shared.nests.at(vantage.near()).at(mat)
  live far = vantage.shared.nests.at(vantage.near().other()).at(mat)

  <Cloth
    mat={mat}
    class="pair"
    class.friendly={vantage.you is none}
    class.shared={vantage.sight is none}
    class.spotlit={is_spotlit}
    class.folded={@pot.ending is some(:folded(_))}
  >
    <p class="owner">
      "{vantage.names.at(vantage.near().other())}'s nest"
      if vantage.sight is none {
        <SharedStrength glimpse={@far} range={vantage.range(:rival, mat)}/>
      }
    </p>
    <div class="lineup theirs"><NestOnShow glimpse={@far}/></div>
    if vantage.sight is some(sight) { <Gauge sight={sight} mat={mat}/> }
    <Stakes pot={@pot} vantage={vantage}/>
    if vantage.sight is some(sight) {
      <div class="lineup yours"><YourNest dolls={sight.own.dolls_on(mat)} on_show={@near}/></div>
      <p class="own-strength">
        "Your nest: " <b>{strength(sight.own.dolls_on(mat))}</b>
        if @near.dolls.size < sight.own.dolls_on(mat).size {
          <small>"faded dolls are secret"</small>
        }
      </p>
    } else {
      <div class="lineup yours"><NestOnShow glimpse={@near}/></div>
      <p class="own-strength">
        "{vantage.names.you}'s nest"
        <SharedStrength glimpse={@near} range={vantage.range(:you, mat)}/>
      </p>
    }
    // Each friend gets new buttons, so a second press of one can't move for the other.
    <div class="moves" key={vantage.player()}>
      if @is_challenged and vantage.allows(:call) {
        <Answers vantage={vantage} mat={mat}/>
      } else if @pot.ending is none and @betting.phase is not :showdown {
        <Offers vantage={vantage} mat={mat}/>
      } else if vantage.shared.bluffer(mat) is some(seat) {
        <p class="bluff">
          if vantage.you is none {
            "{vantage.names.at(seat)}'s bluff worked!"
          } else if seat == :you {
            "Your bluff worked!"
          } else {
            "You were bluffed!"
          }
        </p>
      }
    </div>
  </Cloth>
}

view SharedStrength(glimpse: Glimpse, range: StrengthRange?) {
  if glimpse.is_complete {
    ": " <b>{strength(glimpse.dolls)}</b>
  } else if range is some(possible) {
    ": "
    <span class="could-be">
      if possible.lowest == possible.highest {
        "Strength " <strong>{possible.lowest}</strong>
      } else {
        "Could be " <strong>"{possible.lowest}–{possible.highest}"</strong>
      }
    </span>
  }
}

fn has_been_opened(glimpse: Glimpse, depth: Int) -> Bool {
  doll = glimpse.dolls.get(depth) else return false
  doll.size > 1 and (glimpse.is_complete or depth < glimpse.dolls.size - 1)
}

view NestOnShow(glimpse: Glimpse) {
  for depth, doll in glimpse.dolls key doll {
    <div class="place" class.emerging={depth > 0}>
      <Figure
        dolls={glimpse.dolls}
        depth={depth}
        is_whole={glimpse.is_complete}
        is_open={has_been_opened(glimpse, depth)}
      />
    </div>
  }
  if not glimpse.is_complete {
    <div class="mystery"><Unknown size={glimpse.size_limit() - 1}/></div>
  } else if glimpse.dolls.size == 1 and has_been_opened(glimpse, 0) {
    <p class="hollow emerging">"nothing at all!"</p>
  }
}

view YourNest(dolls: [Doll], on_show: Glimpse) {
  for depth, doll in dolls key doll {
    <div class="place" class.secret={depth >= on_show.dolls.size}>
      <Figure
        dolls={dolls}
        depth={depth}
        is_whole={true}
        is_open={has_been_opened(on_show, depth)}
      />
    </div>
  }
}

view Stakes(pot: Pot, vantage: Vantage) {
  <div class="stakes">
    if pot.ending is some(ending) {
      // A stamp gives your gain, or that of the friend whom it names.
      gain =
        pot.gain(vantage.you else if ending is :folded(seat) | :won(seat) { seat } else { :you })
      beads = if gain < 0 { "−{-gain}" } else { "+{gain}" }
      <p class="verdict" class.won={gain > 0} class.lost={gain < 0}>
        match ending {
          :folded(seat) => "{vantage.names.at(seat)} folded: {beads}"
          :won(seat) if vantage.you is none => "{vantage.names.at(seat)} wins: {beads}"
          :won(:you) => "You win: {beads}"
          :won(:rival) => "You lose: {beads}"
          :tied => "A tie: stakes returned"
        }
      </p>
    } else {
      <div class="heap"><Pile count={pot.beads()}/></div>
      <p class="pot">"Pot " <b>{pot.beads()}</b></p>
    }
  </div>
}

view Offers(vantage: Vantage, mat: Mat) {
  <OpenButton vantage={vantage} mat={mat}/>
  <span class="caption">"Stake"</span>
  for beads in stake_sizes {
    <MoveButton
      vantage={vantage}
      move={:stake(mat, beads)}
      class="stake"
      aria-label="Stake {beads} on {mat.label}"
    >
      {beads}
    </MoveButton>
  }
}

view Answers(vantage: Vantage, mat: Mat) {
  <OpenButton vantage={vantage} mat={mat}/>
  <MoveButton vantage={vantage} move={:fold} class="fold">"Fold"</MoveButton>
  <MoveButton vantage={vantage} move={:call} class="call">
    "Call {vantage.shared.betting.to_call()}"
  </MoveButton>
}

view OpenButton(vantage: Vantage, mat: Mat) {
  <MoveButton vantage={vantage} move={:open(mat)} class="open" aria-label="Open {mat.label}">
    <Icon name={icons.eye}/> "Open" <small>"−{opening_price}"</small>
  </MoveButton>
}

view MoveButton(vantage: Vantage, move: Move, children: view(), ...button) {
  <button disabled={not vantage.allows(move)} on.click={session.commit_to(:play(move))} ...>
    children()
  </button>
}
