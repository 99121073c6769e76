// One mat during the betting: the rival's nest, the pot, your nest, and what you can do about them.
import icons { Icon }
import ../art/beads { Pile }
import ../art/cloth { Cloth }
import ../art/doll { Unknown }
import ../art/figure { Figure }
import ../rules/betting { Move, Pot, opening_price, stake_sizes }
import ../rules/dolls { Doll }
import ../rules/nest { strength }
import ../rules/places { Mat }
import ../rules/sight { Glimpse, Sight }
import ../session
import ./gauge { Gauge }

pub view Pair(sight: Sight, mat: Mat, rival_name: Str, is_spotlit: Bool) {
  live pot = sight.betting.pots.at(mat)
  live is_challenged = sight.betting.phase is :answer(challenge) and challenge.mat == mat

  <Cloth
    mat={mat}
    class="pair"
    class.spotlit={is_spotlit}
    class.folded={@pot.ending is some(:folded(_))}
  >
    <p class="owner">"{rival_name}'s nest"</p>
    <div class="lineup theirs"><TheirNest glimpse={sight.theirs.at(mat)}/></div>
    <Gauge sight={sight} mat={mat}/>
    <Stakes pot={@pot} rival_name={rival_name}/>
    <div class="lineup yours">
      <YourNest dolls={sight.own.dolls_on(mat)} on_show={sight.own_on_show.at(mat)}/>
    </div>
    <p class="own-strength">
      "Your nest: " <b>{strength(sight.own.dolls_on(mat))}</b>
      if sight.own_on_show.at(mat).dolls.size < sight.own.dolls_on(mat).size {
        <small>"faded dolls are secret"</small>
      }
    </p>
    <div class="moves">
      if @is_challenged and sight.allows(:call) {
        <Answers sight={sight} mat={mat}/>
      } else if @pot.ending is none and sight.betting.phase is not :showdown {
        <Offers sight={sight} mat={mat}/>
      } else if sight.bluffer(mat) is some(seat) {
        <p class="bluff">
          if seat == :you { "Your bluff worked!" } else { "You were bluffed!" }
        </p>
      }
    </div>
  </Cloth>
}

fn has_been_opened(glimpse: Glimpse, depth: Int) -> Bool {
  doll = glimpse.dolls.get(depth) else return false
  doll.size > 1 and (glimpse.is_complete or depth < glimpse.dolls.size - 1)
}

view TheirNest(glimpse: Glimpse) {
  for depth, doll in glimpse.dolls key doll {
    <div class="place" class.emerging={depth > 0}>
      <Figure
        dolls={glimpse.dolls}
        depth={depth}
        is_whole={glimpse.is_complete}
        is_open={has_been_opened(glimpse, depth)}
      />
    </div>
  }
  if not glimpse.is_complete {
    <div class="mystery"><Unknown size={glimpse.size_limit() - 1}/></div>
  } else if glimpse.dolls.size == 1 and has_been_opened(glimpse, 0) {
    <p class="hollow emerging">"nothing at all!"</p>
  }
}

view YourNest(dolls: [Doll], on_show: Glimpse) {
  for depth, doll in dolls key doll {
    <div class="place" class.secret={depth >= on_show.dolls.size}>
      <Figure
        dolls={dolls}
        depth={depth}
        is_whole={true}
        is_open={has_been_opened(on_show, depth)}
      />
    </div>
  }
}

view Stakes(pot: Pot, rival_name: Str) {
  <div class="stakes">
    if pot.ending is some(ending) {
      gain = pot.gain(:you)
      <p class="verdict" class.won={gain > 0} class.lost={gain < 0}>
        match ending {
          :folded(:you) => "You folded: −{-gain}"
          :folded(:rival) => "{rival_name} folded: +{gain}"
          :won(:you) => "You win: +{gain}"
          :won(:rival) => "You lose: −{-gain}"
          :tied => "A tie: stakes returned"
        }
      </p>
    } else {
      <div class="heap"><Pile count={pot.beads()}/></div>
      <p class="pot">"Pot " <b>{pot.beads()}</b></p>
    }
  </div>
}

view Offers(sight: Sight, mat: Mat) {
  <OpenButton sight={sight} mat={mat}/>
  <span class="caption">"Stake"</span>
  for beads in stake_sizes {
    <MoveButton
      sight={sight}
      move={:stake(mat, beads)}
      class="stake"
      aria-label="Stake {beads} on {mat.label}"
    >
      {beads}
    </MoveButton>
  }
}

view Answers(sight: Sight, mat: Mat) {
  <OpenButton sight={sight} mat={mat}/>
  <MoveButton sight={sight} move={:fold} class="fold">"Fold"</MoveButton>
  <MoveButton sight={sight} move={:call} class="call">"Call {sight.betting.to_call()}"</MoveButton>
}

view OpenButton(sight: Sight, mat: Mat) {
  <MoveButton sight={sight} move={:open(mat)} class="open" aria-label="Open {mat.label}">
    <Icon name={icons.eye}/> "Open" <small>"−{opening_price}"</small>
  </MoveButton>
}

view MoveButton(sight: Sight, move: Move, children: view(), ...button) {
  <button disabled={not sight.allows(move)} on.click={session.commit_to(:play(move))} ...>
    children()
  </button>
}
