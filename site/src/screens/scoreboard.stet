// The two purses, with an abacus between them.
import ../art/beads { Abacus }
import ../duel { Duel }
import ../rules/betting { starting_beads }

pub view Scoreboard(duel: Duel) {
  live purses = duel.purses()

  <div class="scoreboard">
    <p class="purse"><bdi>{duel.name(:rival)}</bdi> <b>{@purses.rival}</b></p>
    <Abacus left={@purses.rival} right={@purses.you} total={2 * starting_beads}/>
    <p class="purse"><bdi>{duel.name(:you)}</bdi> <b>{@purses.you}</b></p>
  </div>
}
