// The table while a round is being played. It draws only your `Sight` of the round.
import ../narration { is_last_word, situation, story }
import ../rival/characters { Rival }
import ../rules/betting { ante }
import ../rules/places { Mat, Seat }
import ../rules/round { Round }
import ../session
import ./pair { Pair }
import ./tally { Tally }

const thinking_time = 1300ms

pub view RoundScreen(round: Round, rival: Rival) {
  live sight = round.sight(:you)
  live sentences = story(@sight, rival.label)

  task let_rival_move {
    run while round.betting.to_move() == Seat.rival
    restart on round.betting.history.size

    await sleep(thinking_time)
    session.take_step(:rival_moves)
  }

  <div class="round" tabindex="-1" autofocus>
    <div class="mats">
      for mat in Mat.all {
        <Pair sight={@sight} mat={mat} rival_name={rival.label}/>
      }
    </div>
    <aside>
      <Tally sight={@sight}/>
      <section class="story">
        <h2>"This round"</h2>
        <ol follow={@sentences.size}>
          <li>"You each put {ante} beads on every mat."</li>
          for at, sentence in @sentences key at { <li>{sentence}</li> }
        </ol>
      </section>
    </aside>
    <footer class="prompt">
      <p role="status">
        if @sight.betting.phase is not :showdown and @sentences.last() is some(latest) {
          <span class="muted">"{latest} "</span>
        }
        {situation(@sight, rival.label)}
      </p>
      <button disabled={not @sight.allows(:pass)} on.click={session.commit_to(:play(:pass))}>
        if is_last_word(@sight) { "Pass, and show down" } else { "Pass" }
      </button>
    </footer>
  </div>
}
