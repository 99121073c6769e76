// The table, at whatever stage the duel has reached.
import icons { Icon }
import widgets/dialog
import ../art/portrait { Portrait }
import ../duel { Duel, rounds_in_a_duel }
import ../rival/lines { line }
import ../session
import ../talk
import ./guide { GuideButton }
import ./packing_screen { PackingScreen }
import ./result_screen { ResultScreen }
import ./round_screen { RoundScreen }
import ./scoreboard { Scoreboard }

pub view DuelScreen(duel: Duel) {
  live occasion = talk.occasion(duel)

  <main class="duel" class.in-round={duel.stage is :playing(_)}>
    <header>
      <Portrait rival={duel.rival} mood={@occasion.mood}/>
      <p class="speech" key={@occasion}>{line(duel.rival, @occasion)}</p>
      <h1>"Round {duel.round_number()} of {rounds_in_a_duel}"</h1>
      <div class="tools">
        <GuideButton/>
        <SoundButton/>
        <button
          class="ghost icon"
          aria-label="Leave the duel"
          data-tip="Leave the duel"
          on.click={if duel.stage is :over { session.leave(duel) } else { ask_to_leave(duel) }}
        >
          <Icon name={icons.log_out}/>
        </button>
      </div>
      <Scoreboard duel={duel}/>
    </header>
    match duel.stage {
      :packing(yours, _) => <PackingScreen packing={yours}/>
      :playing(round) => <RoundScreen round={round} rival={duel.rival} is_last={duel.is_decided()}/>
      :over => <ResultScreen duel={duel}/>
    }
  </main>
}

view SoundButton() {
  live label = if session.is_muted { "Turn the sound on" } else { "Turn the sound off" }

  <button
    class="ghost icon"
    aria-label={@label}
    data-tip={@label}
    on.click={session.toggle_sound()}
  >
    <Icon name={if session.is_muted { icons.volume_x } else { icons.volume_2 }}/>
  </button>
}

action ask_to_leave(duel: Duel) {
  skip if running

  if await dialog.confirm(
    "Leave this duel?",
    detail: "You can't come back to it.",
    accept: "Leave",
    decline: "Stay",
    is_destructive: true,
  ) {
    session.leave(duel)
  }
}
