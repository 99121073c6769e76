// The table, at whatever stage the duel has reached.
import icons { Icon }
import ../art/portrait { FriendsPortrait, Portrait }
import ../duel { Duel, rounds_in_a_duel }
import ../rival/lines { line }
import ../rules/places { Seat }
import ../session
import ../talk
import ../vantage { vantage_on }
import ./curtain_screen { CurtainScreen }
import ./guide { GuideButton }
import ./leaving { LeaveButton }
import ./packing_screen { PackingScreen }
import ./result_screen { ResultScreen }
import ./round_screen { RoundScreen }
import ./scoreboard { Scoreboard }

pub view DuelScreen(duel: Duel) {
  live occasion = talk.occasion(duel)

  // A device can be set to take two slow clicks as a double click.
  fn notice_double_click(press: PointerEvent) {
    if duel.players() is :between(_) and press.click_count == 2 { session.ignore_double_click() }
  }

  <main
    class="duel"
    class.in-round={duel.stage is :playing(_) and session.closed_curtain is none}
    on.mousedown={notice_double_click(event)}
  >
    <header>
      match duel.players() {
        :against(rival) => {
          <Portrait rival={rival} mood={@occasion.mood}/>
          <p class="speech" key={@occasion}>{line(rival, @occasion)}</p>
        }
        :between(_) => {
          <FriendsPortrait/>
          <p class="billing">{billing(duel, session.viewer)}</p>
        }
      }
      <h1>"Round {duel.round_number()} of {rounds_in_a_duel}"</h1>
      <div class="tools">
        <GuideButton/>
        <SoundButton/>
        <LeaveButton duel={duel}/>
      </div>
      <Scoreboard duel={duel}/>
    </header>
    if session.closed_curtain is some(curtain) {
      <CurtainScreen
        key={curtain}
        curtain={curtain}
        name={duel.name(curtain.owner)}
        other_name={duel.name(curtain.owner.other())}
      />
    } else if session.packing is some(packing) {
      opponent = if session.viewer is some(seat) { duel.name(seat.other()) } else { "your rival" }
      <PackingScreen packing={packing} opponent={opponent}/>
    } else if vantage_on(duel, session.viewer) is some(vantage) {
      <RoundScreen key={session.viewer} vantage={vantage} is_last={duel.is_decided()}/>
    } else if duel.stage is :over {
      <ResultScreen duel={duel}/>
    }
  </main>
}

// What stands in place of a rival's talk.
fn billing(duel: Duel, viewer: Seat?) -> Text {
  if viewer is some(seat) { return "For {duel.name(seat)}'s eyes only" }
  if duel.stage is :playing(round) and round.betting.to_move() is some(seat) {
    return "{duel.name(seat)}'s move"
  }

  "{duel.name(:you)} and {duel.name(:rival)}"
}

view SoundButton() {
  live label = if session.is_muted { "Turn the sound on" } else { "Turn the sound off" }

  <button
    class="ghost icon"
    aria-label={@label}
    data-tip={@label}
    on.click={session.toggle_sound()}
  >
    <Icon name={if session.is_muted { icons.volume_x } else { icons.volume_2 }}/>
  </button>
}
