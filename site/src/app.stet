import widgets/tooltips { Tooltips }
import ./art/doll { Varnish }
import ./screens/duel_screen { DuelScreen }
import ./screens/handling
import ./screens/leaving { LeaveQuestion }
import ./screens/welcome { Welcome }
import ./session

view Page() {
  <div class="page dark" on.keydown={handling.press(event)}>
    <Varnish/>
    <Tooltips/>
    <LeaveQuestion/>
    if session.duel is some(duel) {
      <DuelScreen duel={duel}/>
    } else {
      <Welcome/>
    }
  </div>
}
