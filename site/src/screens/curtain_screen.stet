// What stands in place of the table while the device is handed over.
import ../curtain { Curtain }
import ../session
import ./handling

// The heading has the focus and not the button, so a second press of Enter lifts nothing.
pub view CurtainScreen(curtain: Curtain, name: Str, other_name: Str) {
  <div class="curtain" on.mount={handling.hold(none)}>
    <div class="notice">
      <h2 tabindex="-1" autofocus>"Pass the device to {name}"</h2>
      <p>
        if curtain.secret is :packing {
          "It's time to pack. "
        } else {
          "It's time for a secret look. "
        }
        "No peeking, {other_name}!"
      </p>
      <div class="row">
        <button class="primary" on.click={session.lift(curtain)}>"I'm {name}"</button>
        if curtain.secret is :look(_) {
          <button on.click={session.hide()}>"Back to the table"</button>
        }
      </div>
    </div>
  </div>
}
