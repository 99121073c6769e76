// The button that leaves a duel, and the question that it asks first.
import icons { Icon }
import widgets/dialog { AlertDialog }
import ../duel { Duel, Players }
import ../rules/places { Seat }
import ../saved { Leaving, leaving_counts_as, may_end_early }
import ../session

// The duel that the question is about, as it last stood.
var asked_about: Duel? = none

pub view LeaveButton(duel: Duel) {
  <button
    class="ghost icon"
    aria-label="Leave the duel"
    data-tip="Leave the duel"
    on.click={if duel.stage is :over { session.leave(duel) } else { @asked_about = duel }}
  >
    <Icon name={icons.log_out}/>
  </button>
}

// While the question is open, the rival may make the last bet, or another tab may play on. If the
// duel goes altogether, friends' question goes with it. Yours waits for an answer, which does
// nothing.
task keep_question_true {
  run while @asked_about is not none
  restart on session.duel

  asked = @asked_about else return
  if session.duel is some(now) and now.first_deal() == asked.first_deal() {
    @asked_about = now
    if waits_for_showdown(now) { session.take_step(:reveal_all) }
  } else if asked.players() is :between(_) {
    @asked_about = none
  }
}

// Friends' question mustn't tell how a showdown will end, so the dolls are opened first.
fn waits_for_showdown(duel: Duel) -> Bool { duel.players() is :between(_) and may_end_early(duel) }

fn close() { @asked_about = none }

// In a tab that has fallen behind, leaving may do nothing. Friends are then asked again, but you
// aren't.
fn leave_and_close(duel: Duel) {
  session.leave(duel)
  close()
}

pub view LeaveQuestion() {
  duel = @asked_about else return

  if waits_for_showdown(duel) { return }

  leaving = leaving_counts_as(duel)

  <AlertDialog aria-label="Leave this duel?" aria-describedby="warning" on.close={close()}>
    <h2>"Leave this duel?"</h2>
    <p id="warning">"{warning(duel.players(), leaving)} You can't come back to it."</p>
    match duel.players() {
      // A new warning puts the focus back on "Stay".
      :against(_) => <footer key={leaving}>
        <button autofocus on.click={close()}>"Stay"</button>
        <button class="danger" on.click={leave_and_close(duel)}>"Leave"</button>
      </footer>
      :between(friends) => <footer class="friendly">
        if leaving == :loss {
          for seat in Seat.all {
            <button class="danger" on.click={session.leave(duel, quitter: seat)}>
              "{friends.names.at(seat)} gives up"
            </button>
          }
        } else {
          <button class="danger" on.click={session.leave(duel)}>"Leave"</button>
        }
        <button autofocus on.click={close()}>"Stay"</button>
      </footer>
    }
  </AlertDialog>
}

table warning(players: Players, leaving: Leaving) -> Str {
  :against(_) | :nothing     => "You haven't sealed any nests yet, so it won't count."
  :between(_) | :nothing     => "You haven't both sealed your first nests, so it won't count."
  :against(_) | :loss        => "You've sealed your first nests, so it counts as a loss."
  :between(_) | :loss        => "You've both sealed your first nests, so giving up is a win for the other."
  _           | :true_result => "The last betting is over, so its true result counts."
}
