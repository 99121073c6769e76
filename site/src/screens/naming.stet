// Asks two friends for their names, and starts their duel.
import widgets/dialog { Dialog }
import ../friends { Friends, Refusal, default_name, longest_name }
import ../rules/places { Both, Seat }
import ../session
import ./score { Score }

type Entry = accepted(Friends) | refused(Refusal)

fn entry_for(typed: Both<Text>) -> Entry {
  friends = Friends(typed) catch refusal { return :refused(refusal) }
  :accepted(friends)
}

pub view Naming(on.close) {
  var typed: Both<Text> = session.last_friends?.names else Both { you: "", rival: "" }
  live entry = entry_for(@typed)

  fn start() {
    match @entry {
      :accepted(friends) => session.start(:between(friends))
      :refused(refusal) => Window.focus("name-{seat_at_fault(refusal).name}")
    }
  }

  <Dialog class="naming" aria-label="Play a friend" on.close={on.close()}>
    <h2>"Who's playing?"</h2>
    <p>"You'll share this device. The first player starts rounds one and three."</p>
    <form on.submit={start()}>
      <div class="names">
        for seat in Seat.all {
          <label>
            if seat == :you { "First player" } else { "Second player" }
            <input
              id="name-{seat.name}"
              placeholder={default_name(seat)}
              autocomplete="off"
              aria-invalid={@entry is :refused(refusal) and seat_at_fault(refusal) == seat}
              aria-describedby="names-note"
              value={@typed.at(seat)}
              on.input={@typed.at(seat) = value}
            />
          </label>
        }
      </div>
      <div id="names-note" class="note" role="status">
        match @entry {
          :accepted(friends) => <Score friends={friends}/>
          :refused(refusal) => <p class="refusal">{reason(refusal)}</p>
        }
      </div>
      <footer>
        <button type="button" on.click={on.close()}>"Cancel"</button>
        <button class="primary">"Start the duel"</button>
      </footer>
    </form>
  </Dialog>
}

fn seat_at_fault(refusal: Refusal) -> Seat {
  if refusal is :too_long(seat) { seat } else { :rival }
}

fn reason(refusal: Refusal) -> Text {
  match refusal {
    :too_long(:you) => "The first name is over {longest_name} characters."
    :too_long(:rival) => "The second name is over {longest_name} characters."
    :same_name => "You need two different names, not counting capitals."
  }
}
