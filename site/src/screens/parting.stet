// Asks two friends whether they mean to leave their duel, and who gives up.
import widgets/dialog { AlertDialog }
import ../duel { Duel }
import ../rules/places { Seat }
import ../saved { Leaving, leaving_counts_as, may_end_early }
import ../session

pub view Parting(duel: Duel, on.stay) {
  // The question mustn't tell how a showdown will end, so it waits for the dolls to be opened.
  task skip_ahead {
    run while may_end_early(duel)
    restart on duel

    session.take_step(:reveal_all)
  }

  if may_end_early(duel) { return }

  leaving = leaving_counts_as(duel)

  <AlertDialog aria-label="Leave this duel?" aria-describedby="warning" on.close={on.stay()}>
    <h2>"Leave this duel?"</h2>
    <p id="warning">"{warning(leaving)} You can't come back to it."</p>
    <footer>
      if leaving == :loss {
        for seat in Seat.all {
          <button class="danger" on.click={session.leave(duel, quitter: seat)}>
            "{duel.name(seat)} gives up"
          </button>
        }
      } else {
        <button class="danger" on.click={session.leave(duel)}>"Leave"</button>
      }
      <button autofocus on.click={on.stay()}>"Stay"</button>
    </footer>
  </AlertDialog>
}

table warning(leaving: Leaving) -> Str {
  :nothing     => "You haven't both sealed your first nests, so it won't count."
  :loss        => "You've both sealed your first nests, so giving up is a win for the other."
  :true_result => "The last betting is over, so its true result counts."
}
