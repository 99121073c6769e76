// The table while a round is being played.
import browser
import icons { Icon }
import page
import ../narration { is_last_word, outcome, situation, story }
import ../rules/betting { ante }
import ../rules/places { Mat }
import ../rules/round { Round }
import ../session
import ../vantage { Vantage, mat_to_play_on }
import ./pair { Pair }
import ./tally { Tally }

const thinking_time = 1300ms
const layer_time = 850ms
const time_between_mats = 700ms

// `is_last` says whether the duel would end with this round, as the purses stand.
pub view RoundScreen(vantage: Vantage, is_last: Bool) {
  live sentences = story(vantage)
  live mat_to_show: Mat? = match vantage.progress {
    :betting => mat_to_play_on(vantage.shared(), vantage.player())
    :showing_down(mat) => mat
    :finished => none
  }

  task let_rival_move {
    run while vantage.is_rival_thinking()
    restart on vantage

    await sleep(thinking_time)
    session.take_step(:rival_moves)
  }

  task hold_showdown {
    run while vantage.progress is :showing_down(_)
    restart on vantage.progress

    await sleep(time_between_mats)
    loop {
      await sleep(layer_time)
      session.take_step(:reveal)
    }
  }

  // On a phone, the mat that matters may be off the screen, or go off it when the phone is turned.
  task follow_play {
    restart on @mat_to_show, @sentences.size

    mat = @mat_to_show else return
    await next_draw()
    loop {
      await bring_into_view(mat)

      // The height is no guide, since it changes whenever scrolling hides a phone's address bar.
      width = Window.size().0
      while Window.size().0 == width { await Window.wait_for(["resize"]) }
    }
  }

  // After a reload, the browser would otherwise scroll away from that mat, to where it was before.
  task forget_scrolling { window.history.scroll_restoration = :manual }

  <div class="round" tabindex="-1" autofocus>
    <div class="mats">
      for mat in Mat.all {
        <Pair vantage={vantage} mat={mat}/>
      }
    </div>
    <aside>
      match vantage.viewpoint {
        :against_rival(sight) => <Tally sight={sight} owner="your rival"/>
        :secret_look(sight) => <Tally sight={sight} owner={vantage.names.at(sight.seat.other())}/>
        :shared_table(_) => {}
      }
      <section class="story">
        <h2>"This round"</h2>
        <ol follow={@sentences.size}>
          <li>"You each put {ante} beads on every mat."</li>
          for at, sentence in @sentences key at { <li>{sentence}</li> }
        </ol>
      </section>
    </aside>
    <footer class="prompt" class.friendly={vantage.is_between_friends()}>
      <p role="status">
        if vantage.progress is :betting and @sentences.last() is some(latest) {
          <span class="muted">"{latest} "</span>
        }
        if vantage.progress is :finished { {outcome(vantage)} } else { {situation(vantage)} }
      </p>
      match vantage.progress {
        :betting => <BettingButtons vantage={vantage}/>
        :showing_down(_) => <button on.click={session.commit_to(:reveal_all)}>"Skip ahead"</button>
        :finished => <button class="primary" autofocus on.click={session.commit_to(:go_on)}>
          if is_last { "See the result" } else { "Next round" }
        </button>
      }
    </footer>
  </div>
}

view BettingButtons(vantage: Vantage) {
  match vantage.viewpoint {
    :against_rival(_) => {}
    :shared_table(_) => {
      <button on.click={session.ask_to_look()}><Icon name={icons.eye}/> "Look in secret"</button>
    }
    :secret_look(_) => {
      <button class="primary" on.click={session.hide()}><Icon name={icons.eye_off}/> "Hide"</button>
    }
  }
  <button
    key={vantage.player()}
    disabled={not vantage.allows(:pass)}
    on.click={session.commit_to(:play(:pass))}
  >
    if is_last_word(vantage) { "Pass, and show down" } else { "Pass" }
  </button>
}

// The end of pair.css says where a mat comes to rest. If the bar's words make it taller than that
// allows for, or the whole mat doesn't fit above it, the mat's buttons come first.
fn bring_into_view(mat: Mat) {
  Window.scroll_into_view("mat-{mat.name}")
  await next_draw()
  buttons = page.rect("#mat-{mat.name} .moves") else return
  bar = page.rect(".prompt") else return
  covered = buttons.y + buttons.height - bar.y
  if covered > 0.0 { window.scroll_by(0.0, covered.ceil()) }
}
