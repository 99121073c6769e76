// The end of a duel: who won, and where the beads went.
import fields
import extra/data_table
import ../art/doll { DollPicture }
import ../duel { Duel, Players }
import ../rules/dolls { Color, Doll }
import ../rules/places { Mat }
import ../rules/round { Round }
import ../session
import ../wording { signed }
import ./score { Score }

// Your gains in one round, or the first friend's.
pub data LedgerRow { round: Int, sun: Int, moon: Int, star: Int, opening: Int, total: Int }
pub LedgerRow is fields.Fields

fn ledger(rounds: [Round]) -> List<LedgerRow> {
  List.filled_by(rounds.size, at => {
    betting = rounds[at].betting
    LedgerRow {
      round: at + 1,
      sun: betting.pots.sun.gain(:you),
      moon: betting.pots.moon.gain(:you),
      star: betting.pots.star.gain(:you),
      opening: betting.opening_gain(:you),
      total: betting.net_gain(:you),
    }
  })
}

pub view ResultScreen(duel: Duel) {
  live is_defeat = duel.is_defeat()

  <div class="result" class.victory={duel.leader() is not none and not @is_defeat}>
    <div class="chorus" aria-hidden="true">
      for at, size in [2, 4, 6, 8, 6, 4, 2] key at {
        <span style.--order={at}>
          <DollPicture doll={Doll { size, color: Color.all[(at + 1) % 4] }} is_open={@is_defeat}/>
        </span>
      }
    </div>
    <h2 tabindex="-1" autofocus>{headline(duel)}</h2>
    <p class="summary">
      {final_purses(duel)}
      if duel.ended_early() { " There weren't enough left on one side for another round." }
    </p>
    match duel.players() {
      :against(_) => <Ledger rounds={duel.past} caption="Your beads, round by round"/>
      :between(friends) => {
        caption = "{friends.names.you}'s beads, round by round"
        <Score friends={friends}/>
        <p class="caption muted" aria-hidden="true">{caption}</p>
        <Ledger rounds={duel.past} caption={caption}/>
      }
    }
    <div class="row">
      <button on.click={session.leave(duel)}>"Choose another rival"</button>
      <button class="primary" on.click={session.start(rematch(duel.players()))}>
        "Play again"
      </button>
    </div>
  </div>
}

fn headline(duel: Duel) -> Text {
  winner = duel.leader() else return "A draw"
  match duel.players() {
    :against(rival) => if winner == :you { "You win!" } else { "{rival.label} wins" }
    :between(friends) => "{friends.names.at(winner)} wins!"
  }
}

fn final_purses(duel: Duel) -> Text {
  purses = duel.purses()
  beads = purses.you.with_noun("bead", "beads")
  match duel.players() {
    :against(_) => "You finish with {beads} to {purses.rival}."
    :between(friends) =>
      "{friends.names.you} finishes with {beads}, and {friends.names.rival} with {purses.rival}."
  }
}

// Friends take turns to be the first player.
fn rematch(players: Players) -> Players {
  if players is :between(friends) { :between(friends.swapped()) } else { players }
}

view Ledger(rounds: [Round], caption: Str) {
  live columns = [
    ("round", "Round"), ("sun", "Sun"), ("moon", "Moon"), ("star", "Star"), ("opening", "Opening"),
    ("total", "Total"),
  ].map(((field, label)) => data_table.column(field, label, sortable: false, numeric: true))
  live table = data_table.table(ledger(rounds), row => "{row.round}", @columns)

  <data_table.Table table={@table} label={caption} class="ledger" cards={false}>
    view cell(row, field) {
      round = rounds.get(row.round - 1) else return
      if Mat.from_name(field) is some(mat) {
        <Gain beads={round.betting.pots.at(mat).gain(:you)}/>
        <small>{scoreline(round, mat)}</small>
      } else if field == "round" {
        {row.round}
      } else {
        <Gain beads={if field == "opening" { row.opening } else { row.total }}/>
      }
    }
  </data_table.Table>
}

fn scoreline(round: Round, mat: Mat) -> Text {
  strengths = round.strengths(mat)
  note = if round.betting.pots.at(mat).ending is some(:folded(_)) { ", folded" } else { "" }
  "{strengths.you} v {strengths.rival}{note}"
}

view Gain(beads: Int) {
  <b class="gain" class.up={beads > 0} class.down={beads < 0}>{signed(beads)}</b>
}
