// Puts a round into words, using only what both players can see of it.
import ./rules/betting { opening_price }
import ./rules/sight { Glimpse }
import ./vantage { Vantage }

// One sentence for each move so far.
pub fn story(vantage: Vantage) -> List<Text> {
  history = vantage.shared.betting.history
  var sentences = List<Text>()
  for at, played in history {
    who = vantage.names.at(played.seat)
    s = if played.seat == vantage.you { "" } else { "s" }
    sentences.push(match played.move {
      :stake(mat, beads) => "{who} stake{s} {beads} on {mat.label}."
      :open(mat) => {
        depth = history[..at + 1].count(earlier => earlier == played)
        nests = vantage.shared.nests.at(played.seat.other())
        "{who} open{s} {mat.label} and find{s} {discovery(nests.at(mat), depth)}."
      }
      :pass => if played.seat == vantage.you { "You pass." } else { "{who} passes." }
      :call => "{who} call{s}."
      :fold => "{who} fold{s}."
    })
  }

  sentences
}

fn discovery(nest: Glimpse, depth: Int) -> Text {
  doll = nest.dolls.get(depth) else return "nothing at all"
  "the {doll.name()}"
}

// What's happening now, or what a player is being asked to do.
pub fn situation(vantage: Vantage) -> Text {
  betting = vantage.shared.betting
  player = vantage.player()
  name = vantage.names.at(player)
  match betting.phase {
    :turn(seat) if seat == player => {
      whose = if player == vantage.you { "Your" } else { "{name}'s" }
      turns = betting.turns_left.at(player)
      "{whose} turn ({turns} left): stake on a mat, pay {opening_price} to open a doll, or pass."
    }
    :answer(challenge) if challenge.to == player => {
      call = if player == vantage.you { "Call" } else { "{name}, call" }
      forfeit = betting.pots.at(challenge.mat).staked.at(player)
      "{call} {betting.to_call()} on {challenge.mat.label}, or fold and lose the {forfeit} you have there."
    }
    :turn(_) | :answer(_) => "{vantage.names.rival} is thinking…"
    :showdown => "Showdown! Every doll is opened."
  }
}

// How a finished round went for you, or for the friend who won it.
pub fn outcome(vantage: Vantage) -> Text {
  gain = vantage.shared.betting.net_gain(:you)
  beads = gain.abs().with_noun("bead", "beads")
  if vantage.you is none {
    names = vantage.names
    if gain == 0 {
      return "{names.you} and {names.rival} broke even this round."
    }

    return "{if gain > 0 { names.you } else { names.rival }} is up {beads} this round."
  }

  if gain == 0 { return "You broke even this round." }
  if gain > 0 { "You're up {beads} this round." } else { "You're down {beads} this round." }
}

// Whether passing now would end the betting.
pub fn is_last_word(vantage: Vantage) -> Bool {
  var betting = copy vantage.shared.betting
  betting.play(vantage.player(), :pass) and betting.phase is :showdown
}
