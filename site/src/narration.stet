// Puts a round into words, using only what you can see of it.
import ./rules/betting { Betting, opening_price }
import ./rules/sight { Glimpse, Sight }

// One sentence for each move so far.
pub fn story(sight: Sight, rival_name: Str) -> List<Text> {
  var sentences = List<Text>()
  for at, played in sight.betting.history {
    (who, s) = if played.seat == :you { ("You", "") } else { (rival_name, "s") }
    sentences.push(match played.move {
      :stake(mat, beads) => "{who} stake{s} {beads} on {mat.label}."
      :open(mat) => {
        depth = sight.betting.history[..at + 1].count(earlier => earlier == played)
        nests = if played.seat == :you { sight.theirs } else { sight.own_on_show }
        "{who} open{s} {mat.label} and find{s} {discovery(nests.at(mat), depth)}."
      }
      :pass => if played.seat == :you { "You pass." } else { "{who} passes." }
      :call => "{who} call{s}."
      :fold => "{who} fold{s}."
    })
  }

  sentences
}

fn discovery(nest: Glimpse, depth: Int) -> Text {
  doll = nest.dolls.get(depth) else return "nothing at all"
  "the {doll.name()}"
}

// What's happening now, or what you're being asked to do.
pub fn situation(sight: Sight, rival_name: Str) -> Text {
  betting = sight.betting
  match betting.phase {
    :turn(:you) => {
      turns = betting.turns_left.you
      "Your turn ({turns} left): stake on a mat, pay {opening_price} to open a doll, or pass."
    }
    :answer(challenge) if challenge.to == :you => {
      forfeit = betting.pots.at(challenge.mat).staked.you
      "Call {betting.to_call()} on {challenge.mat.label}, or fold and lose the {forfeit} you have there."
    }
    :turn(_) | :answer(_) => "{rival_name} is thinking…"
    :showdown => "Showdown! Every doll is opened."
  }
}

// How a finished round went for you.
pub fn outcome(betting: Betting) -> Text {
  gain = betting.net_gain(:you)
  beads = gain.abs().with_noun("bead", "beads")
  if gain == 0 { return "You broke even this round." }
  if gain > 0 { "You're up {beads} this round." } else { "You're down {beads} this round." }
}

// Whether passing now would end the betting.
pub fn is_last_word(sight: Sight) -> Bool {
  var betting = copy sight.betting
  betting.play(:you, :pass) and betting.phase is :showdown
}
