// Puts a round into words, using only what both players can see of it.
import ./rules/betting { Pot, opening_price }
import ./rules/places { Mat, Seat }
import ./rules/sight { Glimpse }
import ./vantage { Vantage }
import ./wording { signed }

// Only the player who faces a rival is spoken to as "you". Friends go by their names.
fn is_you(vantage: Vantage, seat: Seat) -> Bool {
  vantage.viewpoint is :against_rival(sight) and sight.seat == seat
}

// One sentence for each move so far.
pub fn story(vantage: Vantage) -> List<Text> {
  history = vantage.shared().betting.history
  var sentences = List<Text>()
  for at, played in history {
    who = vantage.names.at(played.seat)
    s = if is_you(vantage, played.seat) { "" } else { "s" }
    sentences.push(match played.move {
      :stake(mat, beads) => "{who} stake{s} {beads} on {mat.label}."
      :open(mat) => {
        depth = history[..at + 1].count(earlier => earlier == played)
        nests = vantage.shared().nests.at(played.seat.other())
        "{who} open{s} {mat.label} and find{s} {discovery(nests.at(mat), depth)}."
      }
      :pass => if is_you(vantage, played.seat) { "You pass." } else { "{who} passes." }
      :call => "{who} call{s}."
      :fold => "{who} fold{s}."
    })
  }

  sentences
}

fn discovery(nest: Glimpse, depth: Int) -> Text {
  doll = nest.dolls.get(depth) else return "nothing at all"
  "the {doll.name()}"
}

// What's happening now, or what a player is being asked to do.
pub fn situation(vantage: Vantage) -> Text {
  betting = vantage.shared().betting
  player = vantage.player()
  name = vantage.names.at(player)
  match betting.phase {
    :turn(seat) if seat == player => {
      whose = if is_you(vantage, player) { "Your" } else { "{name}'s" }
      turns = betting.turns_left.at(player)
      "{whose} turn ({turns} left): stake on a mat, pay {opening_price} to open a doll, or pass."
    }
    :answer(challenge) if challenge.to == player => {
      call = if is_you(vantage, player) { "Call" } else { "{name}, call" }
      forfeit = betting.pots.at(challenge.mat).staked.at(player)
      "{call} {betting.to_call()} on {challenge.mat.label}, or fold and lose the {forfeit} you have there."
    }
    :turn(_) | :answer(_) => "{vantage.names.rival} is thinking…"
    :showdown => "Showdown! Every doll is opened."
  }
}

// How a finished round went for you, or for the friend who won it.
pub fn outcome(vantage: Vantage) -> Text {
  gain = vantage.shared().betting.net_gain(:you)
  beads = gain.abs().with_noun("bead", "beads")
  names = vantage.names
  if vantage.is_between_friends() {
    if gain == 0 {
      return "{names.you} and {names.rival} broke even this round."
    }

    return "{if gain > 0 { names.you } else { names.rival }} is up {beads} this round."
  }

  if gain == 0 { return "You broke even this round." }
  if gain > 0 { "You're up {beads} this round." } else { "You're down {beads} this round." }
}

// What's stamped on a mat once its pot is paid.
pub data Verdict { words: Text, gain: Int }

// It gives your gain against a rival, and between friends, that of the one whom it names.
pub fn verdict(vantage: Vantage, pot: Pot) -> Verdict? {
  names = vantage.names
  (news, named) = match try pot.ending {
    :folded(seat) => ("{names.at(seat)} folded", seat)
    :won(seat) if vantage.is_between_friends() => ("{names.at(seat)} wins", seat)
    :won(seat) => (if seat == :you { "You win" } else { "You lose" }, seat)
    :tied => return Verdict { words: "A tie: stakes returned", gain: 0 }
  }

  gain = pot.gain(if vantage.is_between_friends() { named } else { :you })
  Verdict { words: "{news}: {signed(gain)}", gain }
}

// What's said on a mat where the stronger nest turns out to have folded.
pub fn bluff_news(vantage: Vantage, mat: Mat) -> Text? {
  bluffer = try vantage.shared().bluffer(mat)
  if vantage.is_between_friends() { return "{vantage.names.at(bluffer)}'s bluff worked!" }
  if bluffer == :you { "Your bluff worked!" } else { "You were bluffed!" }
}

// Whether passing now would end the betting.
pub fn is_last_word(vantage: Vantage) -> Bool {
  var betting = copy vantage.shared().betting
  betting.play(vantage.player(), :pass) and betting.phase is :showdown
}
