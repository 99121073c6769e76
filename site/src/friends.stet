// Two friends who share the device, and the rules for their names.
import json { Json }
import unicode
import ./rules/places { Both, Seat }

pub const longest_name = 12

// The first player has the seat `:you`, and so starts the first and third rounds.
pub type Friends { pub readonly names: Both<Text> }
  // The two can always be told apart, whatever their capitals.
  claim unicode.name_key(@names.you) != unicode.name_key(@names.rival)

pub Friends is Json

pub type Refusal = too_long(Seat) | same_name

pub table default_name(seat: Seat) -> Str {
  :you   => "Player 1"
  :rival => "Player 2"
}

pub fn Friends.new(typed: Both<Text>) -> Friends fails Refusal {
  names = Both { you: name_from(typed.you, :you), rival: name_from(typed.rival, :rival) }
  if unicode.name_key(names.you) == unicode.name_key(names.rival) { fail Refusal.same_name }
  Friends { names }
}

fn name_from(typed: Str, seat: Seat) -> Text {
  name = unicode.trim(typed)
  if unicode.grapheme_count(name) > longest_name { fail Refusal.too_long(seat) }
  if name.is_empty() { default_name(seat) } else { name }
}

pub fn Friends.swapped(self) -> Friends {
  claim every seat: Seat { result.names.at(seat) == @names.at(seat.other()) }

  // Each friend takes their wins with them.
  claim every seat: Seat { result.win_for(seat) == @win_for(seat.other()) }

  Friends { names: Both { you: @names.rival, rival: @names.you } }
}

// What a score counts: that one name beat another, whatever their seats or capitals.
pub data Win { winner: Text, loser: Text }
pub Win is Json

pub fn Friends.win_for(self, seat: Seat) -> Win {
  Win {
    winner: unicode.name_key(@names.at(seat)),
    loser: unicode.name_key(@names.at(seat.other())),
  }
}
