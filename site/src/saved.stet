// All that the page keeps from one visit to the next: the duel, and your record against each rival.
// Tabs share it, so it may have changed since the screen that's being pressed was drawn.
import json { Json }
import random
import ./duel { Duel, Step }
import ./rival/characters { Rival }
import ./rules/places { Seat }
import ./rules/round { beads_due }

// How many finished duels you've won and lost against one rival.
pub data Record { won: Int = 0, lost: Int = 0 }

pub type Saved {
  pub readonly duel: Duel? = none,
  pub readonly records: Map<Rival, Record> = Map(),
  pub readonly is_muted: Bool = false,
}
  // Nothing takes away a win or a loss once its last bet has been made.
  claim every method {
    every rival: Rival {
      every seat: Seat {
        duels_won(self, rival, seat) >= duels_won(old self, rival, seat)
      }
    }
  }

pub Saved is Json

// How many of your duels with this rival a player has won, including one that isn't recorded yet.
spec fn duels_won(saved: Saved, rival: Rival, seat: Seat) -> Int {
  record = saved.records.get(rival) else Record {}
  is_pending = saved.duel is some(duel) and duel.rival == rival and is_bound_to_win(duel, seat)
  (if seat == :you { record.won } else { record.lost }) + Int(is_pending)
}

// The last round's betting is over, and its showdown leaves this player with most of the beads.
spec fn is_bound_to_win(duel: Duel, seat: Seat) -> Bool {
  duel.stage is :playing(round)
    and round.betting.phase is :showdown
    and (duel.past.size == 3 or any payer: Seat { beads_due(round, payer) < 6 })
    and beads_due(round, seat) > 40
}

pub fn Saved.new() -> Saved { Saved {} }

pub fn Saved.toggle_sound(edit self) { @is_muted = not @is_muted }

pub fn Saved.start(edit self, rival: Rival, seed: u64) {
  claim if old @duel is some(was) and was.stage is not :over {
    identical(self, old self)
  } else {
    @duel is some(now) and now.rival == rival and now.past.is_empty()
  }

  if @duel is some(current) and current.stage is not :over { return }
  var rng = random.new(seed)
  @duel = Duel(rival, edit rng)
}

// The duel may have moved on since it was shown, as the rival plays on while you're being asked.
// If all that's left of it is its last showdown, that's played out first, and it counts.
pub fn Saved.leave(edit self, shown: Duel, seed: u64) {
  claim if old @duel is some(was) and was.first_nests() == shown.first_nests() {
    @duel is none
  } else {
    identical(self, old self)
  }

  claim every rival: Rival {
    every seat: Seat {
      duels_won(self, rival, seat) == duels_won(old self, rival, seat)
    }
  }

  if @duel is not some(current) or current.first_nests() != shown.first_nests() { return }
  @apply(:reveal_all, seed)
  @apply(:go_on, seed)
  @duel = none
}

pub fn Saved.take_step(edit self, shown: Duel, step: Step, seed: u64) {
  claim old @duel == shown or identical(self, old self)

  if @duel == shown { @apply(step, seed) }
}

fn Saved.apply(edit self, step: Step, seed: u64) {
  // A duel counts once, at the step that ends it, and only against its own rival.
  claim every rival: Rival {
    (before, after) = (old @records.get(rival) else Record {}, @records.get(rival) else Record {})
    if old @duel is some(was)
        and was.stage is not :over
        and @duel is some(now)
        and now.stage is :over
        and was.rival == rival {
      after.won == before.won + Int(now.purses().you > 40)
        and after.lost == before.lost + Int(now.purses().you < 40)
    } else {
      after == before
    }
  }

  var rng = random.new(seed)
  edit current = @duel else return
  if current.stage is :over { return }
  current.apply(step, edit rng)
  if current.stage is :over and current.leader() is some(winner) {
    edit record = @records.get_or_insert(current.rival, Record {})
    if winner == :you { record.won += 1 } else { record.lost += 1 }
  }
}
