// All that the page keeps from one visit to the next: the duel, your record against each rival, and
// the friends' scores. Tabs share it, so it may have changed since the screen that's being
// pressed was drawn.
import json { Json }
import random
import ./duel { Duel, Players, Step, rounds_in_a_duel }
import ./friends { Friends, Win }
import ./rival/characters { Rival }
import ./rules/betting { can_pay_antes }
import ./rules/places { Both, Seat }
import ./rules/round { beads_due }

// How many duels you've won and lost against one rival.
pub data Record { won: Int = 0, lost: Int = 0 }
pub Record is Json

pub type Saved {
  pub readonly duel: Duel? = none,
  pub readonly records: Map<Rival, Record> = Map(),
  pub readonly is_muted: Bool = false,
  pub readonly last_friends: Friends? = none,
  wins: Map<Win, Int> = Map(),
}
  // Nothing takes away a win or a loss once its last bet has been made.
  claim every method {
    every rival: Rival {
      every seat: Seat {
        duels_won(self, rival, seat) >= duels_won(old self, rival, seat)
      }
    }
  }

  // Once you've sealed your nests, a duel goes on your record when it's finished or left, unless
  // it's a draw. Nothing else adds to the record, so no duel is there twice.
  claim every method {
    every rival: Rival {
      duels_recorded(self, rival)
        == duels_recorded(old self, rival) + Int(
          old @duel is some(was)
            and was.players() == Players.against(rival)
            and has_sealed(was)
            and has_ended(was, @duel)
            and not is_bound_to_draw(was)
        )
    }
  }

  // Nor does anything take away a friend's win.
  claim every method {
    every win: Win { times_won(self, win) >= times_won(old self, win) }
  }

  // Once both friends have sealed, a duel goes on their score when it's finished or left, unless
  // it's a draw. Nothing else adds to any score.
  claim every method {
    every pair: Friends {
      duels_scored(self, pair)
        == duels_scored(old self, pair) + Int(
          old @duel is some(was)
            and is_between(was, pair)
            and has_sealed(was)
            and has_ended(was, @duel)
            and not is_bound_to_draw(was)
        )
    }
  }

pub Saved is Json

spec fn duels_scored(saved: Saved, pair: Friends) -> Int {
  score(saved, pair).you + score(saved, pair).rival
}

// The duel is between these two names, in either order.
spec fn is_between(duel: Duel, pair: Friends) -> Bool {
  duel.players() is :between(friends)
    and any seat: Seat { friends.win_for(seat) == pair.win_for(:you) }
}

// How often one name has beaten another, including in a duel that isn't scored yet.
spec fn times_won(saved: Saved, win: Win) -> Int {
  is_pending = saved.duel is some(duel)
    and duel.players() is :between(friends)
    and any seat: Seat { friends.win_for(seat) == win and is_bound_to_win(duel, seat) }
  (saved.wins.get(win) else 0) + Int(is_pending)
}

spec fn duels_recorded(saved: Saved, rival: Rival) -> Int {
  record = saved.records.get(rival) else Record {}
  record.won + record.lost
}

spec fn has_sealed(duel: Duel) -> Bool { duel.stage is :playing(_) | :over or duel.past.size > 0 }

// The duel was under way, and now it's over, gone or replaced.
spec fn has_ended(was: Duel, later: Duel?) -> Bool {
  was.stage is not :over
    and (later is not some(now) or now.stage is :over or now.first_deal() != was.first_deal())
}

// How many of your duels with this rival a player has won, including one that isn't recorded yet.
spec fn duels_won(saved: Saved, rival: Rival, seat: Seat) -> Int {
  record = saved.records.get(rival) else Record {}
  is_pending = saved.duel is some(duel)
    and duel.players() == Players.against(rival)
    and is_bound_to_win(duel, seat)
  (if seat == :you { record.won } else { record.lost }) + Int(is_pending)
}

// The betting is over in the fourth round, or in one that leaves a player unable to go on.
spec fn is_in_last_showdown(duel: Duel) -> Bool {
  duel.stage is :playing(round)
    and round.betting.phase is :showdown
    and (duel.past.size == 3 or any payer: Seat { beads_due(round, payer) < 6 })
}

spec fn is_bound_to_win(duel: Duel, seat: Seat) -> Bool {
  is_in_last_showdown(duel) and duel.stage is :playing(round) and beads_due(round, seat) > 40
}

spec fn is_bound_to_draw(duel: Duel) -> Bool {
  is_in_last_showdown(duel) and duel.stage is :playing(round) and beads_due(round, :you) == 40
}

// What a duel counts as, if you leave it. Between friends, a loss is for whoever gives up.
pub type Leaving = nothing | loss | true_result

pub fn leaving_counts_as(duel: Duel) -> Leaving {
  claim (result == :nothing) == not has_sealed(duel)
  claim (result == :true_result) == (duel.stage is :over or is_in_last_showdown(duel))

  match duel.stage {
    :packing_first(_, _) | :packing_last(_, _) => if duel.past.is_empty() {
      :nothing
    } else {
      :loss
    }
    :playing(round) => {
      var ended = copy round
      ended.reveal_all()
      is_last = duel.round_number() == rounds_in_a_duel or not can_pay_antes(ended.betting.purses)
      if ended.is_finished() and is_last { :true_result } else { :loss }
    }
    :over => :true_result
  }
}

// Whether it's down to dolls that are still hidden if this showdown is the duel's last.
pub fn may_end_early(duel: Duel) -> Bool {
  // Otherwise the purses on show decide that, so the question about leaving gives nothing away.
  claim if not result and duel.stage is :playing(round) {
    is_in_last_showdown(duel) == (round.betting.phase is :showdown and duel.is_decided())
  }

  duel.stage is :playing(round)
    and round.showdown_mat() is not none
    and duel.round_number() < rounds_in_a_duel
    and not can_pay_antes(round.betting.purses)
}

pub fn Saved.new() -> Saved { Saved {} }

// How many duels each of these friends has won against the other.
pub fn score(saved: Saved, friends: Friends) -> Both<Int> {
  Both {
    you: saved.wins.get(friends.win_for(:you)) else 0,
    rival: saved.wins.get(friends.win_for(:rival)) else 0,
  }
}

pub fn Saved.toggle_sound(edit self) { @is_muted = not @is_muted }

pub fn Saved.start(edit self, players: Players, seed: u64) {
  claim if old @duel is some(was) and was.stage is not :over {
    identical(self, old self)
  } else {
    @duel is some(now)
      and now.players() == players
      and now.past.is_empty()
      and if players is :between(friends) { @last_friends == friends }
  }

  if @duel is some(current) and current.stage is not :over { return }
  var rng = random.new(seed)
  @duel = Duel(players, edit rng)
  if players is :between(friends) { @last_friends = friends }
}

// The duel may have moved on since it was shown, as the rival plays on while you're being asked.
// It's left only if that still counts as what you were told. `quitter` is the friend who gives up,
// if one has to.
pub fn Saved.leave(edit self, shown: Duel, quitter: Seat, seed: u64) {
  spec is_as_told = old @duel is some(was)
    and was.first_deal() == shown.first_deal()
    and leaving_counts_as(was) == leaving_counts_as(shown)
  claim if is_as_told { @duel is none } else { identical(self, old self) }

  // A forfeit is one more win for that rival. Any other duel keeps the winner that it had.
  claim every rival: Rival {
    is_forfeit = is_as_told
      and leaving_counts_as(shown) == :loss
      and old @duel is some(was)
      and was.players() == Players.against(rival)
    duels_won(self, rival, :you) == duels_won(old self, rival, :you)
      and duels_won(self, rival, :rival) == duels_won(old self, rival, :rival) + Int(is_forfeit)
  }

  // Giving up is one more win for the other friend, and for nobody else.
  claim every win: Win {
    is_given = is_as_told
      and leaving_counts_as(shown) == :loss
      and old @duel is some(was)
      and was.players() is :between(friends)
      and friends.win_for(quitter.other()) == win
    times_won(self, win) == times_won(old self, win) + Int(is_given)
  }

  if @duel is not some(current) or current.first_deal() != shown.first_deal() { return }
  if leaving_counts_as(current) != leaving_counts_as(shown) { return }
  match leaving_counts_as(current) {
    :nothing => {}
    :loss => {
      loser = if current.players() is :between(_) { quitter } else { Seat.you }
      count_win(edit @records, edit @wins, current.players(), loser.other())
    }
    :true_result => {
      spec was = current
      @apply(:reveal_all, seed)
      @apply(:go_on, seed)
      prove @duel is some(now) and now.stage is :over and now.players() == was.players()
      prove if was.stage is :playing(round) and @duel is some(now) {
        every seat: Seat { now.purses().at(seat) == beads_due(round, seat) }
      }
    }
  }

  @duel = none
}

// Returns false if the saved duel isn't the one that was shown.
pub fn Saved.take_step(edit self, shown: Duel, step: Step, seed: u64) -> Bool {
  claim result == (old @duel == shown)
  claim result or identical(self, old self)

  if @duel != shown { return false }
  @apply(step, seed)
  true
}

fn Saved.apply(edit self, step: Step, seed: u64) {
  // A duel counts once, at the step that ends it, and only against its own rival.
  claim every rival: Rival {
    (before, after) = (old @records.get(rival) else Record {}, @records.get(rival) else Record {})
    if old @duel is some(was)
        and was.stage is not :over
        and @duel is some(now)
        and now.stage is :over
        and was.players() == Players.against(rival) {
      after.won == before.won + Int(now.purses().you > 40)
        and after.lost == before.lost + Int(now.purses().you < 40)
    } else {
      after == before
    }
  }

  // Between friends, it counts for the one with more beads.
  claim every win: Win {
    is_won = old @duel is some(was)
      and was.stage is not :over
      and @duel is some(now)
      and now.stage is :over
      and was.players() is :between(friends)
      and any seat: Seat { friends.win_for(seat) == win and now.purses().at(seat) > 40 }
    (@wins.get(win) else 0) == (old @wins.get(win) else 0) + Int(is_won)
  }

  var rng = random.new(seed)
  edit current = @duel else return
  if current.stage is :over { return }
  current.apply(step, edit rng)
  if current.stage is :over and current.leader() is some(winner) {
    count_win(edit @records, edit @wins, current.players(), winner)
  }
}

// Puts a duel on your record, or on the friends' score. It isn't a method, since `Saved` claims
// that every method counts a duel only as it ends.
fn count_win(
  edit records: Map<Rival, Record>,
  edit wins: Map<Win, Int>,
  players: Players,
  winner: Seat,
) {
  match players {
    :against(rival) => {
      edit record = records.get_or_insert(rival, Record {})
      if winner == :you { record.won += 1 } else { record.lost += 1 }
    }
    :between(friends) => wins.get_or_insert(friends.win_for(winner), 0) += 1
  }
}
