// The beads and the turns. There are no dolls in here, so both players may know all of it.
import json { Json }
import ./places { Both, Mat, PerMat, Seat, per_mat }

must only panic explicitly

pub const starting_beads = 40
pub const ante = 2  // Each player puts this on each mat.
pub const opening_price = 1
pub const turns_each = 4
pub const stake_sizes: List<Beads> = [1, 3, 5]

pub type Beads = Int where 0 <= it <= 2 * starting_beads

pub type Move = stake(mat: Mat, beads: Beads) | open(mat: Mat) | pass | call | fold
pub data Played { seat: Seat, move: Move }

// After a stake, the other player has to call or fold, and may open one layer of that nest first.
pub data Challenge { to: Seat, mat: Mat, has_opened: Bool = false }
pub type Phase = turn(Seat) | answer(Challenge) | showdown

pub type Ending = folded(by: Seat) | won(by: Seat) | tied

// The beads that each player has staked on a mat. They're still listed once the pot is paid out.
pub data Pot { staked: Both<Beads>, ending: Ending? = none }

pub fn Pot.beads(self) -> Int {
  if @ending is none { @staked.you + @staked.rival } else { 0 }
}

fn Pot.shortfall(self, seat: Seat) -> Int { @staked.at(seat.other()) - @staked.at(seat) }

pub fn Pot.winner(self) -> Seat? {
  match try @ending {
    :folded(seat) => seat.other()
    :won(seat) => seat
    :tied => none
  }
}

// How many beads this player is up or down by on this mat.
pub fn Pot.gain(self, seat: Seat) -> Int {
  winner = @winner() else return 0
  if winner == seat { @staked.at(seat.other()) } else { -@staked.at(seat) }
}

pub type Betting {
  pub readonly purses: Both<Beads>,
  pub readonly pots: PerMat<Pot>,
  pub readonly phase: Phase,
  pub readonly turns_left: Both<Int>,
  pub readonly history: List<Played>,
}
  // No bead is ever made or lost.
  claim @purses.you + @purses.rival + @pots.sun.beads() + @pots.moon.beads() + @pots.star.beads()
    == 2 * starting_beads

  // The two players have staked the same on each mat, unless a stake there is still unanswered.
  claim every mat in Mat.all {
    staked = @pots.at(mat).staked
    staked.you == staked.rival
      or @pots.at(mat).ending is not none
      or (@phase is :answer(open) and open.mat == mat)
  }

  // Nobody faces a stake that they can't afford to call.
  claim if @phase is :answer(challenge) {
    pot = @pots.at(challenge.mat)
    pot.ending is none and 0 < pot.shortfall(challenge.to) <= @purses.at(challenge.to)
  }

  // The gains that the page reports are just what the players have gained.
  claim every pub method {
    every seat: Seat { purse_at_start(self, seat) == purse_at_start(old self, seat) }
  }

  // A pot is paid out once, and for good.
  claim every pub method {
    every mat: Mat { old @is_live(mat) or @pots.at(mat) == old @pots.at(mat) }
  }

pub Betting is Json

// What a player must have started with, to go by their purse, their stakes and `net_gain`.
spec fn purse_at_start(betting: Betting, seat: Seat) -> Int {
  beads_of(betting, seat) - betting.net_gain(seat)
}

spec fn beads_of(betting: Betting, seat: Seat) -> Int {
  betting.purses.at(seat)
    + at_stake(betting.pots.sun, seat)
    + at_stake(betting.pots.moon, seat)
    + at_stake(betting.pots.star, seat)
}

spec fn at_stake(pot: Pot, seat: Seat) -> Int {
  if pot.ending is none { pot.staked.at(seat) } else { 0 }
}

pub fn can_pay_antes(purses: Both<Beads>) -> Bool {
  claim result == (purses.you >= 6 and purses.rival >= 6)

  min(purses.you, purses.rival) >= 3 * ante
}

pub fn Betting.new(purses: Both<Beads>, first: Seat) -> Betting {
  require can_pay_antes(purses) and purses.you + purses.rival == 2 * starting_beads
  claim result.phase == Phase.turn(first) and result.history.is_empty()
  claim every seat: Seat {
    result.purses.at(seat) == purses.at(seat) - 6 and result.turns_left.at(seat) == 4
  }

  claim every seat: Seat { purse_at_start(result, seat) == purses.at(seat) }
  claim every mat: Mat {
    result.pots.at(mat) == Pot { staked: Both { you: 2, rival: 2 } }
  }

  Betting {
    purses: Both { you: purses.you - 3 * ante, rival: purses.rival - 3 * ante },
    pots: per_mat(_ => Pot { staked: Both { you: ante, rival: ante } }),
    phase: :turn(first),
    turns_left: Both { you: turns_each, rival: turns_each },
    history: [],
  }
}

pub fn Betting.to_move(self) -> Seat? {
  match @phase {
    :turn(seat) => seat
    :answer(challenge) => challenge.to
    :showdown => none
  }
}

// What it costs to call the stake that's waiting for an answer, or 0 if there's none.
pub fn Betting.to_call(self) -> Int {
  :answer(challenge) = @phase else return 0
  @pots.at(challenge.mat).shortfall(challenge.to)
}

// How many beads this player is up or down by for the layers that have been opened.
pub fn Betting.opening_gain(self, seat: Seat) -> Int {
  openings = @history.filter(played => played.move is :open(_))
  openings.sum(played => if played.seat == seat { -opening_price } else { opening_price })
}

// How many beads this player is up or down by, apart from any that are still on the mats.
pub fn Betting.net_gain(self, seat: Seat) -> Int {
  claim result
    == @pots.sun.gain(seat) + @pots.moon.gain(seat) + @pots.star.gain(seat) + @opening_gain(seat)

  Mat.all.sum(mat => @pots.at(mat).gain(seat)) + @opening_gain(seat)
}

pub fn Betting.is_live(self, mat: Mat) -> Bool { @pots.at(mat).ending is none }

pub fn Betting.allows(self, seat: Seat, move: Move) -> Bool {
  spec has_turn = @phase == Phase.turn(seat)
  spec must_answer = @phase is :answer(challenge) and challenge.to == seat
  claim result == match move {
    :stake(mat, beads) => has_turn
      and @pots.at(mat).ending is none
      and beads is 1 | 3 | 5
      and every payer: Seat { beads <= @purses.at(payer) }
    :open(mat) => (has_turn or @phase == Phase.answer(Challenge { to: seat, mat }))
      and @pots.at(mat).ending is none
      and @purses.at(seat) > @to_call()
    :pass => has_turn
    :call | :fold => must_answer
  }

  purse = @purses.at(seat)
  match @phase {
    :turn(mover) if mover == seat => match move {
      // Nobody can be forced to fold by a stake that they couldn't call.
      :stake(mat, beads) =>
        @is_live(mat) and stake_sizes.has(beads) and beads <= min(purse, @purses.at(seat.other()))
      :open(mat) => @is_live(mat) and purse >= opening_price
      :pass => true
      :call | :fold => false
    }
    :answer(challenge) if challenge.to == seat => match move {
      :open(mat) =>
        mat == challenge.mat and not challenge.has_opened and purse >= opening_price + @to_call()
      :call | :fold => true
      :stake(_, _) | :pass => false
    }
    else => false
  }
}

// All that a legal move does.
pub spec fn has_played(before: Betting, after: Betting, seat: Seat, move: Move) -> Bool {
  after.history == before.history + [Played { seat, move }]
    and has_moved_beads(before, after, seat, move)
    and has_moved_on(before, after, seat, move)
}

// What a move does to the purses and the pots.
spec fn has_moved_beads(before: Betting, after: Betting, seat: Seat, move: Move) -> Bool {
  paid = before.purses.at(seat) - after.purses.at(seat)
  given = after.purses.at(seat.other()) - before.purses.at(seat.other())
  match (move, before.phase) {
    (:stake(mat, beads), _) => paid == beads
      and given == 0
      and after.pots.at(mat).staked.at(seat) == before.pots.at(mat).staked.at(seat) + beads
      and changes_only(mat, before, after)
      and after.is_live(mat)
    (:call, :answer(Challenge { mat, .. })) => given == 0
      and every payer: Seat {
        after.pots.at(mat).staked.at(payer) == before.pots.at(mat).staked.at(seat.other())
      }
      and changes_only(mat, before, after)
      and after.is_live(mat)
    (:fold, :answer(Challenge { mat, .. })) => paid == 0
      and after.pots.at(mat) == Pot { ..before.pots.at(mat), ending: :folded(seat) }
      and changes_only(mat, before, after)
    (:open(_), _) => paid == 1 and given == 1 and after.pots == before.pots
    else => after.purses == before.purses and after.pots == before.pots
  }
}

spec fn changes_only(mat: Mat, before: Betting, after: Betting) -> Bool {
  every other: Mat {
    other == mat or after.pots.at(other) == before.pots.at(other)
  }
}

// What a move does to the turns. An answer doesn't use one.
spec fn has_moved_on(before: Betting, after: Betting, seat: Seat, move: Move) -> Bool {
  is_answer = before.phase is :answer(_)
  next = if is_answer { seat } else { seat.other() }
  is_over = after.turns_left.at(next) <= 0
    or (move == :pass and before.history.last()?.move == Move.pass)
    or every mat: Mat { after.pots.at(mat).ending is not none }
  after.turns_left.at(seat) == before.turns_left.at(seat) - Int(not is_answer)
    and after.turns_left.at(seat.other()) == before.turns_left.at(seat.other())
    and after.phase == match move {
      :stake(mat, _) => Phase.answer(Challenge { to: seat.other(), mat })
      :open(mat) if is_answer => Phase.answer(Challenge { to: seat, mat, has_opened: true })
      else => if is_over { Phase.showdown } else { Phase.turn(next) }
    }
}

// Returns false if the move isn't allowed.
pub fn Betting.play(edit self, seat: Seat, move: Move) -> Bool {
  claim result == old @allows(seat, move)
  claim result or identical(self, old self)
  claim if result { has_played(old self, self, seat, move) }

  if not @allows(seat, move) { return false }
  match move {
    :stake(mat, beads) => @stake(seat, mat, beads)
    :open(_) => @open(seat)
    :pass => @pass(seat)
    :call => @call()
    :fold => @fold()
  }

  @history.push(Played { seat, move })
  prove every player: Seat {
    paid = if move is not :open(_) { 0 } else if player == seat { 1 } else { -1 }
    @opening_gain(player) == old @opening_gain(player) - paid
  }

  true
}

fn Betting.stake(edit self, seat: Seat, mat: Mat, beads: Beads) {
  proved require @allows(seat, :stake(mat, beads))

  @turns_left.at(seat) -= 1
  @purses.at(seat) -= beads
  @pots.at(mat).staked.at(seat) += beads
  @phase = :answer(Challenge { to: seat.other(), mat })
}

fn Betting.open(edit self, seat: Seat) {
  proved require @to_move() == seat and @purses.at(seat) >= opening_price + @to_call()

  @purses.at(seat) -= opening_price
  @purses.at(seat.other()) += opening_price
  if edit @phase is :answer(challenge) { challenge.has_opened = true } else { @end_turn(seat) }
}

fn Betting.pass(edit self, seat: Seat) {
  proved require @phase is :turn(_)

  @end_turn(seat)
  if @history.last()?.move == Move.pass { @phase = :showdown }
}

// Answering doesn't use up a turn, so whoever calls or folds moves next.
fn Betting.call(edit self) {
  :answer(challenge) = @phase else return
  owed = @to_call()
  @purses.at(challenge.to) -= owed
  @pots.at(challenge.mat).staked.at(challenge.to) += owed
  @phase = :turn(challenge.to)
  @stop_if_played_out()
}

fn Betting.fold(edit self) {
  :answer(challenge) = @phase else return
  @pay_out(challenge.mat, :folded(challenge.to), :turn(challenge.to))
  @stop_if_played_out()
}

fn Betting.end_turn(edit self, seat: Seat) {
  proved require @phase is :turn(_)

  @turns_left.at(seat) -= 1
  @phase = :turn(seat.other())
  @stop_if_played_out()
}

fn Betting.stop_if_played_out(edit self) {
  :turn(seat) = @phase else return
  if @turns_left.at(seat) <= 0 or not Mat.all.any(mat => @is_live(mat)) { @phase = :showdown }
}

fn Betting.pay_out(edit self, mat: Mat, ending: Ending, next: Phase) {
  proved require @is_live(mat) and next is not :answer(_)
  proved require if @phase is :answer(challenge) { challenge.mat == mat }

  @phase = next
  @pots.at(mat).ending = ending
  pot = @pots.at(mat)
  @purses.you += pot.staked.you + pot.gain(:you)
  @purses.rival += pot.staked.rival + pot.gain(:rival)
}

// Pays a mat's pot to the stronger nest. A tie gives each player their own beads back.
pub fn Betting.settle(edit self, mat: Mat, strengths: Both<Int>) {
  require @phase is :showdown and @is_live(mat)
  claim every seat: Seat {
    lead = strengths.at(seat) - strengths.at(seat.other())
    staked = old @pots.at(mat).staked
    share = if lead > 0 {
      staked.you + staked.rival
    } else if lead == 0 {
      staked.at(seat)
    } else {
      0
    }

    @purses.at(seat) == old @purses.at(seat) + share
      and (@pots.at(mat).ending == Ending.won(seat)) == (lead > 0)
      and (@pots.at(mat).ending == Ending.tied) == (lead == 0)
  }

  claim changes_only(mat, old self, self) and @pots.at(mat).staked == old @pots.at(mat).staked
  claim @phase is :showdown and @history == old @history

  ending: Ending = if strengths.you == strengths.rival {
    :tied
  } else if strengths.you > strengths.rival {
    :won(:you)
  } else {
    :won(:rival)
  }

  @pay_out(mat, ending, :showdown)
}
