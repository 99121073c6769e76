// The beads and the turns. There are no dolls in here, so both players may know all of it.
import json { Json }
import ./places { Both, Mat, PerMat, Seat, per_mat }

must only panic explicitly

pub const starting_beads = 40
pub const ante = 2  // Each player puts this on each mat.
pub const opening_price = 1
pub const turns_each = 4
pub const stake_sizes: List<Beads> = [1, 3, 5]

pub type Beads = Int where 0 <= it <= 2 * starting_beads

pub type Move = stake(mat: Mat, beads: Beads) | open(mat: Mat) | pass | call | fold
pub data Played { seat: Seat, move: Move }

// After a stake, the other player has to call or fold, and may open one layer of that nest first.
pub data Challenge { to: Seat, mat: Mat, has_opened: Bool = false }
pub type Phase = turn(Seat) | answer(Challenge) | showdown

pub type Ending = folded(by: Seat) | won(by: Seat) | tied

// The beads that each player has staked on a mat. They're still listed once the pot is paid out.
pub data Pot { staked: Both<Beads>, ending: Ending? = none }

pub fn Pot.beads(self) -> Int {
  if @ending is none { @staked.you + @staked.rival } else { 0 }
}

fn Pot.shortfall(self, seat: Seat) -> Int { @staked.at(seat.other()) - @staked.at(seat) }

pub fn Pot.winner(self) -> Seat? {
  match try @ending {
    :folded(seat) => seat.other()
    :won(seat) => seat
    :tied => none
  }
}

// How many beads this player is up or down by on this mat.
pub fn Pot.gain(self, seat: Seat) -> Int {
  winner = @winner() else return 0
  if winner == seat { @staked.at(seat.other()) } else { -@staked.at(seat) }
}

pub type Betting {
  pub readonly purses: Both<Beads>,
  pub readonly pots: PerMat<Pot>,
  pub readonly phase: Phase,
  pub readonly turns_left: Both<Int>,
  pub readonly history: List<Played>,
}
  // No bead is ever made or lost.
  claim @purses.you + @purses.rival + @pots.sun.beads() + @pots.moon.beads() + @pots.star.beads()
    == 2 * starting_beads

  // The two players have staked the same on each mat, unless a stake there is still unanswered.
  claim every mat in Mat.all {
    staked = @pots.at(mat).staked
    staked.you == staked.rival
      or @pots.at(mat).ending is not none
      or (@phase is :answer(open) and open.mat == mat)
  }

  // Nobody faces a stake that they can't afford to call.
  claim if @phase is :answer(challenge) {
    pot = @pots.at(challenge.mat)
    pot.ending is none and 0 < pot.shortfall(challenge.to) <= @purses.at(challenge.to)
  }

pub Betting is Json

pub fn can_pay_antes(purses: Both<Beads>) -> Bool { min(purses.you, purses.rival) >= 3 * ante }

pub fn Betting.new(purses: Both<Beads>, first: Seat) -> Betting {
  require can_pay_antes(purses) and purses.you + purses.rival == 2 * starting_beads

  Betting {
    purses: Both { you: purses.you - 3 * ante, rival: purses.rival - 3 * ante },
    pots: per_mat(_ => Pot { staked: Both { you: ante, rival: ante } }),
    phase: :turn(first),
    turns_left: Both { you: turns_each, rival: turns_each },
    history: [],
  }
}

pub fn Betting.to_move(self) -> Seat? {
  match @phase {
    :turn(seat) => seat
    :answer(challenge) => challenge.to
    :showdown => none
  }
}

// What it costs to call the stake that's waiting for an answer, or 0 if there's none.
pub fn Betting.to_call(self) -> Int {
  :answer(challenge) = @phase else return 0
  @pots.at(challenge.mat).shortfall(challenge.to)
}

// How many beads this player is up or down by for the layers that have been opened.
pub fn Betting.opening_gain(self, seat: Seat) -> Int {
  openings = @history.filter(played => played.move is :open(_))
  openings.sum(played => if played.seat == seat { -opening_price } else { opening_price })
}

// How many beads this player is up or down by, apart from any that are still on the mats.
pub fn Betting.net_gain(self, seat: Seat) -> Int {
  Mat.all.sum(mat => @pots.at(mat).gain(seat)) + @opening_gain(seat)
}

pub fn Betting.is_live(self, mat: Mat) -> Bool { @pots.at(mat).ending is none }

pub fn Betting.allows(self, seat: Seat, move: Move) -> Bool {
  purse = @purses.at(seat)
  match @phase {
    :turn(mover) if mover == seat => match move {
      // Nobody can be forced to fold by a stake that they couldn't call.
      :stake(mat, beads) =>
        @is_live(mat) and stake_sizes.has(beads) and beads <= min(purse, @purses.at(seat.other()))
      :open(mat) => @is_live(mat) and purse >= opening_price
      :pass => true
      :call | :fold => false
    }
    :answer(challenge) if challenge.to == seat => match move {
      :open(mat) =>
        mat == challenge.mat and not challenge.has_opened and purse >= opening_price + @to_call()
      :call | :fold => true
      :stake(_, _) | :pass => false
    }
    else => false
  }
}

// Returns false if the move isn't allowed.
pub fn Betting.play(edit self, seat: Seat, move: Move) -> Bool {
  claim result == old @allows(seat, move)
  claim result or identical(self, old self)
  claim if result and move is :open(_) {
    @purses.at(seat) == old @purses.at(seat) - opening_price and @pots == old @pots
  }

  if not @allows(seat, move) { return false }
  match move {
    :stake(mat, beads) => @stake(seat, mat, beads)
    :open(_) => @open(seat)
    :pass => @pass(seat)
    :call => @call()
    :fold => @fold()
  }

  @history.push(Played { seat, move })
  true
}

fn Betting.stake(edit self, seat: Seat, mat: Mat, beads: Beads) {
  proved require @allows(seat, :stake(mat, beads))

  @turns_left.at(seat) -= 1
  @purses.at(seat) -= beads
  @pots.at(mat).staked.at(seat) += beads
  @phase = :answer(Challenge { to: seat.other(), mat })
}

fn Betting.open(edit self, seat: Seat) {
  proved require @to_move() == seat and @purses.at(seat) >= opening_price + @to_call()

  @purses.at(seat) -= opening_price
  @purses.at(seat.other()) += opening_price
  if edit @phase is :answer(challenge) { challenge.has_opened = true } else { @end_turn(seat) }
}

fn Betting.pass(edit self, seat: Seat) {
  proved require @phase is :turn(_)

  @end_turn(seat)
  if @history.last()?.move == Move.pass { @phase = :showdown }
}

// Answering doesn't use up a turn, so whoever calls or folds moves next.
fn Betting.call(edit self) {
  :answer(challenge) = @phase else return
  owed = @to_call()
  @purses.at(challenge.to) -= owed
  @pots.at(challenge.mat).staked.at(challenge.to) += owed
  @phase = :turn(challenge.to)
  @stop_if_played_out()
}

fn Betting.fold(edit self) {
  :answer(challenge) = @phase else return
  @pay_out(challenge.mat, :folded(challenge.to), :turn(challenge.to))
  @stop_if_played_out()
}

fn Betting.end_turn(edit self, seat: Seat) {
  proved require @phase is :turn(_)

  @turns_left.at(seat) -= 1
  @phase = :turn(seat.other())
  @stop_if_played_out()
}

fn Betting.stop_if_played_out(edit self) {
  :turn(seat) = @phase else return
  if @turns_left.at(seat) <= 0 or not Mat.all.any(mat => @is_live(mat)) { @phase = :showdown }
}

fn Betting.pay_out(edit self, mat: Mat, ending: Ending, next: Phase) {
  proved require @is_live(mat) and next is not :answer(_)
  proved require if @phase is :answer(challenge) { challenge.mat == mat }

  @phase = next
  @pots.at(mat).ending = ending
  pot = @pots.at(mat)
  @purses.you += pot.staked.you + pot.gain(:you)
  @purses.rival += pot.staked.rival + pot.gain(:rival)
}

// Pays a mat's pot to the stronger nest. A tie gives each player their own beads back.
pub fn Betting.settle(edit self, mat: Mat, strengths: Both<Int>) {
  require @phase is :showdown and @is_live(mat)

  ending: Ending = if strengths.you == strengths.rival {
    :tied
  } else if strengths.you > strengths.rival {
    :won(:you)
  } else {
    :won(:rival)
  }

  @pay_out(mat, ending, :showdown)
}
