// The beads and the turns. There are no dolls in here, so both players may know all of it.
import json { Json }
import ./places { Both, Mat, PerMat, Seat, per_mat }

pub const starting_beads = 40
pub const ante = 2  // Each player puts this on each mat.
pub const opening_price = 1
pub const turns_each = 4
pub const stake_sizes: List<Beads> = [1, 3, 5]

pub type Beads = Int where 0 <= it <= 2 * starting_beads

pub type Move = stake(mat: Mat, beads: Beads) | open(mat: Mat) | pass | call | fold
pub data Played { seat: Seat, move: Move }

// After a stake, the other player has to call or fold, and may open one layer of that nest first.
pub data Challenge { to: Seat, mat: Mat, has_opened: Bool = false }
pub type Phase = turn(Seat) | answer(Challenge) | showdown

pub type Ending = folded(by: Seat) | won(by: Seat) | tied

// The beads that each player has staked on a mat. They're still listed once the pot is paid out.
pub data Pot { staked: Both<Beads>, ending: Ending? = none }

pub fn Pot.beads(self) -> Int {
  if @ending is none { @staked.you + @staked.rival } else { 0 }
}

pub fn Pot.winner(self) -> Seat? {
  match try @ending {
    :folded(seat) => seat.other()
    :won(seat) => seat
    :tied => none
  }
}

// How many beads this player is up or down by on this mat.
pub fn Pot.gain(self, seat: Seat) -> Int {
  winner = @winner() else return 0
  if winner == seat { @staked.at(seat.other()) } else { -@staked.at(seat) }
}

pub type Betting {
  pub readonly purses: Both<Beads>,
  pub readonly pots: PerMat<Pot>,
  pub readonly phase: Phase,
  pub readonly turns_left: Both<Int>,
  pub readonly history: List<Played>,
}
  // No bead is ever made or lost.
  claim @purses.you + @purses.rival + @pots.sun.beads() + @pots.moon.beads() + @pots.star.beads()
    == 2 * starting_beads

pub Betting is Json

pub fn can_pay_antes(purses: Both<Beads>) -> Bool { min(purses.you, purses.rival) >= 3 * ante }

pub fn Betting.new(purses: Both<Beads>, first: Seat) -> Betting {
  require can_pay_antes(purses) and purses.you + purses.rival == 2 * starting_beads

  Betting {
    purses: Both { you: purses.you - 3 * ante, rival: purses.rival - 3 * ante },
    pots: per_mat(_ => Pot { staked: Both { you: ante, rival: ante } }),
    phase: :turn(first),
    turns_left: Both { you: turns_each, rival: turns_each },
    history: [],
  }
}

pub fn Betting.to_move(self) -> Seat? {
  match @phase {
    :turn(seat) => seat
    :answer(challenge) => challenge.to
    :showdown => none
  }
}

// What it costs to call the stake that's waiting for an answer, or 0 if there's none.
pub fn Betting.to_call(self) -> Int {
  :answer(challenge) = @phase else return 0
  staked = @pots.at(challenge.mat).staked
  staked.at(challenge.to.other()) - staked.at(challenge.to)
}

// How many beads this player is up or down by for the layers that have been opened.
pub fn Betting.opening_gain(self, seat: Seat) -> Int {
  openings = @history.filter(played => played.move is :open(_))
  openings.sum(played => if played.seat == seat { -opening_price } else { opening_price })
}

// How many beads this player is up or down by, apart from any that are still on the mats.
pub fn Betting.net_gain(self, seat: Seat) -> Int {
  Mat.all.sum(mat => @pots.at(mat).gain(seat)) + @opening_gain(seat)
}

pub fn Betting.is_live(self, mat: Mat) -> Bool { @pots.at(mat).ending is none }

pub fn Betting.allows(self, seat: Seat, move: Move) -> Bool {
  purse = @purses.at(seat)
  match @phase {
    :turn(mover) if mover == seat => match move {
      // Nobody can be forced to fold by a stake that they couldn't call.
      :stake(mat, beads) =>
        @is_live(mat) and stake_sizes.has(beads) and beads <= min(purse, @purses.at(seat.other()))
      :open(mat) => @is_live(mat) and purse >= opening_price
      :pass => true
      :call | :fold => false
    }
    :answer(challenge) if challenge.to == seat => match move {
      :open(mat) =>
        mat == challenge.mat and not challenge.has_opened and purse >= opening_price + @to_call()
      :call | :fold => true
      :stake(_, _) | :pass => false
    }
    else => false
  }
}

// Returns false if the move isn't allowed.
pub fn Betting.play(edit self, seat: Seat, move: Move) -> Bool {
  claim result == old @allows(seat, move)
  claim result or identical(self, old self)

  if not @allows(seat, move) { return false }
  if @phase is :answer(challenge) { @answer(challenge, move) } else { @take_turn(seat, move) }
  @history.push(Played { seat, move })
  true
}

fn Betting.take_turn(edit self, seat: Seat, move: Move) {
  @turns_left.at(seat) -= 1
  match move {
    :stake(mat, beads) => {
      @put_on(mat, seat, beads)
      @phase = :answer(Challenge { to: seat.other(), mat })
    }
    :open(_) => {
      @pay_to_open(seat)
      @give_turn(seat.other())
    }
    else => if @history.last()?.move == Move.pass {
      @phase = :showdown
    } else {
      @give_turn(seat.other())
    }
  }
}

// Answering doesn't use up a turn, so whoever answers moves next.
fn Betting.answer(edit self, challenge: Challenge, move: Move) {
  seat = challenge.to
  match move {
    :open(_) => {
      @pay_to_open(seat)
      @phase = :answer(Challenge { ..challenge, has_opened: true })
      return
    }
    :call => @put_on(challenge.mat, seat, @to_call())
    else => @pay_out(challenge.mat, :folded(seat))
  }

  @give_turn(seat)
}

fn Betting.give_turn(edit self, seat: Seat) {
  goes_on = @turns_left.at(seat) > 0 and Mat.all.any(mat => @is_live(mat))
  @phase = if goes_on { :turn(seat) } else { :showdown }
}

fn Betting.put_on(edit self, mat: Mat, seat: Seat, beads: Beads) {
  require @is_live(mat)

  @purses.at(seat) -= beads
  @pots.at(mat).staked.at(seat) += beads
}

fn Betting.pay_to_open(edit self, seat: Seat) {
  @purses.at(seat) -= opening_price
  @purses.at(seat.other()) += opening_price
}

fn Betting.pay_out(edit self, mat: Mat, ending: Ending) {
  require @is_live(mat)

  @pots.at(mat).ending = ending
  pot = @pots.at(mat)
  @purses.you += pot.staked.you + pot.gain(:you)
  @purses.rival += pot.staked.rival + pot.gain(:rival)
}

// Pays a mat's pot to the stronger nest. A tie gives each player their own beads back.
pub fn Betting.settle(edit self, mat: Mat, strengths: Both<Int>) {
  require @phase is :showdown and @is_live(mat)

  ending: Ending = if strengths.you == strengths.rival {
    :tied
  } else if strengths.you > strengths.rival {
    :won(:you)
  } else {
    :won(:rival)
  }

  @pay_out(mat, ending)
}
