// One round, from the antes to the end of the showdown.
import json { Json }
import ./betting { Beads, Betting, Move, can_pay_antes, has_played, starting_beads }
import ./dolls { are_apart, largest_size }
import ./nest { strength }
import ./packing { Packed }
import ./places { Both, Mat, PerMat, Seat, per_mat }
import ./sight { Glimpse, Shared, Sight }

type Layers = Int where 0 <= it <= largest_size

pub type Round {
  pub readonly packs: Both<Packed>,
  pub readonly betting: Betting,
  opened: Both<PerMat<Layers>>,  // How many dolls have been opened in each of a player's nests.
}
  // No doll is in both players' nests.
  claim are_apart(@packs.you.hand, @packs.rival.hand)

  // Nothing repacks a nest, including any method that's added later.
  claim every method { identical(@packs, old @packs) }

pub Round is Json

pub fn Round.new(take packs: Both<Packed>, purses: Both<Beads>, first: Seat) -> Round {
  require can_pay_antes(purses) and purses.you + purses.rival == 2 * starting_beads
  require are_apart(packs.you.hand, packs.rival.hand)
  claim identical(result.packs, packs) and result.betting == Betting(purses, first)
  claim every owner: Seat {
    every mat: Mat {
      shown = result.glimpse(owner, mat)
      shown.dolls.size == 1 and shown.is_complete == (shown.dolls[0].size == 1)
    }
  }

  closed: PerMat<Layers> = PerMat { sun: 0, moon: 0, star: 0 }
  Round { packs, betting: Betting(purses, first), opened: Both { you: closed, rival: closed } }
}

// What's on show of the owner's nest: the outer doll, and one more for each that's been opened.
pub fn Round.glimpse(self, owner: Seat, mat: Mat) -> Glimpse {
  claim @packs.at(owner).dolls_on(mat).starts_with(result.dolls)
  claim if result.is_complete { result.dolls == @packs.at(owner).dolls_on(mat) }

  nest = @packs.at(owner).dolls_on(mat)
  opened = @opened.at(owner).at(mat)
  shown = nest.first_items(opened + 1)

  // A doll of the smallest size is solid wood, so nobody has to pay to learn that she's empty.
  Glimpse { dolls: shown.list(), is_complete: opened >= nest.size or shown.last()?.size == 1 }
}

pub fn Round.shared(self) -> Shared {
  claim identical(result.betting, @betting)
  claim every owner: Seat {
    every mat: Mat { result.nests.at(owner).at(mat) == @glimpse(owner, mat) }
  }

  Shared {
    betting: @betting,
    nests: Both {
      you: per_mat(mat => @glimpse(:you, mat)),
      rival: per_mat(mat => @glimpse(:rival, mat)),
    },
  }
}

pub fn Round.sight(self, seat: Seat) -> Sight {
  claim result.seat == seat
  claim identical(result.own, @packs.at(seat)) and identical(result.shared, @shared())
  claim every mat: Mat { result.theirs(mat) == @glimpse(seat.other(), mat) }
  claim every mat: Mat { result.own_on_show(mat) == @glimpse(seat, mat) }

  // Every move can be made from what both players know.
  claim every move: Move { result.allows(move) == @shared().allows(seat, move) }

  Sight { shared: @shared(), seat, own: @packs.at(seat) }
}

// All that a legal move does to a round.
pub spec fn has_made_move(before: Round, after: Round, seat: Seat, move: Move) -> Bool {
  has_played(before.betting, after.betting, seat, move) and every owner: Seat {
    every mat: Mat {
      // The only way to see more is to open the other player's nest.
      if owner != seat and move == Move.open(mat) {
        shows_one_layer(before.glimpse(owner, mat), after.glimpse(owner, mat))
      } else {
        after.glimpse(owner, mat) == before.glimpse(owner, mat)
      }
    }
  }
}

// Whoever pays is shown the next doll, but not whether she's empty, or else learns that there's
// none.
spec fn shows_one_layer(before: Glimpse, after: Glimpse) -> Bool {
  not before.is_complete
    and if after.dolls.size == before.dolls.size + 1 {
      after.is_complete == (after.dolls.last()?.size == 1)
    } else {
      after.dolls == before.dolls and after.is_complete
    }
}

// Returns false if the move isn't allowed.
pub fn Round.play(edit self, seat: Seat, move: Move) -> Bool {
  claim result == old @sight(seat).allows(move)
  claim if result { has_made_move(old self, self, seat, move) } else { identical(self, old self) }

  if not @sight(seat).allows(move) { return false }
  if move is :open(mat) { @open_layer(seat.other(), mat) }
  @betting.play(seat, move)
}

fn Round.open_layer(edit self, owner: Seat, mat: Mat) {
  if not @glimpse(owner, mat).is_complete { @opened.at(owner).at(mat) += 1 }
}

// Whether both nests on this mat are open all the way.
pub fn Round.is_open(self, mat: Mat) -> Bool {
  @glimpse(:you, mat).is_complete and @glimpse(:rival, mat).is_complete
}

pub fn Round.strengths(self, mat: Mat) -> Both<Int> {
  Both { you: strength(@packs.you.dolls_on(mat)), rival: strength(@packs.rival.dolls_on(mat)) }
}

// The mat that the showdown has reached. It opens folded mats too, to show who was bluffing.
pub fn Round.showdown_mat(self) -> Mat? {
  if @betting.phase is not :showdown { return none }
  Mat.all.first_where(mat => not @is_open(mat) or @betting.is_live(mat))
}

pub fn Round.is_finished(self) -> Bool {
  spec is_all_open = every owner: Seat {
    every mat: Mat { @glimpse(owner, mat).is_complete }
  }

  spec is_all_paid = every mat: Mat { @betting.pots.at(mat).ending is not none }
  claim result == (@betting.phase is :showdown and is_all_open and is_all_paid)

  @betting.phase is :showdown and @showdown_mat() is none
}

// What a player's purse will hold after the showdown, if the betting stops here.
pub spec fn beads_due(round: Round, seat: Seat) -> Int {
  round.betting.purses.at(seat)
    + share(round, seat, :sun)
    + share(round, seat, :moon)
    + share(round, seat, :star)
}

// The stronger nest takes all of a pot that's still there, and a tie returns the stakes.
spec fn share(round: Round, seat: Seat, mat: Mat) -> Int {
  pot = round.betting.pots.at(mat)
  own = strength(round.packs.at(seat).dolls_on(mat))
  other = strength(round.packs.at(seat.other()).dolls_on(mat))
  if pot.ending is not none or own < other { return 0 }
  if own > other { pot.staked.you + pot.staked.rival } else { pot.staked.at(seat) }
}

// At most this many steps of the showdown are left.
pub spec fn steps_left(round: Round) -> Int {
  steps_left_on(round, :sun) + steps_left_on(round, :moon) + steps_left_on(round, :star)
}

spec fn steps_left_on(round: Round, mat: Mat) -> Int {
  2 * largest_size
    - round.opened.you.at(mat)
    - round.opened.rival.at(mat)
    + Int(round.betting.is_live(mat))
}

// Takes the showdown one step on, by opening a layer of both nests or else paying out their pot.
pub fn Round.reveal(edit self) {
  claim if old (@betting.phase is not :showdown or @is_finished()) {
    identical(self, old self)
  } else {
    @betting.phase is :showdown and 0 <= steps_left(self) < steps_left(old self)
  }

  claim every seat: Seat { beads_due(self, seat) == beads_due(old self, seat) }

  // The showdown gives a pot to a player only if that player's nest is the stronger.
  claim every mat: Mat {
    if old @betting.is_live(mat) and @betting.pots.at(mat).winner() is some(winner) {
      strength(@packs.at(winner).dolls_on(mat)) > strength(@packs.at(winner.other()).dolls_on(mat))
    }
  }

  mat = @showdown_mat() else return
  if @is_open(mat) {
    @betting.settle(mat, @strengths(mat))
  } else {
    @open_layer(:you, mat)
    @open_layer(:rival, mat)
  }
}

// Takes the showdown to its end.
pub fn Round.reveal_all(edit self) {
  claim terminates
  claim if old (@betting.phase is :showdown and not @is_finished()) {
    @is_finished() and every seat: Seat { @betting.purses.at(seat) == beads_due(old self, seat) }
  } else {
    identical(self, old self)
  }

  while @showdown_mat() is not none {
    decreases steps_left(self)

    @reveal()
  }
}
