// Plays whole duels beside a plain model of README.md's rules, which shares no code with them.
import json
import random { Rng }
import ./duel { Duel, Players }
import ./helpers/anna_and_boris { named }
import ./helpers/rounds { every_move }
import ./rival/characters { Rival }
import ./rules/betting { Move }
import ./rules/dolls { Doll }
import ./rules/places { Mat, Seat }
import ./rules/round { Round }

data Stake { mat: Int, beads: Int, has_been_looked_at: Bool = false }

// Seats and mats are numbered, and you're seat 0.
type Table {
  nests: List<List<List<Doll>>>,
  purses: List<Int>,
  mover: Int,
  each_has_staked: List<Int> = [2, 2, 2],  // Apart from a stake that's waiting for its answer.
  folded: List<Int> = [],
  opened: List<List<Int>> = [[0, 0, 0], [0, 0, 0]],
  waiting: Stake? = none,
  turns_taken: Int = 0,
  passes_in_a_row: Int = 0,
}

fn Table.is_over(self) -> Bool {
  @waiting is none and (@turns_taken == 8 or @passes_in_a_row == 2 or @folded.size == 3)
}

fn Table.on_show(self, owner: Int, mat: Int) -> List<Doll> {
  @nests[owner][mat].first_items(1 + @opened[owner][mat]).list()
}

fn Table.can_open(self, mat: Int) -> Bool {
  owner = 1 - @mover
  next = @nests[owner][mat].get(@opened[owner][mat]) else return false
  next.size > 1 and not @folded.has(mat)
}

fn Table.allows(self, move: Move) -> Bool {
  purse = @purses[@mover]
  if @waiting is some(stake) {
    may_look = not stake.has_been_looked_at and purse > stake.beads and @can_open(stake.mat)
    return move is :call | :fold or (may_look and move == Move.open(Mat.all[stake.mat]))
  }

  match move {
    :stake(mat, beads) => not @folded.has(Int(mat)) and @purses.all(held => held >= beads)
    :open(mat) => purse > 0 and @can_open(Int(mat))
    else => move == :pass
  }
}

fn Table.play(edit self, move: Move) {
  (me, other) = (@mover, 1 - @mover)
  @passes_in_a_row = if move == :pass { @passes_in_a_row + 1 } else { 0 }
  if @waiting is none {
    @turns_taken += 1
    @mover = other
  }

  if move is :open(mat) {
    @purses[me] -= 1
    @purses[other] += 1
    @opened[other][Int(mat)] += 1
    if edit @waiting is some(stake) { stake.has_been_looked_at = true }
  } else if move is :stake(mat, beads) {
    @purses[me] -= beads
    @waiting = Stake { mat: Int(mat), beads }
  } else if @waiting.take() is some(stake) {
    if move == :call {
      @purses[me] -= stake.beads
      @each_has_staked[stake.mat] += stake.beads
    } else {
      @purses[other] += 2 * @each_has_staked[stake.mat] + stake.beads
      @folded.push(stake.mat)
    }
  }
}

fn plain_strength(nest: [Doll]) -> Int {
  var total = 0
  for depth, doll in nest {
    total += doll.size
    if depth == nest.size - 1 { total += doll.size }
    if depth > 0 and nest[depth - 1].color == doll.color { total += 3 }
  }

  total
}

// Returns by how much your nest led on each mat that was still in play.
fn Table.show_down(edit self) -> List<Int> {
  var leads = List<Int>()
  for mat in 0..3 {
    if @folded.has(mat) { continue }
    lead = plain_strength(@nests[0][mat]) - plain_strength(@nests[1][mat])
    your_halves = if lead > 0 { 2 } else if lead == 0 { 1 } else { 0 }
    @purses[0] += your_halves * @each_has_staked[mat]
    @purses[1] += (2 - your_halves) * @each_has_staked[mat]
    leads.push(lead)
  }

  leads
}

fn round_of(duel: Duel) -> Round {
  :playing(round) = duel.stage else panic("no round is being played")
  round
}

fn purses_of(duel: Duel) -> List<Int> { [duel.purses().you, duel.purses().rival] }

fn expect_same(duel: Duel, model: Table) {
  round = round_of(duel)
  expect purses_of(duel) == model.purses
  expect round.betting.to_move() == if model.is_over() { none } else { Seat.all.get(model.mover) }
  for owner in Seat.all {
    for mat in Mat.all {
      expect round.glimpse(owner, mat).dolls == model.on_show(Int(owner), Int(mat))
    }
  }
}

// A saved duel is checked against its type's claims as it's read, and a real one has to pass.
fn expect_reads_back(duel: Duel) { expect json.try_decode<Duel>(json.encode(duel)) == duel }

// You try any move at all, whether or not it's your turn, and the rival plays as it likes.
// Between friends, the move that's tried is for whoever has to make one.
fn bet(edit duel: Duel, edit model: Table, edit rng: Rng) {
  while not model.is_over() {
    before = copy duel
    sight = round_of(duel).sight(Seat.all[model.mover])
    expect every_move().filter(move => sight.allows(move))
      == every_move().filter(move => model.allows(move))

    tried = rng.choice(every_move()) else panic("there are no moves")
    duel.apply(:play(tried), edit rng)
    is_rivals_move = model.mover == 1 and duel.players() is :against(_)
    if not is_rivals_move and model.allows(tried) {
      model.play(tried)
    } else {
      expect duel == before
      duel.apply(:rival_moves, edit rng)
      if is_rivals_move {
        chosen = round_of(duel).betting.history.last()?.move else panic("the rival didn't move")
        expect duel != before and model.allows(chosen)
        model.play(chosen)
      }
    }

    expect_same(duel, model)
  }
}

// Returns the nests that were sealed.
fn pack_and_seal(edit duel: Duel, edit rng: Rng) -> List<List<Doll>> {
  duel.apply(:pack_for_me, edit rng)
  expect_reads_back(duel)
  packing = duel.packing() else panic("nobody is packing")
  duel.apply(:seal, edit rng)
  Mat.all.map(mat => packing.nests.at(mat).dolls)
}

// Returns your lead on each mat that came to a showdown, and how many rounds there were.
fn play_duel(players: Players, seed: Int) -> (List<Int>, Int) {
  var rng = random.new(seed)
  var duel = Duel(players, edit rng)
  var purses: List<Int> = [40, 40], leads = List<Int>(), rounds = 0
  while rounds < 4 and purses.all(purse => purse >= 6) {
    expect duel.round_number() == rounds + 1 and purses_of(duel) == purses
    packers: List<Int> = if players is :between(_) { [rounds % 2, 1 - rounds % 2] } else { [0] }
    sealed = packers.map(_ => pack_and_seal(edit duel, edit rng))
    packs = round_of(duel).packs
    nests = Seat.all.map(seat => Mat.all.map(mat => packs.at(seat).dolls_on(mat).list()))
    expect packers.map(seat => nests[seat]) == sealed
    var model = Table { nests, purses: purses.map(purse => purse - 6), mover: rounds % 2 }
    expect_same(duel, model)
    bet(edit duel, edit model, edit rng)

    // The showdown is watched for a while, and then the rest is skipped.
    for _ in 0..rng.below(30) { duel.apply(:reveal, edit rng) }
    expect_reads_back(duel)
    duel.apply(:reveal_all, edit rng)
    leads.append(model.show_down())
    expect purses_of(duel) == model.purses
    expect round_of(duel).betting.net_gain(:you) == model.purses[0] - purses[0]
    purses = model.purses
    rounds += 1
    duel.apply(:go_on, edit rng)
  }

  expect duel.stage is :over and duel.past.size == rounds and duel.ended_early() == (rounds < 4)
  expect purses_of(duel) == purses
  expect_reads_back(duel)
  expect (duel.leader() == Seat.you) == (purses[0] > 40)
  expect (duel.leader() == Seat.rival) == (purses[0] < 40)
  (leads, rounds)
}

test "a duel goes as the plain rules say" (rival: Rival, seed: u32) {
  _ = play_duel(:against(rival), seed)
}

test "so does one between friends" (seed: u32) {
  _ = play_duel(:between(named("Anna", "Boris")), seed)
}

test "so do duels that have a tie, a win by one point either way, or an early end" {
  set_time_limit(120s)
  duels = List.filled_by(60, seed => play_duel(:against(Rival.all[seed % 3]), seed))
  leads = duels.flat_map(((duel_leads, _)) => duel_leads)
  expect leads.has(-1) and leads.has(0) and leads.has(1)
  expect duels.any(((_, rounds)) => rounds < 4)
}
