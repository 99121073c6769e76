// A whole duel, against a rival or between friends. All that happens in it goes through
// `Duel.apply`.
import json { Json }
import random { Rng }
import ./friends { Friends }
import ./rival/characters { Rival }
import ./rival/memory { trust_after }
import ./rival/packer { pack, pack_as }
import ./rival/tactics { choose_move }
import ./rules/betting { Beads, Move, can_pay_antes, starting_beads }
import ./rules/dolls { Doll, Hand, are_apart, deal }
import ./rules/packing { Packed, Packing, is_ready, moves_only }
import ./rules/places { Both, Mat, Seat, seated }
import ./rules/round { Round, beads_due, has_made_move, steps_left }

pub const rounds_in_a_duel = 4

// "Pack for me" is decent, but someone who thinks about it can do better.
const helpers_care = 30

// A duel is yours against a rival, or is between two friends.
pub type Players = against(Rival) | between(Friends)

// `packing` is the hand that's being packed, whoever's it is. The first of two friends packs while
// the other's hand waits, and whoever packs last faces sealed nests. A rival's are sealed at the
// deal, so you always pack last against one.
pub type Stage =
  | packing_first(packing: Packing, waiting: Hand)
  | packing_last(packing: Packing, sealed: Packed)
  | playing(Round)
  | over

pub type Step =
  | place(Doll, Mat)
  | take_out(Doll)
  | unpack
  | pack_for_me
  | restore(Packing)
  | seal
  | play(Move)
  | rival_moves
  | reveal
  | reveal_all
  | go_on

pub type Duel {
  // This is how saves spell `Players`. Read it with `players()`.
  rival: Rival?,
  friends: Friends? = none,
  pub readonly stage: Stage,
  pub readonly past: List<Round>,
}
  // It's against a rival or between friends, and never both.
  claim (@rival is none) == (@friends is not none)
  claim if @stage is :packing_first(_, _) { @friends is not none }

  // There are four rounds at most, and each is played to its end before the next is dealt.
  claim @past.size + Int(@stage is not :over) <= 4
  claim every round in @past { round.is_finished() }

  // A hand is dealt only if both players can pay its antes.
  claim if @stage is :packing_first(_, _) | :packing_last(_, _) and @past.last() is some(round) {
    round.betting.purses.you >= 6 and round.betting.purses.rival >= 6
  }

  // No doll is dealt to both players.
  claim if @stage is :packing_last(packing, sealed) { are_apart(packing.hand, sealed.hand) }
  claim if @stage is :packing_first(packing, waiting) { are_apart(packing.hand, waiting) }

pub Duel is Json
pub Stage is Json { packing_last as "packing" }

pub fn Duel.new(players: Players, edit rng: Rng) -> Duel {
  claim result.players() == players and result.past.is_empty()
  claim match players {
    :against(_) => result.stage is :packing_last(_, _)
    :between(_) => result.stage is :packing_first(_, _)
  }

  stage = deal_round(players, edit rng)
  match players {
    :against(rival) => Duel { rival, stage, past: [] }
    :between(friends) => Duel { rival: none, friends, stage, past: [] }
  }
}

pub fn Duel.players(self) -> Players {
  claim match result {
    :against(rival) => @rival == rival
    :between(friends) => @friends == friends
  }

  if @rival is some(rival) { return :against(rival) }
  :between(@friends else panic("a duel has a rival or two friends"))
}

fn deal_round(players: Players, edit rng: Rng) -> Stage {
  claim before pack_as(packer, _, _) { players == Players.against(packer) }

  (first, second) = deal(edit rng)
  match players {
    :against(rival) => {
      sealed = pack_as(rival, second, edit rng).seal() else panic("the packer left a doll out")
      :packing_last(Packing(first), sealed)
    }
    :between(_) => :packing_first(Packing(first), second)
  }
}

pub fn Duel.round_number(self) -> Int {
  if @stage is :over { @past.size } else { @past.size + 1 }
}

pub fn Duel.name(self, seat: Seat) -> Text {
  match @players() {
    :against(rival) => if seat == :you { "You" } else { rival.label }
    :between(friends) => friends.names.at(seat)
  }
}

fn Duel.starter(self) -> Seat {
  if @past.size % 2 == 0 { :you } else { :rival }
}

pub fn Duel.last_to_pack(self) -> Seat {
  // Of two friends, whoever starts the round packs first.
  claim if @stage is not :over {
    (result == :rival) == (@players() is :between(_) and @past.size is 0 | 2)
  }

  match @players() {
    :against(_) => :you
    :between(_) => @starter().other()
  }
}

// The hand that's being packed, whoever's it is.
pub fn Duel.packing(self) -> Packing? {
  if @stage is :packing_first(packing, _) | :packing_last(packing, _) { packing } else { none }
}

// Every duel is shuffled afresh, so the hands of the first round tell one from another.
pub fn Duel.first_deal(self) -> Both<Hand>? {
  if @past.first() is some(round) { return hands_in(round) }
  match @stage {
    :packing_first(packing, waiting) => seated(@starter(), packing.hand, waiting)
    :packing_last(packing, sealed) => seated(@last_to_pack(), packing.hand, sealed.hand)
    :playing(round) => hands_in(round)
    :over => none
  }
}

fn hands_in(round: Round) -> Both<Hand> {
  Both { you: round.packs.you.hand, rival: round.packs.rival.hand }
}

pub fn Duel.purses(self) -> Both<Beads> {
  claim match (@stage, @past.last()) {
    (:playing(round), _) | (_, some(round)) => result == round.betting.purses
    else => result.you == 40 and result.rival == 40
  }

  if @stage is :playing(round) { return round.betting.purses }
  @past.last()?.betting.purses else Both { you: starting_beads, rival: starting_beads }
}

// Whether the duel ends with the round that's just been played.
pub fn Duel.is_decided(self) -> Bool {
  @round_number() >= rounds_in_a_duel or not can_pay_antes(@purses())
}

pub fn Duel.ended_early(self) -> Bool { @stage is :over and @past.size < rounds_in_a_duel }

// Whoever has more beads, or none if they're level.
pub fn Duel.leader(self) -> Seat? {
  claim every seat: Seat {
    (result == seat) == (@purses().at(seat) > @purses().at(seat.other()))
  }

  purses = @purses()
  if purses.you == purses.rival { none } else if purses.you > purses.rival { :you } else { :rival }
}

// Whether a rival has the lead. Between friends, either one's win is something to cheer.
pub fn Duel.is_defeat(self) -> Bool { @players() is :against(_) and @leader() == Seat.rival }

// A step that doesn't belong to this moment of the duel does nothing.
pub fn Duel.apply(edit self, step: Step, edit rng: Rng) {
  // Once the betting has started, no step repacks a nest, or gets out of the round before its end.
  claim if old @stage is :playing(before) and not (step is :go_on and before.is_finished()) {
    @stage is :playing(after) and identical(after.packs, before.packs)
  }

  // The first friend seals just the nests that they packed, and the second gets the other hand.
  claim if old @stage is :packing_first(dealt, waiting) {
    match @stage {
      :packing_first(packing, still_waiting) =>
        packing.hand == dealt.hand and still_waiting == waiting
      :packing_last(packing, sealed) =>
        packing == Packing(waiting) and sealed.hand == dealt.hand and sealed.nests == dealt.nests
      else => false
    }
  }

  // The last to pack bets with the hand that they were dealt, against the nests sealed before.
  claim if old @stage is :packing_last(dealt, sealed) {
    match @stage {
      :packing_last(packing, still_sealed) => packing.hand == dealt.hand and still_sealed == sealed
      :playing(round) => round.packs.at(old @last_to_pack()).hand == dealt.hand
        and round.packs.at(old @last_to_pack()).nests == dealt.nests
        and round.packs.at(old @last_to_pack().other()) == sealed
      else => false
    }
  }

  claim @players() == old @players() and @first_deal() == old @first_deal()

  // The rival chooses from what it can see, in its own character, and remembers every past round.
  claim before choose_move(sight, rival, trust, _) {
    old @stage is :playing(round)
      and identical(sight, round.sight(:rival))
      and old @players() == Players.against(rival)
      and identical(trust, trust_after(old @past, rival))
  }

  // And it makes the move that it chose.
  claim if step is :rival_moves
      and @players() is :against(_)
      and old @stage is :playing(before)
      and before.betting.to_move() == Seat.rival {
    last choose_move returned chosen
      and @stage is :playing(round)
      and round.betting.history.last()?.move == chosen
  }

  // Each step does what it's for, and nothing else.
  claim match old @stage {
    :packing_first(packing, _) | :packing_last(packing, _) =>
      follows_in_packing(old self, self, packing, step)
    :playing(round) => follows_in_round(old self, self, round, step)
    :over => identical(self, old self)
  }

  players = @players()
  match step {
    :seal => @seal()
    :go_on => @go_on(edit rng)
    else => match edit @stage {
      :packing_first(packing, _) | :packing_last(packing, _) =>
        rearrange(edit packing, step, edit rng)
      :playing(round) => advance(edit round, step, players, @past, edit rng)
      :over => {}
    }
  }
}

// What each step does while someone is packing.
spec fn follows_in_packing(before: Duel, after: Duel, packing: Packing, step: Step) -> Bool {
  if not identical(after.past, before.past) { return false }
  if step is :seal and is_ready(packing) {
    first: Seat = if before.past.size is 0 | 2 { :you } else { :rival }
    if before.stage is :packing_first(_, _) { return after.stage is :packing_last(_, _) }
    return after.stage is :playing(round) and round == Round(round.packs, before.purses(), first)
  }

  // Nothing else ends a packing.
  (:packing_last(_, _), :packing_last(next, _)) | (:packing_first(_, _), :packing_first(next, _)) =
    (before.stage, after.stage) else return false
  match step {
    :place(doll, mat) => if packing.hand.dolls.has(doll)
        and packing.nests.at(mat).has_room_for(doll) {
      next.nests.at(mat).dolls.has(doll) and moves_only(doll, packing, next)
    } else {
      next == packing
    }
    :take_out(doll) => moves_only(doll, packing, next)
      and every mat: Mat { not next.nests.at(mat).dolls.has(doll) }
    :unpack => every mat: Mat { next.nests.at(mat).dolls.is_empty() }
    :pack_for_me => is_ready(next)
    :restore(earlier) => next == if earlier.hand == packing.hand { earlier } else { packing }
    else => identical(after, before)
  }
}

// What each step does from the antes to the end of the round.
spec fn follows_in_round(before: Duel, after: Duel, round: Round, step: Step) -> Bool {
  if step is :go_on and round.is_finished() {
    is_last = before.past.size == 3 or any seat: Seat { round.betting.purses.at(seat) < 6 }
    return after.past == before.past + [round] and match after.stage {
      :over => is_last
      :packing_last(_, _) => not is_last and before.players() is :against(_)
      :packing_first(_, _) => not is_last
      :playing(_) => false
    }
  }

  :playing(next) = after.stage else return false
  is_showing_down = round.betting.phase is :showdown and not round.is_finished()
  player: Seat = if before.players() is :between(_) and round.betting.to_move() == Seat.rival {
    :rival
  } else {
    :you
  }

  identical(after.past, before.past) and match step {
    :play(move) if round.sight(player).allows(move) => has_made_move(round, next, player, move)
    :rival_moves if before.players() is :against(_) and round.betting.to_move() == Seat.rival => {
      latest = next.betting.history.last()?.move
      latest is some(move)
        and round.sight(:rival).allows(move)
        and has_made_move(round, next, :rival, move)
    }
    :reveal if is_showing_down => steps_left(next) < steps_left(round)
      and every seat: Seat { beads_due(next, seat) == beads_due(round, seat) }
    :reveal_all if is_showing_down => next.is_finished()
      and every seat: Seat { next.betting.purses.at(seat) == beads_due(round, seat) }
    else => identical(next, round)
  }
}

fn rearrange(edit packing: Packing, step: Step, edit rng: Rng) {
  match step {
    :place(doll, mat) => _ = packing.place(doll, mat)
    :take_out(doll) => packing.take_out(doll)
    :unpack => packing = Packing(packing.hand)
    :pack_for_me => packing = pack(packing.hand, helpers_care, edit rng)
    :restore(earlier) if earlier.hand == packing.hand => packing = earlier
    else => {}
  }
}

fn Duel.seal(edit self) {
  sealed = @packing()?.seal() else return
  if @stage is :packing_first(_, waiting) {
    @stage = :packing_last(Packing(waiting), sealed)
  } else if @stage is :packing_last(_, other) {
    @stage = :playing(Round(seated(@last_to_pack(), sealed, copy other), @purses(), @starter()))
  }
}

fn advance(edit round: Round, step: Step, players: Players, past: [Round], edit rng: Rng) {
  to_move = round.betting.to_move()
  match (step, players) {
    (:play(move), :against(_)) => _ = round.play(:you, move)
    (:play(move), :between(_)) if to_move is some(seat) => _ = round.play(seat, move)
    (:rival_moves, :against(rival)) if to_move == Seat.rival => {
      trust = trust_after(past, rival)
      _ = round.play(:rival, choose_move(round.sight(:rival), rival, trust, edit rng))
    }
    (:reveal, _) => round.reveal()
    (:reveal_all, _) => round.reveal_all()
    else => {}
  }
}

fn Duel.go_on(edit self, edit rng: Rng) {
  :playing(round) = @stage else return
  if not round.is_finished() { return }
  next: Stage = if @is_decided() { :over } else { deal_round(@players(), edit rng) }
  @past.push(round)
  @stage = next
}

// Whatever you've hidden, the rival makes the same move, given the same luck. Nothing calls this.
pub fn cannot_peek(duel: Duel, twin: Duel, rng: Rng) -> ProofOnly<Bool> {
  claim result

  (:playing(round), :playing(other)) = (duel.stage, twin.stage) else return proof_only(true)
  prove if look_alike(round, other) { identical(round.sight(:rival), other.sight(:rival)) }
  var after = copy duel, twin_after = copy twin, luck = copy rng, twin_luck = copy rng
  after.apply(:rival_moves, edit luck)
  twin_after.apply(:rival_moves, edit twin_luck)
  proof_only(
    if duel.players() == twin.players()
        and identical(duel.past, twin.past)
        and look_alike(round, other) {
      after.stage is :playing(moved)
        and twin_after.stage is :playing(twin_moved)
        and moved.betting == twin_moved.betting
    }
  )
}

// The two rounds differ only in your dolls that aren't on show.
spec fn look_alike(round: Round, other: Round) -> Bool {
  identical(round.betting, other.betting)
    and identical(round.packs.rival, other.packs.rival)
    and every owner: Seat {
      every mat: Mat { round.glimpse(owner, mat) == other.glimpse(owner, mat) }
    }
}
