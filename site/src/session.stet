// The page's state. The duel is kept in the browser's storage, so a reload can't take back a move.
import storage
import ./cues { cue_between }
import ./curtain { Curtain, Secret, curtain_in, is_lifted_in, packing_in_view }
import ./duel { Duel, Players, Step }
import ./friends { Friends }
import ./rules/places { Both, Seat }
import ./saved { Saved, score }
import ./sound
import ./undo { Undo, offer, undo_after }

live slot = storage.slot("dolls-within-dolls", Saved(), on.outside_change: forget_stale_undo())
var undo: Undo? = none

// These aren't saved, so a reload or another tab finds every curtain down.
var look_asked_for: Curtain? = none
var lifted: Curtain? = none

pub live duel = @slot.value.duel
pub live records = @slot.value.records
pub live last_friends = @slot.value.last_friends
pub live is_muted = @slot.value.is_muted
pub live packing_to_restore = if @duel is some(now) { offer(@undo, now) } else { none }
pub live packing = if @duel is some(now) { packing_in_view(now, @lifted) } else { none }
live curtain = if @duel is some(now) { curtain_in(now) } else { none }

// The friend whose curtain is lifted.
pub live viewer = if @duel is some(now) and is_lifted_in(now, @lifted) {
  @lifted?.owner
} else {
  none
}

// The curtain that's waiting to be lifted.
pub live closed_curtain = if @viewer is none
    and (@curtain?.secret == Secret.packing or @curtain == @look_asked_for) {
  @curtain
} else {
  none
}

// Otherwise the offer would come back if another tab moved a doll away and back again.
fn forget_stale_undo() {
  if @packing_to_restore is none { @undo = none }
}

// A tab that's asleep doesn't hear of the move that ends its packing or its look.
task catch_up_on_waking {
  run while @viewer is not none

  loop {
    await Window.wait_for(["visibilitychange"])
    @slot.read_again()
  }
}

pub fn start(players: Players) {
  seed = new_seed()
  @slot.change(it => it.start(players, seed))

  // Friends begin at a curtain, which a second click would lift.
  if players is :between(_) { ignore_double_click() }
}

pub fn score_between(friends: Friends) -> Both<Int> { score(@slot.value, friends) }

pub fn leave(shown: Duel, quitter: Seat = :you) {
  seed = new_seed()
  @slot.change(it => it.leave(shown, quitter, seed))
}

pub fn toggle_sound() { @slot.change(it => it.toggle_sound()) }

pub fn take_step(step: Step) {
  before = @duel else return
  seed = new_seed()
  was_taken = @slot.change(it => it.take_step(before, step, seed))
  after = @duel else return
  @undo = if was_taken { undo_after(@undo, before, step, after) } else { none }
  if not @is_muted and cue_between(before, after) is some(cue) { sound.play(cue) }
}

// The next button often appears under the pointer, so for a moment nothing can be done that can't
// be taken back.
pub action ignore_double_click() {
  restart if running

  await sleep(400ms)
}

// Takes a step that can't be taken back.
pub fn commit_to(step: Step) {
  if ignore_double_click.running { return }
  take_step(step)
  ignore_double_click()
}

pub fn ask_to_look() {
  @look_asked_for = @curtain
  ignore_double_click()
}

pub fn lift(shown: Curtain) {
  if ignore_double_click.running { return }
  @lifted = shown

  // In a tab that has fallen behind, that packing or look may be over.
  @slot.read_again()
}

pub fn hide() {
  @look_asked_for = none
  @lifted = none
}

fn new_seed() -> u64 { Random.bytes(8).load_le64(0) }
