// The page's state. The duel is kept in the browser's storage, so a reload can't take back a move.
import storage
import ./cues { cue_between }
import ./duel { Duel, Step }
import ./rival/characters { Rival }
import ./rules/places { Seat }
import ./saved { Saved }
import ./sound
import ./undo { Undo, offer, undo_after }

live slot = storage.slot("dolls-within-dolls", Saved(), on.outside_change: forget_stale_undo())
var undo: Undo? = none

pub live duel = @slot.value.duel
pub live records = @slot.value.records
pub live is_muted = @slot.value.is_muted
pub live packing_to_restore = if @duel is some(now) { offer(@undo, now) } else { none }

// Otherwise the offer would come back if another tab moved a doll away and back again.
fn forget_stale_undo() {
  if @packing_to_restore is none { @undo = none }
}

pub fn start(rival: Rival) {
  seed = new_seed()
  @slot.change(it => it.start(rival, seed))
}

pub fn leave(shown: Duel, quitter: Seat = :you) {
  seed = new_seed()
  @slot.change(it => it.leave(shown, quitter, seed))
}

pub fn toggle_sound() { @slot.change(it => it.toggle_sound()) }

pub fn take_step(step: Step) {
  before = @duel else return
  seed = new_seed()
  was_taken = @slot.change(it => it.take_step(before, step, seed))
  after = @duel else return
  @undo = if was_taken { undo_after(@undo, before, step, after) } else { none }
  if not @is_muted and cue_between(before, after) is some(cue) { sound.play(cue) }
}

// Takes a step that can't be taken back. The next button often appears under the pointer, so the
// second half of a double click is ignored.
pub action commit_to(step: Step) {
  skip if running

  take_step(step)
  await sleep(400ms)
}

fn new_seed() -> u64 { Random.bytes(8).load_le64(0) }
