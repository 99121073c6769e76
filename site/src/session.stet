// The page's state. It's all kept in the browser's storage, so a reload can't take back a move.
import json { Json }
import random
import storage
import ./duel { Duel, Step }
import ./rival/characters { Rival }

pub data Saved { duel: Duel? = none }
pub Saved is Json

live saved = storage.slot("dolls-within-dolls", Saved {})

pub live duel = @saved.value.duel

pub fn start(rival: Rival) {
  var rng = random.new(new_seed())
  dealt = Duel(rival, edit rng)
  @saved.change(it => it.duel = copy dealt)
}

pub fn leave() { @saved.change(it => it.duel = none) }

pub fn take_step(step: Step) {
  seed = new_seed()
  @saved.change(it => it.apply(step, seed))
}

// Takes a step that can't be taken back. The next button often appears under the pointer, so the
// second half of a double click is ignored.
pub action commit_to(step: Step) {
  skip if running

  take_step(step)
  await sleep(400ms)
}

fn Saved.apply(edit self, step: Step, seed: u64) {
  var rng = random.new(seed)
  if edit @duel is some(current) { current.apply(step, edit rng) }
}

fn new_seed() -> u64 { Random.bytes(8).load_le64(0) }
