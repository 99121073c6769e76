// The page's state. It's all kept in the browser's storage, so a reload can't take back a move.
import json { Json }
import random
import storage
import ./cues { cue_between }
import ./duel { Duel, Step }
import ./rival/characters { Rival }
import ./sound

// How many finished duels you've won and lost against one rival.
pub data Record { won: Int = 0, lost: Int = 0 }

pub data Saved { duel: Duel? = none, records: Map<Rival, Record> = Map(), is_muted: Bool = false }
pub Saved is Json

live saved = storage.slot("dolls-within-dolls", Saved {})

pub live duel = @saved.value.duel
pub live records = @saved.value.records
pub live is_muted = @saved.value.is_muted

pub fn start(rival: Rival) {
  var rng = random.new(new_seed())
  dealt = Duel(rival, edit rng)
  @saved.change(it => it.duel = copy dealt)
}

pub fn leave() { @saved.change(it => it.duel = none) }

pub fn toggle_sound() { @saved.change(it => it.is_muted = not it.is_muted) }

pub fn take_step(step: Step) {
  before = @duel else return
  seed = new_seed()
  @saved.change(it => it.apply(step, seed))
  after = @duel else return
  if not @is_muted and cue_between(before, after) is some(cue) { sound.play(cue) }
}

// Takes a step that can't be taken back. The next button often appears under the pointer, so the
// second half of a double click is ignored.
pub action commit_to(step: Step) {
  skip if running

  take_step(step)
  await sleep(400ms)
}

fn Saved.apply(edit self, step: Step, seed: u64) {
  // A duel counts once, at the step that ends it, and only against its own rival.
  claim every rival: Rival {
    (before, after) = (old @records.get(rival) else Record {}, @records.get(rival) else Record {})
    if old @duel is some(was)
        and was.stage is not :over
        and @duel is some(now)
        and now.stage is :over
        and was.rival == rival {
      after.won == before.won + Int(now.purses().you > 40)
        and after.lost == before.lost + Int(now.purses().you < 40)
    } else {
      after == before
    }
  }

  var rng = random.new(seed)
  edit current = @duel else return
  if current.stage is :over { return }
  current.apply(step, edit rng)
  if current.stage is :over and current.leader() is some(winner) {
    edit record = @records.get_or_insert(current.rival, Record {})
    if winner == :you { record.won += 1 } else { record.lost += 1 }
  }
}

fn new_seed() -> u64 { Random.bytes(8).load_le64(0) }
