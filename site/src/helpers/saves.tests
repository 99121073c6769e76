// Writes and reads the page's save.
import json
import test_tabs { BrowserTab, open_blank_tab }
import ../duel { Duel, Stage }
import ../friends { Friends }
import ../rival/characters { Rival }
import ../rules/round { Round }
import ../saved { Record, Saved }

pub const storage_key = "dolls-within-dolls"

// A duel against Baba Zoya, unless it's between friends. It fails if no save could hold that duel.
pub fn duel_of(stage: Stage, past: [Round] = [], friends: Friends? = none) -> Duel {
  rival: Rival? = if friends is none { :zoya } else { none }
  text = json.fill(
    `{"rival": ?, "friends": ?, "stage": ?, "past": ?}`,
    rival,
    friends,
    stage,
    past.list(),
  )
  json.decode<Duel>(text)
}

// The sound is off, since the simulated browser has none, and a real one is much slower.
pub fn saved_with(duel: Duel?, records: [(Rival, Record)] = []) -> Saved {
  json.decode<Saved>(json.fill(`{"duel": ?, "records": ?, "is_muted": true}`, duel, records.list()))
}

// Saves as another tab would. A tab that's frozen, or in the back/forward cache, doesn't hear.
pub fn save_duel(tab: BrowserTab, duel: Duel?, is_heard: Bool = true) {
  tab.store(:local, storage_key, json.encode(saved_with(duel)), is_heard: is_heard)
}

// The same, for the first round against Baba Zoya.
pub fn save(tab: BrowserTab, stage: Stage, is_heard: Bool = true) {
  save_duel(tab, duel_of(stage), is_heard: is_heard)
}

pub fn open_saved(saved: Saved) -> BrowserTab { open_save_text(json.encode(saved)) }

pub fn open_save_text(text: Str) -> BrowserTab {
  tab = open_blank_tab()
  tab.store(:local, storage_key, text)
  tab.visit("/")
  tab
}

pub fn saved_text(tab: BrowserTab) -> Text {
  tab.stored(:local, storage_key) else panic("nothing is saved")
}

pub fn saved_in(tab: BrowserTab) -> Saved { json.decode<Saved>(saved_text(tab)) }
