// The three rivals, and how each of them plays.
import json { Json }

// - `care` is how many packings they try before choosing one.
// - `hollowing` is how often they set out to leave a 7 or an 8 empty, if their hand allows it.
// - `bluffing` is how often they stake on a weak nest that still looks strong.
// - `trust` is how far they take your stakes as a sign of strength, at first.
// - `nerve` is how much worse than fair odds they'll still call at.
// - `curiosity` is how often they pay to open a nest that they're unsure of.
// - `memory` is how much your past bluffs and honest stakes change their trust.
pub table Rival | label: Str | care: Int | hollowing: F64 | bluffing: F64 | trust: F64 | nerve: F64
    | curiosity: F64 | memory: F64 {
  masha  | "Masha"        | 1   | 0.0 | 0.05 | 0.9  | -0.1  | 0.9  | 0.0
  grisha | "Uncle Grisha" | 40  | 0.6 | 0.8  | 0.75 | 0.02  | 0.2  | 0.4
  zoya   | "Baba Zoya"    | 400 | 0.0 | 0.35 | 0.8  | -0.04 | 0.25 | 1.0
}

pub Rival is Json

pub type Mood = calm | pleased | sour
