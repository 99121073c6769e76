// The doll that you've picked up while packing, and the keys that move her.
import widgets/shortcuts { Command }
import ../duel { Step }
import ../rules/dolls { Doll }
import ../rules/places { Mat }
import ../session

// With no mat, a doll goes back to your hand.
const key_commands: List<Command<Mat?>> = [
  Command { id: Mat.sun, label: "Put her on the Sun mat", keys: "1" },
  Command { id: Mat.moon, label: "Put her on the Moon mat", keys: "2" },
  Command { id: Mat.star, label: "Put her on the Star mat", keys: "3" },
  Command { id: none, label: "Back to your hand", keys: "0" },
]

pub var held: Doll? = none
var keys = shortcuts.Listener()

pub fn hold(doll: Doll?) { @held = doll }

pub fn put_down(doll: Doll, mat: Mat?) {
  rearrange(if mat is some(chosen) { :place(doll, chosen) } else { :take_out(doll) })
}

pub fn rearrange(step: Step) {
  @held = none
  session.take_step(step)
}

// If no doll is held, a key moves the largest that's left, so ten presses can pack a hand.
pub fn press(key: KeyEvent) {
  packing = session.packing else return
  if key.key == "Escape" { @held = none }
  mat = @keys.press(key, key_commands) else return
  put_down(@held else packing.loose().first() else return, mat)
}
