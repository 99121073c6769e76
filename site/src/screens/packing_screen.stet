// Where you pack your hand. Drag a doll to a mat, or pick her up and then choose the mat.
import icons { Icon }
import page
import extra/sortable/dragging
import widgets/shortcuts { Command }
import ../art/cloth { Cloth }
import ../art/doll { DollPicture }
import ../art/figure { Figure }
import ../duel { Step }
import ../rules/dolls { Doll }
import ../rules/nest { strength }
import ../rules/packing { Packing }
import ../rules/places { Mat }
import ../session
import ./nest_preview { Arithmetic, NestPreview }

// With no mat, a doll goes back to your hand.
const key_commands: List<Command<Mat?>> = [
  Command { id: Mat.sun, label: "Put her on the Sun mat", keys: "1" },
  Command { id: Mat.moon, label: "Put her on the Moon mat", keys: "2" },
  Command { id: Mat.star, label: "Put her on the Star mat", keys: "3" },
  Command { id: none, label: "Back to your hand", keys: "0" },
]

pub view PackingScreen(packing: Packing) {
  var held: Doll? = none
  var keys = shortcuts.Listener()
  live drag = dragging.drag<Doll>(
    on.lift: @held = value,
    on.follow: {},
    on.drop: drop(),
    on.cancel: @held = none,
  )

  fn put_down(doll: Doll, mat: Mat?) {
    change(if mat is some(chosen) { :place(doll, chosen) } else { :take_out(doll) })
  }

  fn change(step: Step) {
    @held = none
    session.take_step(step)
  }

  fn grab(doll: Doll, event: PointerEvent) { @drag.begin(doll, event.handle, on_handle: true) }

  fn drop() {
    doll = @held else return
    if Mat.all.first_where(mat => is_over("#mat-{mat.name}", @drag.pointer)) is some(mat) {
      put_down(doll, mat)
    } else if is_over("#hand", @drag.pointer) {
      put_down(doll, none)
    }

    @held = none
  }

  // If no doll is held, a key moves the largest that's left, so ten presses can pack a hand.
  fn press(key: KeyEvent) {
    if key.key == "Escape" { @held = none }
    mat = @keys.press(key, key_commands) else return
    put_down(@held else packing.loose().first() else return, mat)
  }

  <div class="packing" tabindex="-1" autofocus on.keydown={press(event)}>
    <div class="mats">
      for mat in Mat.all {
        dolls = packing.nests.at(mat).dolls
        <Cloth mat={mat} class="workbench">
          <NestPreview dolls={dolls}/>
          <div class="lineup">
            for depth, doll in dolls key doll {
              <Pick doll={doll} held={edit @held} on.pointerdown={grab(doll, event)}>
                <Figure dolls={dolls} depth={depth} is_whole={true}/>
              </Pick>
            }
          </div>
          <Arithmetic dolls={dolls}/>
          if @held is some(doll) and packing.mat_of(doll) != mat {
            <Landing packing={packing} doll={doll} mat={mat} on.click={put_down(doll, mat)}/>
          }
        </Cloth>
      }
    </div>
    <section id="hand" class="hand" aria-label="Your hand">
      for doll in packing.loose() key doll {
        <Pick doll={doll} held={edit @held} on.pointerdown={grab(doll, event)}>
          <DollPicture doll={doll}/>
        </Pick>
      }
      if packing.loose().is_empty() { <p class="muted">"Your hand is empty."</p> }
      if @held is some(doll) and packing.mat_of(doll) is not none {
        <button class="take-back" on.click={put_down(doll, none)}>"Back to your hand"</button>
      }
    </section>
    <footer class="prompt">
      <p role="status">{instruction(packing, @held)}</p>
      <button class="ghost" on.click={change(:unpack)}>
        <Icon name={icons.rotate_ccw}/> "Unpack"
      </button>
      <button class="ghost" on.click={change(:pack_for_me)}>
        <Icon name={icons.wand_sparkles}/> "Pack for me"
      </button>
      <button class="primary" disabled={packing.seal() is none} on.click={session.commit_to(:seal)}>
        "Seal the nests"
      </button>
    </footer>
    if @drag.is_lifted and @held is some(doll) {
      <div class="carried" style.left="{@drag.pointer.x}px" style.top="{@drag.pointer.y}px">
        <DollPicture doll={doll}/>
      </div>
    }
  </div>
}

fn is_over(selector: Str, point: dragging.Point) -> Bool {
  box = page.rect(selector) else return false
  box.x <= point.x <= box.x + box.width and box.y <= point.y <= box.y + box.height
}

fn instruction(packing: Packing, held: Doll?) -> Text {
  if held is some(doll) { return "Choose a mat for the {doll.name()}." }
  loose = packing.loose().size
  if loose > 0 {
    return "Drag each doll to a mat, or tap her and then the mat. {loose} left to pack."
  }

  if packing.empty_mats().first() is some(mat) { return "The {mat.label} mat needs a doll too." }
  "Happy with them? Once they're sealed, there's no repacking."
}

view Pick(doll: Doll, edit held: Doll?, children: view(), ...button) {
  <button
    class="plain pick"
    aria-label="Pick up the {doll.name()}"
    aria-pressed={@held == doll}
    on.click={@held = if @held == doll { none } else { doll }}
    ...
  >
    children()
  </button>
}

// Covers a mat while a doll is held, and says what putting her there would do.
view Landing(packing: Packing, doll: Doll, mat: Mat, ...button) {
  live dolls = packing.nests.at(mat).dolls
  live has_room = packing.nests.at(mat).has_room_for(doll)

  <button
    class="plain landing"
    aria-label="Put her on the {mat.label} mat"
    disabled={not @has_room}
    ...
  >
    <span>
      if @has_room {
        "Put here: {strength(@dolls)} → {packing.nests.at(mat).strength_with(doll)}"
      } else {
        "No room for a second {doll.size}"
      }
    </span>
  </button>
}
