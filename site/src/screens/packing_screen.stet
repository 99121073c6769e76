// Where you pack your hand. Drag a doll to a mat, or pick her up and then choose the mat.
import icons { Icon }
import page
import extra/sortable/dragging
import ../art/cloth { Cloth }
import ../art/doll { DollPicture }
import ../art/figure { Figure }
import ../rules/dolls { Doll }
import ../rules/nest { match_bonus, strength }
import ../rules/packing { Packing }
import ../rules/places { Mat }
import ../session
import ./handling { hold, put_down, rearrange }
import ./nest_preview { Arithmetic, NestPreview }

// `opponent` is what to call the other player.
pub view PackingScreen(packing: Packing, opponent: Str) {
  live drag =
    dragging.drag<Doll>(on.lift: hold(value), on.follow: {}, on.drop: drop(), on.cancel: hold(none))

  fn grab(doll: Doll, event: PointerEvent) { @drag.begin(doll, event.handle, on_handle: true) }

  fn drop() {
    doll = handling.held else return
    if Mat.all.first_where(mat => is_over("#mat-{mat.name}", @drag.pointer)) is some(mat) {
      put_down(doll, mat)
    } else if is_over("#hand", @drag.pointer) {
      put_down(doll, none)
    }

    hold(none)
  }

  <div class="packing" tabindex="-1" autofocus on.mount={hold(none)}>
    <div class="mats">
      for mat in Mat.all {
        dolls = packing.nests.at(mat).dolls
        <Cloth mat={mat} class="workbench">
          <NestPreview dolls={dolls} tip={tip(mat)}/>
          <div class="lineup">
            for depth, doll in dolls key doll {
              <Pick doll={doll} on.pointerdown={grab(doll, event)}>
                <Figure dolls={dolls} depth={depth} is_whole={true}/>
              </Pick>
            }
          </div>
          <Arithmetic dolls={dolls}/>
          if handling.held is some(doll) and packing.mat_of(doll) != mat {
            <Landing packing={packing} doll={doll} mat={mat} on.click={put_down(doll, mat)}/>
          }
        </Cloth>
      }
    </div>
    <section id="hand" class="hand" aria-label="Your hand">
      for doll in packing.loose() key doll {
        <Pick doll={doll} on.pointerdown={grab(doll, event)}>
          <DollPicture doll={doll}/>
        </Pick>
      }
      if packing.loose().is_empty() {
        <p class="muted">
          "Each nest will face one of {opponent}'s, and the stronger takes the beads."
        </p>
      }
      if handling.held is some(doll) and packing.mat_of(doll) is not none {
        <button class="take-back" on.click={put_down(doll, none)}>"Back to your hand"</button>
      }
    </section>
    <footer class="prompt">
      <p role="status">{instruction(packing, handling.held)}</p>
      if session.packing_to_restore is some(earlier) {
        <button class="ghost undo" on.click={rearrange(:restore(earlier))}>
          <Icon name={icons.undo_2}/> "Undo"
        </button>
      }
      <button class="ghost" on.click={rearrange(:unpack)}>
        <Icon name={icons.rotate_ccw}/> "Unpack"
      </button>
      <button class="ghost" on.click={rearrange(:pack_for_me)}>
        <Icon name={icons.wand_sparkles}/> "Pack for me"
      </button>
      <button class="primary" disabled={packing.seal() is none} on.click={session.commit_to(:seal)}>
        "Seal the nests"
      </button>
    </footer>
    if @drag.is_lifted and handling.held is some(doll) {
      <div class="carried" style.left="{@drag.pointer.x}px" style.top="{@drag.pointer.y}px">
        <DollPicture doll={doll}/>
      </div>
    }
  </div>
}

// The empty mats teach the three things that there are to know about packing.
fn tip(mat: Mat) -> Text {
  match mat {
    :sun => "Each doll slips inside a larger one. Their sizes add up."
    :moon => "A doll directly inside one of her own color adds {match_bonus}."
    :star => "The innermost doll counts double, even if she's alone."
  }
}

fn is_over(selector: Str, point: dragging.Point) -> Bool {
  box = page.rect(selector) else return false
  box.x <= point.x <= box.x + box.width and box.y <= point.y <= box.y + box.height
}

fn instruction(packing: Packing, held: Doll?) -> Text {
  if held is some(doll) { return "Choose a mat for the {doll.name()}." }
  loose = packing.loose().size
  if loose > 0 {
    return "Drag or tap each doll onto a mat. {loose} left to pack."
  }

  if packing.empty_mats().first() is some(mat) { return "The {mat.label} mat needs a doll too." }
  "Happy with them? Once they're sealed, there's no repacking."
}

view Pick(doll: Doll, children: view(), ...button) {
  <button
    class="plain pick"
    aria-label="Pick up the {doll.name()}"
    aria-pressed={handling.held == doll}
    on.click={hold(if handling.held == doll { none } else { doll })}
    ...
  >
    children()
  </button>
}

// Covers a mat while a doll is held, and says what putting her there would do.
view Landing(packing: Packing, doll: Doll, mat: Mat, ...button) {
  live dolls = packing.nests.at(mat).dolls
  live has_room = packing.nests.at(mat).has_room_for(doll)

  <button
    class="plain landing"
    aria-label="Put her on the {mat.label} mat"
    disabled={not @has_room}
    ...
  >
    <span>
      if @has_room {
        "Put here: {strength(@dolls)} → {packing.nests.at(mat).strength_with(doll)}"
      } else {
        "No room for a second {doll.size}"
      }
    </span>
  </button>
}
