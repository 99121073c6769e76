// Where you pack your hand: pick a doll up, and then choose a mat for her.
import icons { Icon }
import ../art/cloth { Cloth }
import ../art/doll { Cutaway, DollPicture }
import ../art/figure { Figure }
import ../rules/dolls { Doll }
import ../rules/nest { match_bonus, score, strength }
import ../rules/packing { Packing }
import ../rules/places { Mat }
import ../session { take_step }

pub view PackingScreen(packing: Packing) {
  var held: Doll? = none

  fn pick(doll: Doll) {
    @held = if @held == doll { none } else { doll }
  }

  // With no mat, the doll goes back to your hand.
  fn put_down(mat: Mat?) {
    doll = @held else return
    take_step(if mat is some(chosen) { :place(doll, chosen) } else { :take_out(doll) })
    @held = none
  }

  <div class="packing" on.keydown.escape={@held = none}>
    <div class="mats">
      for mat in Mat.all {
        <Cloth mat={mat} class="workbench">
          <NestPreview dolls={packing.nests.at(mat).dolls}/>
          <div class="lineup">
            for depth, doll in packing.nests.at(mat).dolls key doll {
              <DollButton doll={doll} is_held={@held == doll} on.click={pick(doll)}>
                <Figure dolls={packing.nests.at(mat).dolls} depth={depth} is_whole={true}/>
              </DollButton>
            }
          </div>
          <Arithmetic dolls={packing.nests.at(mat).dolls}/>
          if @held is some(doll) and packing.mat_of(doll) != mat {
            <Landing packing={packing} doll={doll} mat={mat} on.click={put_down(mat)}/>
          }
        </Cloth>
      }
    </div>
    <section id="hand" class="hand" aria-label="Your hand">
      for doll in packing.loose() key doll {
        <DollButton doll={doll} is_held={@held == doll} on.click={pick(doll)}>
          <DollPicture doll={doll}/>
        </DollButton>
      }
      if packing.loose().is_empty() { <p class="muted">"Your hand is empty."</p> }
      if @held is some(doll) and packing.mat_of(doll) is not none {
        <button class="take-back" on.click={put_down(none)}>"Back to your hand"</button>
      }
    </section>
    <footer class="prompt">
      <p role="status">{instruction(packing, @held)}</p>
      <button
        class="ghost"
        on.click={
          @held = none
          take_step(:unpack)
        }
      >
        <Icon name={icons.rotate_ccw}/> "Unpack"
      </button>
      <button
        class="ghost"
        on.click={
          @held = none
          take_step(:pack_for_me)
        }
      >
        <Icon name={icons.wand_sparkles}/> "Pack for me"
      </button>
      <button
        id="seal"
        class="primary"
        disabled={packing.seal() is none}
        on.click={take_step(:seal)}
      >
        "Seal the nests"
      </button>
    </footer>
  </div>
}

fn instruction(packing: Packing, held: Doll?) -> Text {
  if held is some(doll) { return "Choose a mat for the {doll.name()}." }
  loose = packing.loose().size
  if loose > 0 {
    return "Pick up a doll, and choose her mat. {loose} left to pack."
  }

  if packing.empty_mats().first() is some(mat) { return "The {mat.label} mat needs a doll too." }
  "Happy with them? Once they're sealed, there's no repacking."
}

view DollButton(doll: Doll, is_held: Bool, children: view(), ...button) {
  <button
    id="doll-{doll.color.name}-{doll.size}"
    class="plain pick"
    aria-label="Pick up the {doll.name()}"
    aria-pressed={is_held}
    ...
  >
    children()
  </button>
}

view NestPreview(dolls: [Doll]) {
  <div class="preview">
    if dolls.first() is some(outer) {
      <figure><DollPicture doll={outer}/><figcaption>"What shows"</figcaption></figure>
      <figure><Cutaway dolls={dolls}/><figcaption>"Your secret"</figcaption></figure>
      <p class="strength"><b>{strength(dolls)}</b> <span>"strength"</span></p>
    } else {
      <p class="vacant">"Put dolls here. Each slips inside the next larger one."</p>
    }
  </div>
}

view Arithmetic(dolls: [Doll]) {
  live parts = score(dolls)

  <p class="arithmetic">
    if not dolls.is_empty() {
      "sizes {@parts.sizes} + colors {@parts.matches * match_bonus} + innermost {@parts.innermost}"
    }
  </p>
}

// Covers a mat while a doll is held, and says what putting her there would do.
view Landing(packing: Packing, doll: Doll, mat: Mat, ...button) {
  live dolls = packing.nests.at(mat).dolls
  live has_room = packing.nests.at(mat).has_room_for(doll)

  <button
    class="plain landing"
    aria-label="Put her on the {mat.label} mat"
    disabled={not @has_room}
    ...
  >
    <span>
      if @has_room {
        "Put here: {strength(@dolls)} → {packing.nests.at(mat).strength_with(doll)}"
      } else {
        "No room for a second {doll.size}"
      }
    </span>
  </button>
}
