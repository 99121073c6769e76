// How a nest that's being packed looks, and what it's worth.
import ../art/doll { Cutaway, DollPicture }
import ../rules/dolls { Doll }
import ../rules/nest { match_bonus, score, strength }

pub view NestPreview(dolls: [Doll], tip: Str) {
  <div class="preview">
    if dolls.first() is some(outer) {
      <figure><DollPicture doll={outer}/><figcaption>"What shows"</figcaption></figure>
      <figure><Cutaway dolls={dolls}/><figcaption>"Your secret"</figcaption></figure>
      <p class="strength"><b>{strength(dolls)}</b> <span>"strength"</span></p>
    } else {
      <p class="vacant">{tip}</p>
    }
  </div>
}

pub view Arithmetic(dolls: [Doll]) {
  live parts = score(dolls)

  <p class="arithmetic">
    if not dolls.is_empty() {
      "sizes {@parts.sizes} + colors {@parts.matches * match_bonus} + innermost {@parts.innermost}"
    }
  </p>
}
