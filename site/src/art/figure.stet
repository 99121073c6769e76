// A doll in a row of unpacked dolls, with tags under her for what she adds to the nest's strength.
import ../rules/dolls { Doll }
import ../rules/nest { match_bonus, matches_outer }
import ./doll { DollPicture }

// `is_whole` says that the row reaches the nest's innermost doll.
pub view Figure(dolls: [Doll], depth: Int, is_whole: Bool, is_open: Bool = false) {
  doll = dolls.get(depth) else return

  <span class="figure paint-{doll.color.name}">
    <DollPicture doll={doll} is_open={is_open}/>
    <span class="tags">
      if matches_outer(dolls, depth) { <b class="tag matching">"+{match_bonus}"</b> }
      if is_whole and depth == dolls.size - 1 { <b class="tag">"×2"</b> }
    </span>
  </span>
}
