// The whole set of dolls, with those that could be hiding in the other player's nests lit up. It's
// shown against a rival and in a secret look, and never at the shared table.
import ../rules/dolls { Color, Doll, largest_size }
import ../rules/sight { Sight }

// `owner` is what to call the other player.
pub view Tally(sight: Sight, owner: Str) {
  live suspects = sight.could_be_hiding()
  live hidden_count = sight.hidden_count()

  <section class="tally">
    <h2>"Who could be hiding?"</h2>
    <div
      class="chips"
      role="img"
      aria-label={
        if @suspects.is_empty() { "Nobody" } else { @suspects.map(doll => doll.name()).join(", ") }
      }
    >
      for color in Color.all {
        for size in reverse 1..=largest_size {
          <span class="token paint-{color.name}" class.lit={@suspects.has(Doll { size, color })}>
            {size}
          </span>
        }
      }
    </div>
    <p>
      if @hidden_count == 0 {
        "Nobody. All of {owner}'s dolls are on show."
      } else if @hidden_count == @suspects.size {
        "Every doll that's lit is in {owner}'s nests."
      } else {
        verb = if @hidden_count == 1 { "is" } else { "are" }
        "Of these {@suspects.size} dolls, {@hidden_count} {verb} in {owner}'s nests. "
        "The rest stayed in the box."
      }
    </p>
  </section>
}
