// The whole set of dolls, with those that you can account for crossed off.
import ../rules/dolls { Color, Doll, largest_size }
import ../rules/sight { Sight }

pub view Tally(sight: Sight) {
  live unseen = sight.unseen()
  live hidden_count = sight.hidden_count()

  <section class="tally">
    <h2>"Who could be hiding?"</h2>
    <div
      class="chips"
      role="img"
      aria-label="Not yet seen: {@unseen.map(doll => doll.name()).join(", ")}"
    >
      for color in Color.all {
        for size in reverse 1..=largest_size {
          <span class="token paint-{color.name}" class.unseen={@unseen.has(Doll { size, color })}>
            {size}
          </span>
        }
      }
    </div>
    <p>
      "Of these {@unseen.size} dolls, "
      match @hidden_count {
        0 => "none is in your rival's nests. They all stayed in the box."
        1 => "1 is in your rival's nests. The rest stayed in the box."
        else => "{@hidden_count} are in your rival's nests. The rest stayed in the box."
      }
    </p>
  </section>
}
