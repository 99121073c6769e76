// A chart of the strengths that the other player's nest could still have, beside the strength of
// your own. It's shown against a rival and in a secret look, and never at the shared table.
import ../rival/hunch { Hunch }
import ../rules/nest { strength }
import ../rules/places { Mat }
import ../rules/ranges { StrengthRange }
import ../rules/sight { Sight }
import ../wording { range_words }

// All eight sizes in one color would make 58.
const strengths_on_axis = 60
const bar_width = 5
const chart_height = 30.0

pub const chart_key = "Each bar of a mat's chart is a strength that your rival's nest could have. "
  + "Tall bars are likelier, and you beat the green ones."

pub view Gauge(sight: Sight, mat: Mat) {
  // With no trust, the chart takes no notice of the stakes. Reading those is your job.
  live hunch = Hunch(sight, mat, 0.0)
  live own = strength(sight.own.dolls_on(mat))
  live is_near_end = @own > 40
  live possible = @hunch.weights.keys()
  live range = StrengthRange { lowest: @possible.min() else 0, highest: @possible.max() else 0 }
  live heaviest = @hunch.weights.values().max_by(weight => weight) else 1.0

  <div class="gauge" data-tip={chart_key}>
    (words, figures) = range_words(@range)
    <p class="range">"{words} " <b>{figures}</b></p>
    if not sight.theirs(mat).is_complete {
      <p class="fillings">
        {@hunch.guess_count.with_noun("possible filling", "possible fillings")}
      </p>
    }
    <svg viewBox="0 0 {strengths_on_axis * bar_width} 44" aria-hidden="true">
      <path class="axis" d="M0 {chart_height + 0.5}H{strengths_on_axis * bar_width}"/>
      for value in 0..strengths_on_axis {
        weight = @hunch.weights.get(value)
        <rect
          class="bar"
          class.possible={weight is not none}
          class.beaten={value < @own}
          class.stronger={value > @own}
          x={value * bar_width}
          width={bar_width - 1}
          height={chart_height}
          style.scale="1 {if weight is some(share) { 0.07 + 0.93 * share / @heaviest } else { 0.0 }}"
        />
      }
      <g class="marker" transform="translate({@own * bar_width + 2} {chart_height + 2.0})">
        <path d="M0 0l5 8h-10Z"/>
        <text x={if @is_near_end { -8 } else { 8 }} y="10" class.flipped={@is_near_end}>
          "yours {@own}"
        </text>
      </g>
    </svg>
  </div>
}
