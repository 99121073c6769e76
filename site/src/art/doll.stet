// The painted dolls. Each is drawn in a box of 100 by 150, and doll.css gives her size and colors.
import ../rules/dolls { Color, Doll }

const top_half = "M8 86C12 76 17 69 19 62C21 55 17 48 17 38C17 18 30 4 50 4C70 4 83 18 83 38"
  + "C83 48 79 55 81 62C83 69 88 76 92 86Q50 96 8 86Z"

const bottom_half =
  "M8 86Q50 96 92 86C95 93 97 100 97 108C97 124 89 136 79 142L80 146Q50 151 20 146"
    + "L21 142C11 136 3 124 3 108C3 100 5 93 8 86Z"

const outline = "M20 146L21 142C11 136 3 124 3 108C3 86 16 72 19 62C21 55 17 48 17 38"
  + "C17 18 30 4 50 4C70 4 83 18 83 38C83 48 79 55 81 62C84 72 97 86 97 108"
  + "C97 124 89 136 79 142L80 146Q50 151 20 146Z"

// Each color has an emblem too, for anyone who can't tell the colors apart.
table emblem(color: Color) -> Str {
  :red   => "M0 6C-10 -1 -5 -9 0 -3C5 -9 10 -1 0 6Z"
  :blue  => "M0 -7L2 -2L7 0L2 2L0 7L-2 2L-7 0L-2 -2Z"
  :green => "M0 -7L4 -1H2L6 5H1V7H-1V5H-6L-2 -1H-4Z"
  :gold  => "M0 -5A5 5 0 1 0 0 5A5 5 0 1 0 0 -5ZM0 -2A2 2 0 1 1 0 2A2 2 0 1 1 0 -2Z"
}

// The page draws this once, and every doll and bead refers to it.
pub view Varnish() {
  <svg class="varnish" aria-hidden="true">
    <defs>
      <linearGradient id="varnish">
        <stop offset="0" stop-color="#2a0a00" stop-opacity="0.28"/>
        <stop offset="0.2" stop-color="#fff" stop-opacity="0.2"/>
        <stop offset="0.42" stop-color="#fff" stop-opacity="0"/>
        <stop offset="0.68" stop-color="#2a0a00" stop-opacity="0.03"/>
        <stop offset="1" stop-color="#2a0a00" stop-opacity="0.42"/>
      </linearGradient>
    </defs>
  </svg>
}

pub view DollPicture(doll: Doll, is_open: Bool = false) {
  <svg
    class="doll paint-{doll.color.name}"
    class.open={is_open}
    style.--size={doll.size}
    viewBox="0 0 100 150"
    role="img"
    aria-label={doll.name()}
  >
    <ellipse class="shadow" cx="52" cy="147" rx="42" ry="6"/>
    <ellipse class="rim" cx="50" cy="86" rx="41" ry="7"/>
    <Skirt doll={doll}/>
    <g class="lid">
      <Shawl color={doll.color}/>
      <Face size={doll.size}/>
      <path class="sheen" d={top_half} fill="url(#varnish)"/>
    </g>
  </svg>
}

view Skirt(doll: Doll) {
  <path class="dress" d={bottom_half}/>
  <path class="trim" d="M21 142Q50 147 79 142"/>
  <ellipse class="apron" cx="50" cy="117" rx="25" ry="23"/>
  <ellipse class="dots" cx="50" cy="117" rx="28.5" ry="25"/>
  for x in [13, 87] {
    <path class="emblem" transform="translate({x} 110)" d={emblem(doll.color)}/>
  }
  <path class="sheen" d={bottom_half} fill="url(#varnish)"/>
  <text x="50" y="130">{doll.size}</text>
}

view Shawl(color: Color) {
  <path class="dress" d={top_half}/>
  <path
    class="scarf"
    d="M19 62C21 55 17 48 17 38C17 18 30 4 50 4C70 4 83 18 83 38C83 48 79 55 81 62L83 67Q66 75 50 68Q34 75 17 67Z"
  />
  <path class="trim" d="M17 67Q34 75 50 68Q66 75 83 67"/>
  <path class="knot" d="M50 68Q36 72 35 85Q47 82 50 68Q53 82 65 85Q64 72 50 68Z"/>
  <circle class="knot" cx="50" cy="68" r="3.5"/>
  for x in [24, 76] {
    <path class="emblem" transform="translate({x} 79) scale(0.75)" d={emblem(color)}/>
  }
  <circle class="dots" cx="50" cy="38" r="27"/>
}

// The dolls get older as they get larger, from a sleeping baby to a grandmother in glasses.
view Face(size: Int) {
  <circle class="skin" cx="50" cy="38" r="23"/>
  match size {
    1 => <path class="line" d="M50 16q-6 7 0 9q4 0 2 -4"/>
    2..=3 => <path
      class="hair fair"
      d="M27.5 33A23 23 0 0 1 72.5 33Q67 26 61 30Q56 24 50 29Q44 24 39 30Q33 26 27.5 33Z"
    />
    else => <path
      class="hair"
      class.gray={size >= 7}
      d="M27 39A23 23 0 1 1 73 39Q56 33 50 20Q44 33 27 39Z"
    />
  }
  <circle class="cheek" cx="36" cy="47" r="5"/>
  <circle class="cheek" cx="64" cy="47" r="5"/>
  if size == 1 {
    <path class="line" d="M37 38q4 4 8 0M55 38q4 4 8 0"/>
  } else {
    <circle class="eye" cx="41.5" cy="39" r="2.6"/>
    <circle class="eye" cx="58.5" cy="39" r="2.6"/>
  }
  if size == 8 {
    <path class="line thin" d="M48 39a6.5 6.5 0 1 0 0 0.1M52 39a6.5 6.5 0 1 1 0 0.1M48 38h4"/>
  }
  <path class="lips" d="M45 50Q50 52 55 50Q50 58 45 50Z"/>
}

// Stands for whatever is still hidden, at the largest size that it could be.
pub view Unknown(size: Int) {
  <svg class="doll unknown" style.--size={size} viewBox="0 0 100 150" aria-hidden="true">
    <path d={outline}/>
    <text x="50" y="118">"?"</text>
  </svg>
}

// A nest as if it were made of glass, with each doll inside the last.
pub view Cutaway(dolls: [Doll]) {
  outer = dolls.first() else return

  <svg class="doll" style.--size={outer.size} viewBox="0 0 100 150" aria-hidden="true">
    <ellipse class="shadow" cx="52" cy="147" rx="42" ry="6"/>
    for doll in dolls key doll {
      scale = (F64(doll.size) + 0.5) / (F64(outer.size) + 0.5)
      <g
        class="paint-{doll.color.name}"
        transform="translate(50 132) scale({scale}) translate(-50 -132)"
      >
        <path class="shell" d={outline}/>
        <Face size={doll.size}/>
        <path class="glass" d={outline} fill="url(#varnish)"/>
      </g>
    }
  </svg>
}
