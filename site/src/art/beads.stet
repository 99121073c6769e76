// Amber beads.

pub view Bead(x: F64, y: F64, radius: F64) {
  <g class="bead" style.translate="{x}px {y}px">
    <circle class="amber" r={radius}/>
    <circle class="glint" cx={-0.3 * radius} cy={-0.35 * radius} r={0.3 * radius}/>
  </g>
}

// The beads on a mat. They lie in a sunflower's spiral, so adding one never moves the others.
pub view Pile(count: Int) {
  <svg class="pile" viewBox="-60 -24 120 48" aria-hidden="true">
    for at in 0..count {
      angle = F64(at) * 2.4
      reach = (F64(at) + 0.4).sqrt()
      <Bead x={7.5 * reach * angle.cos()} y={3.6 * reach * angle.sin()} radius={5.5}/>
    }
  </svg>
}

// All the beads in the game on one wire: the rival's to the left, yours to the right, and those on
// the mats in between.
pub view Abacus(left: Int, right: Int, total: Int) {
  live width = F64(total) * 10.0 + 120.0

  <svg class="abacus" viewBox="0 -7 {@width} 14" aria-hidden="true">
    <path class="wire" d="M0 0H{@width}"/>
    for at in 0..total {
      owner = if at < left { 0 } else if at < total - right { 1 } else { 2 }
      <g class.staked={owner == 1}>
        <Bead x={F64(at * 10 + 5 + owner * 60)} y={0.0} radius={4.8}/>
      </g>
    }
  </svg>
}
