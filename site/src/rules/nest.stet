// A nest of dolls, and what it's worth.
import json { Json }
import ./dolls { Doll }

// What a doll adds for sitting directly inside one of its own color.
pub const match_bonus = 3

// The dolls are listed from the outside in. A nest can be empty while it's being packed.
pub type Nest { pub readonly dolls: List<Doll> }
  // Every doll is strictly smaller than each one around it.
  // allow(slow-guard): The test stops at the ninth doll at the latest, as there are eight sizes.
  claim every inner in 0..@dolls.size {
    every outer in 0..inner { @dolls[inner].size < @dolls[outer].size }
  }

pub Nest is Json

pub fn Nest.new() -> Nest {
  claim result.dolls.is_empty()

  Nest { dolls: [] }
}

// A doll can go in at any depth, so only another of the same size keeps her out.
pub fn Nest.has_room_for(self, doll: Doll) -> Bool {
  claim result == not any other in @dolls { other.size == doll.size }

  @dolls.all(other => other.size != doll.size)
}

// Puts the doll in at the one depth where she fits.
pub fn Nest.add(edit self, doll: Doll) {
  proved require @has_room_for(doll)
  claim every other: Doll {
    @dolls.has(other) == (other == doll or (old @dolls).has(other))
  }

  depth = @dolls.find_where(other => other.size < doll.size) else @dolls.size
  @dolls.insert(depth, doll)
}

pub fn Nest.remove(edit self, doll: Doll) {
  claim every other: Doll {
    @dolls.has(other) == (other != doll and (old @dolls).has(other))
  }

  if @dolls.find(doll) is some(depth) { _ = @dolls.remove(depth) }
}

// Whether the doll at this depth has the color of the one directly around her.
pub fn matches_outer(dolls: [Doll], depth: Int) -> Bool {
  0 < depth < dolls.size and dolls[depth].color == dolls[depth - 1].color
}

// The three parts of a nest's strength.
pub data Score { sizes: Int, matches: Int, innermost: Int }

pub fn Score.total(self) -> Int { @sizes + match_bonus * @matches + @innermost }

// Scores dolls that are listed from the outside in.
pub fn score(dolls: [Doll]) -> Score {
  var matches = 0
  for depth in 1..dolls.size {
    if matches_outer(dolls, depth) { matches += 1 }
  }

  Score { sizes: dolls.sum(doll => Int(doll.size)), matches, innermost: dolls.last()?.size else 0 }
}

pub fn strength(dolls: [Doll]) -> Int {
  spec sizes = dolls.sum(doll => Int(doll.size))
  spec matches = range_list(1, dolls.size).count(at => dolls[at].color == dolls[at - 1].color)
  claim if dolls.last() is some(innermost) { result == sizes + 3 * matches + innermost.size }

  score(dolls).total()
}

// Whether a stake on one nest, against the other, is a bluff. How it's answered makes no
// difference.
pub fn is_bluff(staked_on: [Doll], faced: [Doll]) -> Bool { strength(staked_on) < strength(faced) }

// What the nest's strength would be with this doll in it.
pub fn Nest.strength_with(self, doll: Doll) -> Int {
  var trial = copy self
  if trial.has_room_for(doll) { trial.add(doll) }
  strength(trial.dolls)
}
