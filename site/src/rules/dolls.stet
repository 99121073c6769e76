// The set of dolls, and how they're dealt.
import json { Json }
import random { Rng }

pub const largest_size = 8
pub const hand_size = 10

pub type DollSize = Int where 1 <= it <= largest_size
pub type Color = red | blue | green | gold

// The set has one doll of each size in each color, so a doll is its own identity.
pub data Doll { size: DollSize, color: Color }
pub Doll is Json

pub fn Doll.name(self) -> Text { "{@color.name} {@size}" }

pub spec fn is_largest_first(dolls: [Doll]) -> Bool {
  every later in 0..dolls.size {
    every earlier in 0..later { dolls[later].size <= dolls[earlier].size }
  }
}

// All 32 dolls, largest first.
pub const full_set: List<Doll> = every_doll()

pub proof fn the_set_is_whole() {
  claim every doll: Doll { full_set.has(doll) }
  claim is_largest_first(full_set)
}

fn every_doll() -> List<Doll> {
  var dolls = List<Doll>()
  for size in reverse 1..=largest_size {
    for color in Color.all { dolls.push(Doll { size, color }) }
  }

  dolls
}

// Ten different dolls, largest first. Four dolls of one size couldn't go into three nests, so no
// hand has them.
pub type Hand { pub readonly dolls: List<Doll> }
  claim is_packable_hand(@dolls)

pub Hand is Json

fn is_packable_hand(dolls: [Doll]) -> Bool {
  claim if result { dolls.size == 10 and dolls.all_distinct(doll => doll) }

  if dolls.size != hand_size { return false }
  for later in 0..hand_size {
    for earlier in 0..later {
      if dolls[earlier] == dolls[later] or dolls[earlier].size < dolls[later].size { return false }
    }

    if later >= 3 and dolls[later - 3].size == dolls[later].size { return false }
  }

  true
}

pub fn Hand.of(dolls: [Doll]) -> Hand? {
  claim if result is some(hand) {
    every doll in hand.dolls { dolls.has(doll) }
  }

  sorted = dolls.sorted_by(doll => (-doll.size, Int(doll.color)))
  if is_packable_hand(sorted) { Hand { dolls: sorted } } else { none }
}

pub fn are_apart(one: Hand, other: Hand) -> Bool {
  claim result == every doll in one.dolls { not other.dolls.has(doll) }

  one.dolls.all(doll => not other.dolls.has(doll))
}

// Deals two hands from one set, and shuffles again if either of them couldn't be packed.
pub fn deal(edit rng: Rng) -> (Hand, Hand) {
  // No doll is dealt to both players.
  claim every doll in result.0.dolls { not result.1.dolls.has(doll) }

  loop {
    dealt = rng.sample(full_set, 2 * hand_size)
    first = Hand.of(dealt[..hand_size]) else continue
    second = Hand.of(dealt[hand_size..]) else continue
    return (first, second)
  }
}
