// Packing a hand into three nests.
import json { Json }
import ./dolls { Doll, Hand }
import ./nest { Nest }
import ./places { Mat, PerMat, per_mat }

// How many of the nests hold this doll. No nest can hold her twice, as its sizes all differ.
fn times_used(nests: PerMat<Nest>, doll: Doll) -> Int {
  in_sun = if nests.sun.dolls.has(doll) { 1 } else { 0 }
  in_moon = if nests.moon.dolls.has(doll) { 1 } else { 0 }
  in_star = if nests.star.dolls.has(doll) { 1 } else { 0 }
  in_sun + in_moon + in_star
}

// A hand that's still being packed.
pub type Packing { pub readonly hand: Hand, pub readonly nests: PerMat<Nest> }
  claim every mat in Mat.all {
    every doll in @nests.at(mat).dolls { @hand.dolls.has(doll) }
  }
  claim every doll in @hand.dolls { times_used(@nests, doll) <= 1 }

pub Packing is Json

pub fn Packing.new(take hand: Hand) -> Packing { Packing { hand, nests: per_mat(_ => Nest()) } }

pub fn Packing.mat_of(self, doll: Doll) -> Mat? {
  Mat.all.first_where(mat => @nests.at(mat).dolls.has(doll))
}

// The dolls that aren't in a nest yet.
pub fn Packing.loose(self) -> List<Doll> { @hand.dolls.filter(doll => @mat_of(doll) is none) }

pub fn Packing.empty_mats(self) -> List<Mat> {
  Mat.all.filter(mat => @nests.at(mat).dolls.is_empty())
}

// Every doll but this one is where she was.
pub spec fn moves_only(doll: Doll, before: Packing, after: Packing) -> Bool {
  after.hand == before.hand and every other: Doll {
    every mat: Mat {
      other == doll or after.nests.at(mat).dolls.has(other) == before.nests.at(mat).dolls.has(other)
    }
  }
}

// Moves a doll into a nest from wherever she is. Returns false if that nest already has her size.
pub fn Packing.place(edit self, doll: Doll, mat: Mat) -> Bool {
  claim result == old (@hand.dolls.has(doll) and @nests.at(mat).has_room_for(doll))
  claim if result { @nests.at(mat).dolls.has(doll) } else { identical(self, old self) }
  claim moves_only(doll, old self, self)

  if not @hand.dolls.has(doll) or not @nests.at(mat).has_room_for(doll) { return false }
  @take_out(doll)
  @nests.at(mat).add(doll)
  true
}

pub fn Packing.take_out(edit self, doll: Doll) {
  claim times_used(@nests, doll) == 0
  claim moves_only(doll, old self, self)

  @nests.sun.remove(doll)
  @nests.moon.remove(doll)
  @nests.star.remove(doll)
}

// Three finished nests. Nothing can change one of these once it's been made.
pub type Packed { pub readonly hand: Hand, pub readonly nests: PerMat<Nest> }
  // Each dealt doll is used exactly once, no other doll is used, and every mat has a nest.
  claim every doll in @hand.dolls { times_used(@nests, doll) == 1 }
  claim every mat in Mat.all {
    every doll in @nests.at(mat).dolls { @hand.dolls.has(doll) }
  }
  claim every mat in Mat.all { not @nests.at(mat).dolls.is_empty() }

pub Packed is Json

// No doll is loose, and no mat is empty.
pub spec fn is_ready(packing: Packing) -> Bool {
  every doll in packing.hand.dolls { times_used(packing.nests, doll) > 0 }
    and every mat in Mat.all { packing.nests.at(mat).dolls.size > 0 }
}

// Returns none while a doll is loose or a mat is empty.
pub fn Packing.seal(self) -> Packed? {
  claim (result is not none) == is_ready(self)
  claim if result is some(packed) { packed.hand == @hand and packed.nests == @nests }

  if not @loose().is_empty() or not @empty_mats().is_empty() { return none }
  Packed { hand: @hand, nests: @nests }
}

pub fn Packed.dolls_on(self, mat: Mat) -> [Doll] { @nests.at(mat).dolls }

// The three nests have ten dolls between them, and none twice.
pub proof fn holds_ten_dolls(packed: Packed) {
  spec all = packed.dolls_on(:sun) + packed.dolls_on(:moon) + packed.dolls_on(:star)
  claim all.size == 10 and all.all_distinct(doll => doll)

  pigeonhole(all, doll => doll, packed.hand.dolls)
  pigeonhole(packed.hand.dolls, doll => doll, all)
}
