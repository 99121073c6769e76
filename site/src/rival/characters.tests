// What the rivals' cards say of their packing, tried on the nests that a duel really deals them.
import random
import ../duel { Duel }
import ../rules/packing { Packed }
import ../rules/places { Mat }

fn first_nests(rival: Rival, seed: Int, deals: Int) -> List<Packed> {
  var rng = random.new(seed)
  List.filled_by(deals, _ => Duel(rival, edit rng).first_nests() else panic("nothing was dealt"))
}

fn is_hollow(nests: Packed, mat: Mat) -> Bool { nests.dolls_on(mat) is [doll] and doll.size >= 7 }

fn hollow_deals(deals: [Packed]) -> Int {
  deals.count(nests => Mat.all.any(mat => is_hollow(nests, mat)))
}

test "Uncle Grisha packs a lone 7 or 8 in a quarter of 400 deals, and twice as often as Baba Zoya" {
  set_time_limit(120s)
  his = first_nests(:grisha, 1, 400)
  expect hollow_deals(his) >= 100
  expect hollow_deals(his) >= 2 * hollow_deals(first_nests(:zoya, 1, 400))
  for mat in Mat.all {
    expect 2 * his.count(nests => is_hollow(nests, mat)) <= hollow_deals(his)
  }
}
