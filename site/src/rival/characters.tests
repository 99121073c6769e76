// What the rivals' cards say of their packing, tried on the nests that a duel really deals them.
import random
import ../duel { Duel }
import ../rules/packing { Packed }
import ../rules/places { Mat }

fn first_nests(rival: Rival, seed: Int, deals: Int) -> List<Packed> {
  var rng = random.new(seed)
  List.filled_by(deals, _ => {
    :packing_last(_, theirs) = Duel(:against(rival), edit rng).stage else panic("nothing was dealt")
    theirs
  })
}

fn is_hollow(nests: Packed, mat: Mat) -> Bool { nests.dolls_on(mat) is [doll] and doll.size >= 7 }

fn hollow_deals(deals: [Packed]) -> Int {
  deals.count(nests => Mat.all.any(mat => is_hollow(nests, mat)))
}

test "Uncle Grisha packs a lone 7 or 8 in a quarter of 400 deals, and twice as often as Baba Zoya" {
  set_time_limit(120s)
  his = first_nests(:grisha, 1, 400)
  expect hollow_deals(his) >= 100
  expect hollow_deals(his) >= 2 * hollow_deals(first_nests(:zoya, 1, 400))
  for mat in Mat.all {
    expect 2 * his.count(nests => is_hollow(nests, mat)) <= hollow_deals(his)
  }
}

// What you know of a nest before anything is opened: its mat, its outer doll, and the other two.
fn clues(nests: Packed, mat: Mat) -> List<Text> {
  outer = nests.dolls_on(mat)[0]
  others = Mat.all.filter(other => other != mat).map(other => nests.dolls_on(other)[0].size)
  beside = others.sorted().map(size => "{size}").join(" and ")
  ["{outer.size} on {mat.label}", outer.name(), "{outer.size} beside {beside}"]
}

test "in other runs of luck too, his grandmothers are often empty, and no clue says which is" {
  set_time_limit(120s)
  deals = first_nests(:grisha, each(0..20), 400)
  expect hollow_deals(deals) >= 100

  var seen = Map<Text, Int>(), hollow = Map<Text, Int>()
  for nests in deals {
    for mat in Mat.all {
      for clue in clues(nests, mat) {
        seen.get_or_insert(clue, 0) += 1
        hollow.get_or_insert(clue, 0) += Int(is_hollow(nests, mat))
      }
    }
  }

  // A clue that's seldom seen can be right by chance.
  expect seen.all((clue, times) => times < 50 or 2 * (hollow.get(clue) else 0) <= times)
  for mat in Mat.all {
    expect 2 * deals.count(nests => is_hollow(nests, mat)) <= hollow_deals(deals)
  }
}
