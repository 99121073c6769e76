// The table, at whatever stage the duel has reached.
import ../duel { Duel, rounds_in_a_duel }
import ./packing_screen { PackingScreen }
import ./round_screen { RoundScreen }

pub view DuelScreen(duel: Duel) {
  <main class="duel">
    <h1>"Round {duel.round_number()} of {rounds_in_a_duel}"</h1>
    match duel.stage {
      :packing(yours, _) => <PackingScreen packing={yours}/>
      :playing(round) => <RoundScreen round={round} rival={duel.rival}/>
      :over => <p>"The nests are sealed."</p>
    }
  </main>
}
