// The first screen, where you choose a rival or a friend.
import ../art/doll { DollPicture }
import ../art/portrait { FriendsPortrait, Portrait }
import ../rival/characters { Rival }
import ../rules/dolls { Color, Doll, largest_size }
import ../session
import ./guide { GuideButton }
import ./naming { Naming }

table reputation(rival: Rival) -> (Str, Str) {
  :masha  => ("Gentle", "Packs in a hurry, loves to peek, and believes every stake.")
  :grisha => ("Reckless", "Once sold the same horse twice. His grandmothers are often empty.")
  :zoya   => ("Ruthless", "Counts every doll in the box, and never forgets a bluff.")
}

pub view Welcome() {
  var is_naming = false

  <main class="welcome">
    <div class="family" aria-hidden="true">
      for size in reverse 1..=largest_size {
        <span style.--order={largest_size - size}>
          <DollPicture doll={Doll { size, color: Color.all[(largest_size - size) % 4] }}/>
        </span>
      }
    </div>
    <h1>"Dolls " <em>"within"</em> " Dolls"</h1>
    <p class="pitch">
      "Pack ten dolls into three secret nests. Then stake your beads, or pay to peek: "
      "does that imposing grandmother hold a whole family, or nothing at all?"
    </p>
    <h2>"Choose your rival"</h2>
    <div class="rivals">
      for rival in Rival.all {
        (temper, habits) = reputation(rival)
        <button
          class="plain rival"
          aria-label="Play {rival.label}"
          on.click={session.start(:against(rival))}
        >
          <Portrait rival={rival}/>
          <strong>{rival.label}</strong>
          <span class="temper">{temper}</span>
          <span class="habits">{habits}</span>
          if session.records.get(rival) is some(record) {
            <span class="record">"You've won {record.won} and lost {record.lost}"</span>
          }
        </button>
      }
      <button class="plain friend" aria-label="Play a friend" on.click={@is_naming = true}>
        <FriendsPortrait/>
        <strong>"Play a friend"</strong>
        <span class="temper">"Face to face"</span>
        <span class="habits">"Pass one device between you, and try to keep a straight face."</span>
      </button>
    </div>
    <GuideButton/>
    if @is_naming { <Naming on.close={@is_naming = false}/> }
  </main>
}
