// The rivals' faces, each in a round frame of 100 by 100.
import ../rival/characters { Mood, Rival }

table mouth(mood: Mood) -> Str {
  :calm    => "M44 68Q50 71 56 68"
  :pleased => "M41 66Q50 77 59 66"
  :sour    => "M44 71Q50 66 56 71"
}

table brows(mood: Mood) -> Str {
  :calm    => "M35 45q5 -2 10 0M55 45q5 -2 10 0"
  :pleased => "M35 44q5 -4 10 -1M55 43q5 -3 10 1"
  :sour    => "M35 43l10 3M55 46l10 -3"
}

pub view Portrait(rival: Rival, mood: Mood = :calm) {
  <svg class="portrait of-{rival.name}" viewBox="0 0 100 100" aria-hidden="true">
    <path class="clothes" d="M8 100Q14 78 36 76H64Q86 78 92 100Z"/>
    <Behind rival={rival}/>
    <circle class="skin" cx="50" cy="55" r="24"/>
    <circle class="cheek" cx="35" cy="62" r="5"/>
    <circle class="cheek" cx="65" cy="62" r="5"/>
    <InFront rival={rival}/>
    <g class="eyes">
      <circle cx="41" cy="53" r="2.5"/>
      <circle cx="59" cy="53" r="2.5"/>
    </g>
    <path class="line" d={brows(mood)}/>
    <path class="line mouth" d={mouth(mood)}/>
  </svg>
}

// Two friends, cheek to cheek.
pub view FriendsPortrait() {
  <svg class="portrait of-friends" viewBox="0 0 100 100" aria-hidden="true">
    <g class="first" transform="translate(-2 22) rotate(4) scale(0.68)"><Friend/></g>
    <g class="second" transform="translate(102 22) rotate(-4) scale(-0.68 0.68)"><Friend/></g>
  </svg>
}

view Friend() {
  <path class="clothes" d="M8 125Q8 78 36 76H64Q90 78 90 125Z"/>
  <circle class="headwear" cx="50" cy="52" r="32"/>
  <circle class="pearls" cx="50" cy="53" r="28"/>
  <circle class="skin" cx="50" cy="55" r="24"/>
  <path class="hair" d="M26 55A24 24 0 0 1 74 55Q70 40 50 35Q30 40 26 55Z"/>
  <circle class="cheek" cx="35" cy="62" r="5"/>
  <circle class="cheek" cx="65" cy="62" r="5"/>
  <g class="eyes">
    <circle cx="44" cy="53" r="2.8"/>
    <circle cx="62" cy="53" r="2.8"/>
  </g>
  <path class="line mouth" d={mouth(:pleased)}/>
}

view Behind(rival: Rival) {
  match rival {
    :masha => {
      <path class="headwear" d="M20 56C10 28 36 20 50 6C64 20 90 28 80 56Z"/>
      <path class="pearls" d="M24 48C20 30 39 24 50 13C61 24 80 30 76 48"/>
      <path class="braids" d="M27 60Q20 78 25 100M73 60Q80 78 75 100"/>
    }
    :grisha => <path class="pearls" d="M50 90V100"/>
    :zoya => {
      <path
        class="headwear"
        d="M50 16C74 16 84 36 83 56C82 76 66 86 50 84C34 86 18 76 17 56C16 36 26 16 50 16Z"
      />
      <path class="headwear" d="M50 83Q36 86 34 99Q47 96 50 83Q53 96 66 99Q64 86 50 83Z"/>
      <circle class="pearls" cx="50" cy="52" r="29.5"/>
    }
  }
}

view InFront(rival: Rival) {
  match rival {
    :masha => <path class="hair" d="M26 55A24 24 0 0 1 74 55Q70 40 50 35Q30 40 26 55Z"/>
    :grisha => {
      <path class="hair" d="M26 56Q24 86 50 90Q76 86 74 56Q70 74 60 74Q50 80 40 74Q30 74 26 56Z"/>
      <path
        class="hair"
        d="M50 60Q40 56 36 63Q32 65 29 60Q31 71 42 66Q48 65 50 63Q52 65 58 66Q69 71 71 60Q68 65 64 63Q60 56 50 60Z"
      />
      <path class="headwear" d="M23 40Q19 12 34 11Q50 7 66 11Q81 12 77 40Q50 33 23 40Z"/>
      <path class="pearls" d="M28 33Q50 27 72 33"/>
    }
    :zoya => {
      <path class="hair" d="M26 54A24 24 0 0 1 74 54Q68 38 50 36Q32 38 26 54Z"/>
      <path class="line glasses" d="M48 54a7 7 0 1 0 0 0.1M52 54a7 7 0 1 1 0 0.1M48 53h4"/>
    }
  }
}
