// What each rival says, on each occasion. An occasion is named from the rival's side.
import ./characters { Mood, Rival }

pub table Occasion | mood: Mood {
  greets           | :calm
  deals_again      | :calm
  waits            | :calm
  begins           | :calm
  stakes           | :pleased
  stakes_high      | :pleased
  opens            | :calm
  finds_nothing    | :pleased
  passes           | :calm
  calls            | :calm
  folds            | :sour
  is_challenged    | :sour
  is_opened        | :sour
  sees_a_pass      | :calm
  sees_a_call      | :calm
  sees_a_fold      | :pleased
  shows_down       | :calm
  bluffed_you      | :pleased
  was_bluffed      | :sour
  wins_round       | :pleased
  loses_round      | :sour
  draws            | :calm
  wins_duel        | :pleased
  loses_duel       | :sour
}

pub fn line(rival: Rival, occasion: Occasion) -> Str {
  match rival {
    :masha => masha_says(occasion)
    :grisha => grisha_says(occasion)
    :zoya => zoya_says(occasion)
  }
}

table masha_says(occasion: Occasion) -> Str {
  :greets        => "I've packed mine already! No peeking."
  :deals_again   => "New dolls! I like the babies best."
  :waits         => "You go first. Ooh, they look heavy."
  :begins        => "Me first? Let me think…"
  :stakes        => "This one rattles nicely."
  :stakes_high   => "Five! Is that a lot? It feels like a lot."
  :opens         => "Just one little look!"
  :finds_nothing => "Oh! There's nobody else home."
  :passes        => "I'll wait and see."
  :calls         => "I think I'm brave enough."
  :folds         => "Too scary. You have it."
  :is_challenged => "Oh no. Oh dear."
  :is_opened     => "Careful, she's shy!"
  :sees_a_pass   => "Nothing? Are you sure?"
  :sees_a_call   => "You weren't supposed to do that!"
  :sees_a_fold   => "For me? Thank you!"
  :shows_down    => "I can't look!"
  :bluffed_you   => "Mine was smaller? Oops!"
  :was_bluffed   => "You fibbed! I'm telling Baba."
  :wins_round    => "I won some! Did you see?"
  :loses_round   => "My poor beads."
  :draws         => "We're the same! That's nice."
  :wins_duel     => "I'm making a necklace! Again?"
  :loses_duel    => "That was fun. Show me how you did it!"
}

table grisha_says(occasion: Occasion) -> Str {
  :greets        => "Sit, sit! I never bluff. Ask anyone."
  :deals_again   => "A fresh deal, and such a heavy one."
  :waits         => "Well? My beads are getting cold."
  :begins        => "Watch closely, and learn."
  :stakes        => "A whole family in there. On my beard!"
  :stakes_high   => "Five! It's almost a crime to take them."
  :opens         => "A small inspection. Purely a formality."
  :finds_nothing => "Ha! I know that trick. I invented it."
  :passes        => "I'm lulling you."
  :calls         => "You can't frighten an honest man."
  :folds         => "I never liked that mat."
  :is_challenged => "Big talk, from a small doll."
  :is_opened     => "So little trust in the world."
  :sees_a_pass   => "Cold feet already?"
  :sees_a_call   => "Good. Good! That's… good."
  :sees_a_fold   => "Very wise. Probably."
  :shows_down    => "Now, remember that we're friends."
  :bluffed_you   => "Did I say a family? I meant a rumor."
  :was_bluffed   => "Lying to your own uncle! I'm so proud."
  :wins_round    => "Honest work, honestly paid."
  :loses_round   => "A loan. I'll have it back."
  :draws         => "All that, for nothing?"
  :wins_duel     => "No hard feelings. Want to buy a horse?"
  :loses_duel    => "Robbed! In my own kitchen!"
}

table zoya_says(occasion: Occasion) -> Str {
  :greets        => "Take your time, child. I have counted everything."
  :deals_again   => "Again. Pack as if I were watching."
  :waits         => "Your move. Choose slowly."
  :begins        => "Age goes first."
  :stakes        => "She is heavier than she looks. Or lighter."
  :stakes_high   => "Five. Do not hurry."
  :opens         => "Let us meet the family."
  :finds_nothing => "And there the family ends."
  :passes        => "I can wait. I have had practice."
  :calls         => "I will pay to see that."
  :folds         => "Keep it. For now."
  :is_challenged => "Hm."
  :is_opened     => "Curiosity costs a bead."
  :sees_a_pass   => "Silence tells me plenty."
  :sees_a_call   => "So you wish to see."
  :sees_a_fold   => "A sensible child."
  :shows_down    => "Open them all."
  :bluffed_you   => "You should have paid to look."
  :was_bluffed   => "Well played. It will not work twice."
  :wins_round    => "As I counted."
  :loses_round   => "Enjoy them while you hold them."
  :draws         => "Neither of us blinked."
  :wins_duel     => "Come back when you can count. There will be tea."
  :loses_duel    => "Sixty years, and at last an opponent."
}
