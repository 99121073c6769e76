import ./helpers/anna_and_boris { named }

test "spaces at the ends are dropped, and a blank is given a name" {
  expect named(" Anna Li\u{a0}", "boris ").names == Both { you: "Anna Li", rival: "boris" }
  expect named("", "  ").names == Both { you: "Player 1", rival: "Player 2" }
}

test "two names that are the same, ignoring capitals, are refused" {
  (first, second) = each(
    ("Anna", " anna "),
    ("Player 2", ""),
    ("", "PLAYER 1"),
    ("Маша", "МАША"),
    ("Zoë", "ZOE\u{308}"),
  )
  expect named(first, second) fails Refusal.same_name
}

test "a name may have 12 characters, however many bytes they take" {
  expect named("Konstantinova", "Boris") fails Refusal.too_long(:you)
  expect named("", "Константинова") fails Refusal.too_long(:rival)
  for letter in ["W", "Ж", "e\u{308}", "👍🏽"] {
    expect named(" {letter.repeat(12)} ", "").names.you == letter.repeat(12)
  }
}

test "a win is the same whatever the order or the capitals, but not against someone else" {
  win = named("Anna", "Boris").win_for(:rival)
  expect named("BORIS", "anna").win_for(:you) == win
  expect named("BORIS", "anna").win_for(:rival) != win
  expect named("Masha", "Boris").win_for(:rival) != win
}
