import ./samples { card_of, dots }

test "a wicket is worth 20 runs, and a maiden 10" {
  expect best_player(card_of(["Zed,Ann,fair,19,,", "Zed,Ann,fair,0,lbw,"]))
    == Award { player: "Zed", points: 20 }

  expect best_player(card_of(dots(6) + ["Yan,Ann,fair,9,,"])) == Award { player: "Zed", points: 10 }
}

test "a tie goes to a batter, and then to whoever appeared first" {
  expect best_player(card_of(dots(6) + ["Yan,Bob,fair,10,,"]))?.player == "Bob"
  expect best_player(card_of(["Zed,Bob,fair,1,,", "Zed,Ann,fair,1,,"]))?.player == "Bob"
  expect best_player(card_of(dots(6) + dots(6, "Yan")))?.player == "Zed"
}

test "the player of the match can be the best in neither innings" {
  first = card_of(["Zed,Ann,fair,12,,", "Zed,Bob,fair,11,,"])
  second = card_of(List.filled(6, "Bob,Yan,fair,0,,") + ["Cy,Yan,fair,13,,"])
  expect player_of_the_match(first, second) == Award { player: "Bob", points: 21 }
}

test "a tie for the match goes to whoever comes first down the two cards" {
  // The first innings' bowler is ahead of the second's batter.
  expect player_of_the_match(card_of(dots(6)), card_of(["Bob,Yan,fair,10,,"]))?.player == "Zed"

  // A player keeps their place on the first card, even if they earned nothing there.
  first = card_of(dots(1))
  expect player_of_the_match(first, card_of(["Bob,Yan,fair,5,,", "Bob,Zed,fair,5,,"]))?.player
    == "Zed"
  expect player_of_the_match(first, card_of(["Ann,Zed,fair,20,lbw,"]))?.player == "Ann"

  // On the second card too, batters come before bowlers.
  expect player_of_the_match(first, card_of(["Bob,Yan,fair,20,lbw,"]))?.player == "Yan"
}
