import ./samples { card_of, dots }

test "a wicket is worth 20 runs, and a maiden 10" {
  expect best_player(card_of(["Zed,Ann,fair,19,,", "Zed,Ann,fair,0,lbw,"]))
    == Award { player: "Zed", points: 20 }

  expect best_player(card_of(dots(6) + ["Yan,Ann,fair,9,,"])) == Award { player: "Zed", points: 10 }
}

test "a tie goes to a batter, and then to whoever appeared first" {
  expect best_player(card_of(dots(6) + ["Yan,Bob,fair,10,,"]))?.player == "Bob"
  expect best_player(card_of(["Zed,Bob,fair,1,,", "Zed,Ann,fair,1,,"]))?.player == "Bob"
  expect best_player(card_of(dots(6) + dots(6, "Yan")))?.player == "Zed"
}
