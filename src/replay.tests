import ./samples { dots, replay_of }

test "a wide's old and new effects are side by side" {
  ball = replay_of(dots(5) + ["Zed,Ann,wide,1,run_out,Bob"]).balls[5]
  expect ball.old_effect == Effect {
    runs: 2,
    extras: 2,
    is_faced: true,
    advances_over: true,
    conceded: 2,
    is_credited: true,
    ends_over: true,
    ends_maiden: false,
  }

  expect ball.new_effect == Effect {
    ..ball.old_effect,
    runs: 0,
    is_faced: false,
    advances_over: false,
    is_credited: false,
    ends_over: false,
  }
}

test "the old card has the players' names, with the batters first" {
  card = replay_of(["Zed,Ann,fair,3,,", "Yan,Bob,fair,0,run_out,Ann"]).old_card
  expect card.players.keys() == ["Ann", "Bob", "Zed", "Yan"]
  expect card.players["Ann"] == OldFigures { runs: 3, balls_faced: 1, outs: 1 }
  expect card.players["Yan"] == OldFigures { overs: 1, wickets: 1 }
  expect card.best_player == "Yan"
}

test "a ball that's bowled again keeps its number" {
  balls = replay_of(dots(5) + ["Zed,Ann,wide,0,,"] + dots(2)).balls
  expect balls[4..].map(ball => ball.number()) == ["0.5", "0.6", "0.6", "1.1"]
}

test "shared overs, and the balls left over from each bowler's old overs, are marked" {
  balls = replay_of(dots(8) + ["Yan,Ann,no_ball,0,,", "Yan,Ann,fair,0,,"]).balls
  expect balls.filter(ball => ball.is_in_shared_over).map(ball => ball.delivery.line)
    == [8, 9, 10, 11]
  expect balls.filter(ball => ball.was_a_tenth).map(ball => ball.delivery.line) == [8, 9, 11]
}

test "the old count ends the team's overs and a bowler's on different balls" {
  balls = replay_of(dots(2) + dots(10, "Yan")).balls
  expect balls.filter(ball => ball.ends_old_team_over).map(ball => ball.delivery.line) == [7, 13]
  expect balls.filter(ball => ball.ends_old_bowler_over()).map(ball => ball.delivery.line) == [9]
}
