// These tests call the real C code, and pin down its faults, which have to stay.

// Player 0 bats and player 1 bowls.
fn ball(kind: Kind, runs: Runs = 0, out: Size? = none) -> NumberedBall {
  NumberedBall { batter: 0, bowler: 1, out, kind, runs }
}

test "fair balls and no-balls are scored correctly" {
  card = OldScorecard.score(2, [ball(:fair, 4), ball(:no_ball, 2), ball(:fair, out: 0)])
  expect (card.total, card.extras, card.overs) == (7, 1, 2)
  expect card.players[0] == OldFigures { runs: 6, balls_faced: 3, outs: 1 }
  expect card.players[1] == OldFigures { overs: 2, conceded: 7, wickets: 1 }
  expect card.best_player == 1
}

test "fault: a wide advances the over, and its runs go to the batter as well as to extras" {
  card = OldScorecard.score(2, [ball(:wide, 4)])
  expect (card.total, card.extras, card.overs) == (5, 5, 1)
  expect card.players[0] == OldFigures { runs: 5, balls_faced: 1 }
  expect card.players[1] == OldFigures { overs: 1, conceded: 5 }
}

test "fault: byes count against the bowler, and spoil a maiden" {
  dots = List.filled(5, ball(:fair))
  expect OldScorecard.score(2, dots + [ball(:fair)]).players[1]
    == OldFigures { overs: 10, maidens: 1 }
  expect OldScorecard.score(2, dots + [ball(each(:bye, :leg_bye), 2)]).players[1]
    == OldFigures { overs: 10, conceded: 2 }
}

test "fault: the bowler is credited with any wicket" {
  card = OldScorecard.score(3, [ball(:no_ball, out: 2)])
  expect card.players[1].wickets == 1 and card.players[2].outs == 1
}

test "fault: overs are divided by, and added, as decimals" {
  expect OldScorecard.season([OldFigures { overs: 43, conceded: 27 }]).economy == 627
  expect OldScorecard.season([OldFigures { overs: 43 }, OldFigures { overs: 24 }]).figures.overs
    == 67
}

test "an average with nothing to divide by is missing" {
  expect OldScorecard.season([OldFigures { runs: 10, balls_faced: 3 }]) == OldSeason {
    figures: OldFigures { runs: 10, balls_faced: 3 },
    batting_average: none,
    strike_rate: 33333,
    bowling_average: none,
    economy: none,
  }
}

test "an empty card has no best player" { expect OldScorecard.score(0, []).best_player is none }
