// Calls the game's original C scorecard, in legacy/. old_scorecard.c answers the port.
import ./delivery { Kind, Runs }
import ./figures { Effect }

// The C code knows players only by number, which is their position on the card.
pub data NumberedBall { bowler: Size, batter: Size, out: Size?, kind: Kind, runs: Runs }

pub data OldFigures {
  runs: Size = 0,
  balls_faced: Size = 0,
  outs: Size = 0,
  overs: Size = 0,  // without its point, so 4.3 overs is 43
  conceded: Size = 0,
  wickets: Size = 0,
  maidens: Size = 0,
}

pub data NumberedCard {
  total: Size,
  extras: Size,
  overs: Size,
  players: List<OldFigures>,
  best_player: Size?,
  effects: List<Effect>,  // what each ball did to the card
}

// The averages are in hundredths.
pub data OldSeason {
  figures: OldFigures,
  batting_average: Size?,
  strike_rate: Size?,
  bowling_average: Size?,
  economy: Size?,
}

pub port OldScorecard {
  score(player_count: Size, balls: [NumberedBall]) readonly -> NumberedCard
    // The C code doesn't check its indexes.
    require balls.all(ball => max(max(ball.bowler, ball.batter), ball.out else 0) < player_count)

  // Adds up one player's innings.
  season(innings: [OldFigures]) readonly -> OldSeason
}
