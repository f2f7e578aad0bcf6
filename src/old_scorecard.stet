// Calls the game's original C scorecard, in legacy/. old_scorecard.c answers the port.
import ./delivery { Kind, Runs }
import ./figures { Effect }

// The C code knows players by their positions on the card.
pub data Ball { bowler: Size, batter: Size, out: Size?, kind: Kind, runs: Runs }

pub data Figures {
  runs: Size = 0,
  balls_faced: Size = 0,
  outs: Size = 0,
  overs: Size = 0,  // without its point, so 4.3 overs is 43
  conceded: Size = 0,
  wickets: Size = 0,
  maidens: Size = 0,
}

pub data Card {
  total: Size,
  extras: Size,
  overs: Size,
  players: List<Figures>,
  best_player: Size?,
  effects: List<Effect>,  // what each ball did to the card
}

// The averages are in hundredths.
pub data Season {
  figures: Figures,
  batting_average: Size?,
  strike_rate: Size?,
  bowling_average: Size?,
  economy: Size?,
}

pub port OldScorecard {
  score(player_count: Size, balls: [Ball]) readonly -> Card
    // The C code doesn't check its indexes.
    require balls.all(ball => max(max(ball.bowler, ball.batter), ball.out else 0) < player_count)

  // Adds up one player's innings.
  season(innings: [Figures]) readonly -> Season
}
