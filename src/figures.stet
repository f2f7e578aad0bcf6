// A player's figures. Overs are only ever kept as a number of balls.

pub const balls_per_over = 6

pub data Batting { runs: Int = 0, balls: Int = 0, outs: Int = 0 }
pub data Bowling { balls: Int = 0, conceded: Int = 0, wickets: Int = 0, maidens: Int = 0 }

// Writes 27 balls as "4.3".
pub fn overs_text(balls: Int) -> Text { "{balls / balls_per_over}.{balls % balls_per_over}" }

expect [0, 5, 6, 27, 60].map(balls => overs_text(balls)) == ["0.0", "0.5", "1.0", "4.3", "10.0"]
