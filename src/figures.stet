// A player's figures. Overs are only ever kept as a number of balls.

pub const balls_per_over = 6

pub data Batting { runs: Int = 0, balls: Int = 0, outs: Int = 0 }
pub data Bowling { balls: Int = 0, conceded: Int = 0, wickets: Int = 0, maidens: Int = 0 }

// What one delivery adds to the team's, the batter's and the bowler's figures.
pub data Effect {
  runs: Int,
  extras: Int,
  is_faced: Bool,
  advances_over: Bool,
  conceded: Int,
  is_credited: Bool,
  ends_over: Bool,
  ends_maiden: Bool,
}

pub fn Batting.plus(self, other: Batting) -> Batting {
  Batting { runs: @runs + other.runs, balls: @balls + other.balls, outs: @outs + other.outs }
}

pub fn Bowling.plus(self, other: Bowling) -> Bowling {
  Bowling {
    balls: @balls + other.balls,
    conceded: @conceded + other.conceded,
    wickets: @wickets + other.wickets,
    maidens: @maidens + other.maidens,
  }
}

// Averages are cut to two places and not rounded, as they are in the game. So one changes only if
// the figures behind it do.
pub type Average = Decimal(2)

pub fn Batting.average(self) -> Average? { ratio(@runs, @outs) }
pub fn Batting.strike_rate(self) -> Average? { ratio(100 * @runs, @balls) }
pub fn Bowling.average(self) -> Average? { ratio(@conceded, @wickets) }

// Runs conceded for each over.
pub fn Bowling.economy(self) -> Average? {
  // **Every ball is a sixth of an over,** so 4.3 overs are four and a half.
  claim (result is none) == (@balls == 0)
  claim if result is some(rate) and @balls > 0 and @conceded >= 0 {
    rate.units * @balls <= 600 * @conceded < (rate.units + 1) * @balls
  }

  ratio(balls_per_over * @conceded, @balls)
}

fn ratio(amount: Int, divisor: Int) -> Average? {
  if divisor == 0 { none } else { Average.units(100 * amount / divisor) }
}

pub fn average_text(average: Average?) -> Text { average.map(known => known.text()) else "-" }

// Writes 27 balls as "4.3".
pub fn overs_text(balls: Int) -> Text { "{balls / balls_per_over}.{balls % balls_per_over}" }
