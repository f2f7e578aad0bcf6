// A player's figures. Overs are only ever kept as a number of balls.

pub const balls_per_over = 6

pub data Batting { runs: Int = 0, balls: Int = 0, outs: Int = 0 }
pub data Bowling { balls: Int = 0, conceded: Int = 0, wickets: Int = 0, maidens: Int = 0 }

// What one delivery adds to the team's, the batter's and the bowler's figures.
pub data Effect {
  runs: Int,
  extras: Int,
  is_faced: Bool,
  advances_over: Bool,
  conceded: Int,
  is_credited: Bool,
  ends_over: Bool,
  ends_maiden: Bool,
}

pub fn Batting.plus(self, other: Batting) -> Batting {
  Batting { runs: @runs + other.runs, balls: @balls + other.balls, outs: @outs + other.outs }
}

pub fn Bowling.plus(self, other: Bowling) -> Bowling {
  Bowling {
    balls: @balls + other.balls,
    conceded: @conceded + other.conceded,
    wickets: @wickets + other.wickets,
    maidens: @maidens + other.maidens,
  }
}

// Averages are cut to two places and not rounded, as they are in the game. So one changes only if
// the figures behind it do.
pub type Average = Decimal(2)

// Runs for each time out.
pub fn Batting.average(self) -> Average? {
  claim is_cut_from(result, @runs, @outs)

  ratio(@runs, @outs)
}

// Runs for each hundred balls faced.
pub fn Batting.strike_rate(self) -> Average? {
  claim is_cut_from(result, 100 * @runs, @balls)

  ratio(100 * @runs, @balls)
}

// Runs conceded for each wicket.
pub fn Bowling.average(self) -> Average? {
  claim is_cut_from(result, @conceded, @wickets)

  ratio(@conceded, @wickets)
}

// Runs conceded for each over.
pub fn Bowling.economy(self) -> Average? {
  // **Every ball is a sixth of an over,** so 4.3 overs are four and a half.
  claim (result is none) == (@balls == 0)
  claim if result is some(rate) and @balls > 0 and @conceded >= 0 {
    rate.units * @balls <= 600 * @conceded < (rate.units + 1) * @balls
  }

  ratio(balls_per_over * @conceded, @balls)
}

// An average is missing only if there's nothing to divide by. Otherwise it's never too high, and is
// less than a hundredth too low. No figure on a card is negative.
spec fn is_cut_from(average: Average?, amount: Int, divisor: Int) -> Bool {
  known = average else return divisor == 0
  if amount < 0 or divisor < 0 { return true }
  known.units * divisor <= 100 * amount < (known.units + 1) * divisor
}

fn ratio(amount: Int, divisor: Int) -> Average? {
  if divisor == 0 { none } else { Average.units(100 * amount / divisor) }
}

pub fn average_text(average: Average?, if_missing: Str = "-") -> Text {
  average.map(known => known.text()) else if_missing
}

// Writes 27 balls as "4.3".
pub fn overs_text(balls: Int) -> Text {
  claim every whole: Int, extra: Int {
    if whole >= 0 and 0 <= extra <= 5 and balls == 6 * whole + extra {
      result.bytes == signed_decimal(whole) + ['.'] + signed_decimal(extra)
    }
  }

  "{balls / balls_per_over}.{balls % balls_per_over}"
}
