// A side's net run rate, which is kept as an exact fraction until it's printed.
import big { Integer }
import ./figures { balls_per_over }

// Runs, and the balls that they count as having taken.
pub data Tally { runs: Size = 0, balls: Size = 0 }

pub fn Tally.plus(self, other: Tally) -> Tally {
  Tally { runs: @runs + other.runs, balls: @balls + other.balls }
}

// Comparing two rates multiplies four totals together, which an Int can't hold for a long season.
pub type NetRate { numerator: Integer, denominator: Integer }

pub fn NetRate.zero() -> NetRate {
  NetRate { numerator: Integer.from_int(0), denominator: Integer.from_int(1) }
}

// The runs scored for each over faced, less those conceded for each over bowled.
pub fn NetRate.of(batting: Tally, bowling: Tally) -> NetRate? {
  if batting.balls == 0 or bowling.balls == 0 { return none }
  lead = product(batting.runs, bowling.balls).sub(product(bowling.runs, batting.balls))
  NetRate {
    numerator: lead.mul_int(balls_per_over),
    denominator: product(batting.balls, bowling.balls),
  }
}

fn product(left: Int, right: Int) -> Integer { Integer.from_int(left).mul_int(right) }

pub fn NetRate.is_above(self, other: NetRate) -> Bool {
  @numerator.mul(other.denominator).compare(other.numerator.mul(@denominator)) > 0
}

type Rounded = Decimal(3)

// Halves go away from zero.
fn NetRate.rounded(self) -> Rounded {
  thousandths = @numerator.mul_int(1000).div_rounded(@denominator, :half_up)
    else panic("a rate has balls to divide by")
  Rounded.units(thousandths.to_int() else panic("no file holds enough runs to overflow a rate"))
}

pub fn rate_text(rate: NetRate?) -> Text {
  rounded = rate?.rounded() else return "-"
  if rounded.units > 0 { "+{rounded.text()}" } else { rounded.text() }
}
