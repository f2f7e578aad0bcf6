// A side's net run rate, which is kept as an exact fraction until it's printed.
import big { Integer }
import ./figures { balls_per_over }

// Runs, and the balls that they count as having taken.
pub data Tally { runs: Size = 0, balls: Size = 0 }

pub fn Tally.plus(self, other: Tally) -> Tally {
  Tally { runs: @runs + other.runs, balls: @balls + other.balls }
}

// Comparing two rates multiplies four totals together, which an Int can't hold for a long season.
pub type NetRate { numerator: Integer, denominator: Integer }
  claim @denominator.value() > 0

// A rate is `runs` in `overs`, though those needn't be in their lowest terms.
pub spec fn NetRate.runs(self) -> Int { @numerator.value() }
pub spec fn NetRate.overs(self) -> Int { @denominator.value() }

pub fn NetRate.zero() -> NetRate {
  claim result.runs() == 0

  NetRate { numerator: Integer.from_int(0), denominator: Integer.from_int(1) }
}

// The runs scored for each over faced, less those conceded for each over bowled.
pub fn NetRate.of(batting: Tally, bowling: Tally) -> NetRate? {
  claim (result is none) == (batting.balls == 0 or bowling.balls == 0)

  // **Net run rate is worked from balls,** each a sixth of an over.
  claim if result is some(rate) {
    rate.runs() * batting.balls * bowling.balls
      == rate.overs() * (6 * batting.runs * bowling.balls - 6 * bowling.runs * batting.balls)
  }

  if batting.balls == 0 or bowling.balls == 0 { return none }
  lead = product(batting.runs, bowling.balls).sub(product(bowling.runs, batting.balls))
  NetRate {
    numerator: lead.mul_int(balls_per_over),
    denominator: product(batting.balls, bowling.balls),
  }
}

fn product(left: Int, right: Int) -> Integer { Integer.from_int(left).mul_int(right) }

pub fn NetRate.is_above(self, other: NetRate) -> Bool {
  claim result == (@runs() * other.overs() > other.runs() * @overs())

  @numerator.mul(other.denominator).compare(other.numerator.mul(@denominator)) > 0
}

type Rounded = Decimal(3)

// Halves go away from zero.
fn NetRate.rounded(self) -> Rounded {
  claim if @runs() >= 0 {
    (2 * result.units - 1) * @overs() <= 2000 * @runs() < (2 * result.units + 1) * @overs()
  } else {
    (2 * result.units - 1) * @overs() < 2000 * @runs() <= (2 * result.units + 1) * @overs()
  }

  thousandths = @numerator.mul_int(1000).div_rounded(@denominator, :half_up)
    else panic("a rate has balls to divide by")
  Rounded.units(thousandths.to_int() else panic("no file holds enough runs to overflow a rate"))
}

pub fn rate_text(rate: NetRate?) -> Text {
  rounded = rate?.rounded() else return "-"
  if rounded.units > 0 { "+{rounded.text()}" } else { rounded.text() }
}
