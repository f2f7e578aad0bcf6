// Makes up innings from a seed. Two sides take turns to bat, and the second chases the first's
// total.
import random { Rng }
import ./counting { Rule, Table }
import ./delivery { Delivery, Dismissal, Innings, Kind, Runs, Wicket }
import ./figures { balls_per_over }

pub type Count = Int where it >= 1, "must be at least 1"

type Side = [Str; 11]

const home: Side = [
  "Ali", "Bose", "Clark", "Das", "Evans", "Fraser", "Gill", "Holt", "Iqbal", "Jones", "Khan",
]

const away: Side = [
  "Lee", "Mills", "Nair", "Owen", "Patel", "Quinn", "Rao", "Singh", "Taylor", "Usman", "Vaz",
]

const bowlers_per_side = 5

// Each delivery's line is the one that it has in the file that `ball_log.to_csv` writes.
pub fn generate(counts: Table, seed: Int, innings_count: Count, overs: Count) -> List<Innings> {
  var rng = random.new(seed), all_innings = List<Innings>(), line = 2, last_total = 0
  for number in 1..=innings_count {
    is_chase = number % 2 == 0
    (batting, bowling) = if is_chase { (away, home) } else { (home, away) }
    var play = Play {}, deliveries = List<Delivery>()
    while play.wickets < batting.size - 1 and play.over() < overs {
      if is_chase and play.total > last_total { break }
      deliveries.push(play.bowl(edit rng, counts, batting, bowling, line))
      line += 1
    }

    last_total = play.total
    all_innings.push(Innings { name: "{number}", deliveries })
  }

  all_innings
}

// An innings in progress. The batters are positions in their side.
type Play {
  striker: Int = 0,
  non_striker: Int = 1,
  balls: Int = 0,
  total: Int = 0,
  wickets: Int = 0,
  is_tight_over: Bool = false,  // without these, there would hardly ever be a maiden
}

fn Play.over(self) -> Int { @balls / balls_per_over }

fn Play.bowl(
  edit self,
  edit rng: Rng,
  counts: Table,
  batting: Side,
  bowling: Side,
  line: Int,
) -> Delivery {
  // A made-up delivery that must be bowled again doesn't advance the over either.
  claim @balls == old @balls + if counts.rule(result.kind).is_bowled_again { 0 } else { 1 }

  kind = pick(edit rng, Kind.all, kind => kind_weight(kind))
  rule = counts.rule(kind)
  dismissal = pick_dismissal(edit rng, kind, rule)
  runs = if dismissal is none { pick_runs(edit rng, kind, @is_tight_over) } else { 0 }
  bowler = bowling[bowling.size - 1 - @over() % bowlers_per_side]
  var ball = Delivery { line, bowler, batter: batting[@striker], kind, runs }

  if dismissal is some(how) {
    @wickets += 1
    edit crease = if how.can_be_non_striker and rng.chance(0.5) { @non_striker } else { @striker }
    ball.wicket = Wicket { how, player: batting[crease] }
    crease = @wickets + 1
  }

  @total += runs + rule.penalty
  if runs % 2 == 1 { swap(edit @striker, edit @non_striker) }
  if not rule.is_bowled_again {
    @balls += 1
    if @balls % balls_per_over == 0 {
      swap(edit @striker, edit @non_striker)
      @is_tight_over = rng.chance(0.1)
    }
  }

  ball
}

table kind_weight(kind: Kind) -> F64 {
  :fair        => 92.0
  :wide        => 3.5
  :no_ball     => 1.0
  :no_ball_bye => 0.2
  :bye         => 1.0
  :leg_bye     => 2.3
}

table dismissal_weight(dismissal: Dismissal) -> F64 {
  :caught                                   => 55.0
  :bowled                                   => 18.0
  :lbw or :run_out                          => 11.0
  :stumped                                  => 4.0
  :hit_wicket or :hit_twice or :obstructing => 0.3
}

table runs_weight(runs: Int) -> F64 {
  0 or 1 => 36.0
  2      => 9.0
  3      => 1.0
  4      => 13.0
  else   => 5.0
}

fn pick_dismissal(edit rng: Rng, kind: Kind, rule: Rule) -> Dismissal? {
  allowed = rule.bowler_wickets + rule.other_wickets
  if allowed.is_empty() or not rng.chance(if kind == :fair { 0.055 } else { 0.015 }) { return none }
  pick(edit rng, allowed, dismissal => dismissal_weight(dismissal))
}

fn pick_runs(edit rng: Rng, kind: Kind, is_tight_over: Bool) -> Runs {
  match kind {
    :fair if is_tight_over and rng.chance(0.85) => 0
    :wide if rng.chance(0.8) => 0
    :fair | :no_ball => pick(edit rng, [0, 1, 2, 3, 4, 6], runs => runs_weight(runs))
    :wide | :no_ball_bye | :bye | :leg_bye => pick(edit rng, [1, 2, 4], runs => runs_weight(runs))
  }
}

fn pick<T: Copy>(edit rng: Rng, choices: [T], weight: fn(T) -> F64) -> T {
  at = rng.weighted(choices.map(weight)) else panic("there's a choice with a positive weight")
  choices[at]
}
