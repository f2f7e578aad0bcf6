// When a limited-overs innings is finished, and who has won.
import ./counting { Table }
import ./delivery { Delivery, Innings }
import ./figures { balls_per_over }
import ./fixtures { Format }
import ./input { bad_line }
import ./scoring { balls_in }

// A side's score in one innings.
pub data Score { runs: Size = 0, wickets: Size = 0, balls: Size = 0, ends_in_wicket: Bool = false }

// Only the second side has runs to beat.
fn Score.is_finished(self, format: Format, to_beat: Int?) -> Bool {
  @balls >= balls_per_over * format.overs
    or @wickets >= format.wickets
    or (to_beat is some(runs) and @runs > runs)
}

// Fails on the first delivery that comes after the innings is finished.
pub fn Score.of(innings: Innings, counts: Table, format: Format, to_beat: Int?) -> Score {
  claim fails == has_late_delivery(innings.deliveries, counts, format, to_beat)
  claim if succeeds { is_score_of(result, innings.deliveries, counts) }

  var score = Score {}
  for at, ball in innings.deliveries {
    invariant is_score_of(score, innings.deliveries[..at], counts)
    invariant every earlier in 0..at {
      not finishes_innings(innings.deliveries[..earlier], counts, format, to_beat)
    }

    if score.is_finished(format, to_beat) {
      fail bad_line(ball.line, "innings {innings.name} is already finished")
    }

    rule = counts.rule(ball.kind)
    score.runs += ball.runs + rule.penalty
    if not rule.is_bowled_again { score.balls += 1 }
    score.ends_in_wicket = ball.wicket is not none
    if score.ends_in_wicket { score.wickets += 1 }
  }

  score
}

pub spec fn runs_in(deliveries: [Delivery], counts: Table) -> Int {
  deliveries.sum(ball => ball.runs + counts.rule(ball.kind).penalty)
}

pub spec fn wickets_in(deliveries: [Delivery]) -> Int {
  deliveries.count(ball => ball.wicket is not none)
}

pub spec fn is_score_of(score: Score, deliveries: [Delivery], counts: Table) -> Bool {
  score.runs == runs_in(deliveries, counts)
    and score.wickets == wickets_in(deliveries)
    and score.balls == balls_in(deliveries, counts)
    and score.ends_in_wicket == (deliveries.last() is some(ball) and ball.wicket is not none)
}

pub spec fn finishes_innings(
  deliveries: [Delivery],
  counts: Table,
  format: Format,
  to_beat: Int?,
) -> Bool {
  balls_in(deliveries, counts) / 6 >= format.overs
    or wickets_in(deliveries) >= format.wickets
    or (to_beat is some(runs) and runs_in(deliveries, counts) > runs)
}

// Whether a delivery was bowled after the innings was finished.
pub spec fn has_late_delivery(
  deliveries: [Delivery],
  counts: Table,
  format: Format,
  to_beat: Int?,
) -> Bool {
  any at in 0..deliveries.size { finishes_innings(deliveries[..at], counts, format, to_beat) }
}

pub type Outcome = no_result | tied | first_won(runs: Int) | second_won(wickets: Int)

// There's a score for each innings that was played.
pub fn Outcome.of(scores: [Score], format: Format) -> Outcome {
  [first, second] = scores else return :no_result
  if not second.is_finished(format, first.runs) { return :no_result }
  if second.runs == first.runs { return :tied }
  if second.runs < first.runs { return :first_won(first.runs - second.runs) }

  // The chase was won before a wicket on its last ball could count.
  lost = second.wickets - if second.ends_in_wicket { 1 } else { 0 }
  :second_won(format.wickets - lost)
}
