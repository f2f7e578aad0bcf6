// When a limited-overs innings is finished, and who has won.
import ./counting { Table }
import ./delivery { Delivery, Innings }
import ./figures { balls_per_over }
import ./fixtures { Format }
import ./input { bad_line }

// A side's score in one innings.
pub data Score { runs: Size = 0, wickets: Size = 0, balls: Size = 0, ends_in_wicket: Bool = false }

// Only the second side has runs to beat.
fn Score.is_finished(self, format: Format, to_beat: Int?) -> Bool {
  @balls >= balls_per_over * format.overs
    or @wickets >= format.wickets
    or (to_beat is some(runs) and @runs > runs)
}

// Fails on the first delivery that comes after the innings is finished.
pub fn Score.of(innings: Innings, counts: Table, format: Format, to_beat: Int?) -> Score {
  var score = Score {}
  for ball in innings.deliveries {
    if score.is_finished(format, to_beat) {
      fail bad_line(ball.line, "innings {innings.name} is already finished")
    }

    rule = counts.rule(ball.kind)
    score.runs += ball.runs + rule.penalty
    if not rule.is_bowled_again { score.balls += 1 }
    score.ends_in_wicket = ball.wicket is not none
    if score.ends_in_wicket { score.wickets += 1 }
  }

  score
}

pub type Outcome = no_result | tied | first_won(runs: Int) | second_won(wickets: Int)

// There's a score for each innings that was played.
pub fn Outcome.of(scores: [Score], format: Format) -> Outcome {
  [first, second] = scores else return :no_result
  if not second.is_finished(format, first.runs) { return :no_result }
  if second.runs == first.runs { return :tied }
  if second.runs < first.runs { return :first_won(first.runs - second.runs) }

  // The chase was won before a wicket on its last ball could count.
  lost = second.wickets - if second.ends_in_wicket { 1 } else { 0 }
  :second_won(format.wickets - lost)
}
