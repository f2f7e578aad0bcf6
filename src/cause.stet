// The ways in which one ball can make an old figure differ from a new one.
import ./replay { Ball }

pub type Reason = runs | faced | counted | tenth | conceded | credited | shared_over | maiden

pub data Cause { ball: Ball, reasons: List<Reason> }

pub fn applies(reason: Reason, ball: Ball) -> Bool {
  match reason {
    :runs => ball.old_effect.runs != ball.new_effect.runs
    :faced => ball.old_effect.is_faced != ball.new_effect.is_faced
    :counted => ball.old_effect.advances_over != ball.new_effect.advances_over
    :tenth => ball.was_a_tenth
    :conceded => ball.old_effect.conceded != ball.new_effect.conceded
    :credited => ball.old_effect.is_credited != ball.new_effect.is_credited
    :shared_over => ball.is_in_shared_over
    :maiden => ball.old_effect.ends_maiden != ball.new_effect.ends_maiden
  }
}

pub fn any_applies(reasons: [Reason], ball: Ball) -> Bool {
  reasons.any(reason => applies(reason, ball))
}

// Returns none if none of the candidates applies to the ball.
pub fn Cause.of(ball: Ball, candidates: [Reason]) -> Cause? {
  claim (result is none) == every reason in candidates { not applies(reason, ball) }
  claim if result is some(cause) {
    cause.ball == ball and every reason: Reason {
      cause.reasons.has(reason) == (candidates.has(reason) and applies(reason, ball))
    }
  }

  if not any_applies(candidates, ball) { return none }
  Cause { ball, reasons: candidates.filter(reason => applies(reason, ball)) }
}

// Puts a trace in line order, with each ball once and each of its reasons once.
pub fn merge_by_ball(take causes: List<Cause>) -> List<Cause> {
  causes.sort_by(cause => cause.ball.delivery.line)
  causes.chunks_by(cause => cause.ball.delivery.line).map(same_ball => {
    var reasons = List<Reason>()
    for cause in same_ball {
      for reason in cause.reasons { reasons.push_unique(reason) }
    }

    Cause { ball: same_ball[0].ball, reasons }
  })
}
