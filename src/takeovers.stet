// A game that changes bowler by the old count does so inside a new over, once the two counts are
// out of step. This finds the deliveries that put them out of step, and so made that over shared.
import ./cause { Cause, applies }
import ./replay { Ball }

pub type Takeovers {
  balls: [Ball],
  miscounted: List<Size>,   // the positions of those that only one scorer counts toward the over
  by_over: Map<Int, Span>,  // which of those are behind the takeovers in each new over
}
  claim every over, span in @by_over { is_span_behind(@balls, @miscounted, span, over) }

data Span { first: Size, end: Size }

pub fn Takeovers.of(balls: [Ball]) -> Takeovers {
  claim result.balls == balls

  var miscounted = List<Size>(), by_over = Map<Int, Span>(), first: Size = 0
  for at, ball in balls {
    invariant every index in first..miscounted.size { is_unsettled(balls, miscounted[index], at) }

    if applies(:counted, ball) { miscounted.push(at) }
    if not ball.ends_old_team_over { continue }
    if ball.new_effect.ends_over {
      first = miscounted.size
    } else if balls.get(at + 1) is some(next) and next.delivery.bowler != ball.delivery.bowler {
      by_over[ball.over()] = Span { first, end: miscounted.size }
    }
  }

  Takeovers { balls, miscounted, by_over }
}

// The deliveries behind the takeovers in the overs of the balls that are already listed.
pub fn Takeovers.causes(self, listed: [Cause]) -> List<Cause> {
  // **A ball is only added if it's miscounted, and is behind a takeover in a listed ball's over.**
  claim every cause in result { is_fair_addition(cause, @balls, listed) }

  // Spans that overlap begin at the same place, so only the longest is needed.
  var ends = Map<Size, Size>()
  for cause in listed {
    invariant every first, end in ends {
      any own in listed {
        is_span_behind(@balls, @miscounted, Span { first, end }, own.ball.balls_before / 6)
      }
    }

    span = @by_over.get(cause.ball.over()) else continue
    if span.end > (ends.get(span.first) else 0) { ends[span.first] = span.end }
  }

  var causes = List<Cause>()
  for first, end in ends {
    for index in first..end {
      causes.push(Cause { ball: @balls[@miscounted[index]], reasons: [:counted] })
    }
  }

  causes
}

spec fn is_fair_addition(cause: Cause, balls: [Ball], listed: [Cause]) -> Bool {
  cause.reasons is [:counted] and any at in 0..balls.size {
    cause.ball == balls[at]
      and any own in listed { is_behind(balls, at, own.ball.balls_before / 6) }
  }
}

spec fn is_span_behind(balls: [Ball], miscounted: [Size], span: Span, over: Int) -> Bool {
  span.end <= miscounted.size
    and every index in span.first..span.end { is_behind(balls, miscounted[index], over) }
}

// The ball is miscounted, and still unsettled when a bowler takes over by the old count in `over`.
spec fn is_behind(balls: [Ball], at: Int, over: Int) -> Bool {
  any takeover in 1..balls.size {
    last = balls[takeover - 1]
    is_unsettled(balls, at, takeover)
      and last.ends_old_team_over
      and last.balls_before / 6 == over
      and last.delivery.bowler != balls[takeover].delivery.bowler
  }
}

// Only one scorer counts the ball, and they end no over together from there until `end`.
spec fn is_unsettled(balls: [Ball], at: Int, end: Int) -> Bool {
  0 <= at < end <= balls.size
    and balls[at].old_effect.advances_over != balls[at].new_effect.advances_over
    and every later in at..end {
      not (balls[later].ends_old_team_over and balls[later].new_effect.ends_over)
    }
}
