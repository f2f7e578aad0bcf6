// A game that changes bowler by the old count does so inside a new over, once the two counts are
// out of step. This finds the deliveries that put them out of step, and so made that over shared.
import ./cause { Cause, applies }
import ./replay { Ball }

pub type Takeovers {
  miscounted: List<Size>,  // the positions of the balls that only one scorer counts toward the over
  by_over: Map<Int, Span>,  // which of those are behind the takeovers in each new over
}

data Span { first: Size, end: Size }

pub fn Takeovers.of(balls: [Ball]) -> Takeovers {
  var miscounted = List<Size>(), by_over = Map<Int, Span>(), first: Size = 0
  for at, ball in balls {
    if applies(:counted, ball) { miscounted.push(at) }
    if not ball.ends_over_by_old_count { continue }
    if ball.after.ends_over {
      first = miscounted.size
    } else if balls.get(at + 1) is some(next) and next.delivery.bowler != ball.delivery.bowler {
      by_over[ball.over()] = Span { first, end: miscounted.size }
    }
  }

  Takeovers { miscounted, by_over }
}

// The deliveries behind the takeovers in the overs of the balls that are already listed.
pub fn Takeovers.causes(self, balls: [Ball], listed: [Cause]) -> List<Cause> {
  // Spans that overlap begin at the same place, so only the longest is needed.
  var ends = Map<Size, Size>()
  for cause in listed {
    span = @by_over.get(cause.ball.over()) else continue
    edit end = ends.get_or_insert(span.first, span.end)
    end = max(end, span.end)
  }

  var causes = List<Cause>()
  for first, end in ends {
    for at in @miscounted[first..end] {
      causes.push(Cause { ball: balls[at], reasons: [:counted] })
    }
  }

  causes
}
