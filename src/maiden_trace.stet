// Finds the bowlers whose maidens changed in an innings, and the balls that changed them.
import ./cause { Cause, Reason, applies, merge_by_ball }
import ./replay { Ball, Replay }
import ./takeovers { Takeovers }

pub data MaidenChange { player: Text, old_maidens: Int, new_maidens: Int }

pub fn maiden_changes(innings: Replay) -> List<MaidenChange> {
  innings.new_card.bowlers.filter_map((player, bowling) => {
    old_maidens = innings.old_card.players[player].maidens
    new_maidens = bowling.maidens
    if old_maidens == new_maidens { return none }
    MaidenChange { player, old_maidens, new_maidens }
  })
}

// A change doesn't come with its causes. One wide can be in every bowler's trace, so tracing the
// changes can take far longer than finding them.
pub type MaidenTracer {
  balls: [Ball],
  by_bowler: Map<Text, List<Size>>,  // the positions of each bowler's balls
  takeovers: Takeovers,
}

pub fn MaidenTracer.of(balls: [Ball]) -> MaidenTracer {
  var by_bowler = Map<Text, List<Size>>()
  for at, ball in balls { by_bowler.get_or_insert(ball.delivery.bowler, []).push(at) }
  MaidenTracer { balls, by_bowler, takeovers: Takeovers.of(balls) }
}

pub fn MaidenTracer.causes(self, change: MaidenChange) -> List<Cause> {
  own = maiden_causes(@by_bowler[change.player].map(at => @balls[at]))
  merge_by_ball(own + @takeovers.causes(own))
}

// Works back through one bowler's balls, from each that ends a maiden for only one of the scorers.
// The reason is either a run in that over, or a ball that put the two scorers' overs out of step,
// which can be any since they last started an over together.
fn maiden_causes(balls: [Ball]) -> List<Cause> {
  // **A ball is only blamed for what's true of it, on the way to a maiden that changed, and for
  // its runs only if its own over is a maiden for one of the scorers.**
  claim every cause in result {
    any at in 0..balls.size { is_fair_blame(cause, balls, at) }
  }

  var causes = List<Cause>(), is_tracing = false
  var is_in_old_maiden = false, new_maiden_over: Int? = none
  for at, ball in reverse balls {
    invariant if is_tracing { leads_to_changed_maiden(balls, at) }
    invariant if is_in_old_maiden { is_part_of_old_maiden(balls, at) }
    invariant if new_maiden_over is some(over) { is_new_maiden(balls, over) }
    invariant every cause in causes {
      any blamed in 0..balls.size { is_fair_blame(cause, balls, blamed) }
    }

    // The bowler's part of a new over can end before its sixth ball, if someone takes over.
    is_last_in_new_over = balls.get(at + 1)?.over() != ball.over()
    if ball.ends_old_bowler_over() and is_last_in_new_over { is_tracing = false }
    if ball.ends_old_bowler_over() { is_in_old_maiden = ball.old_effect.ends_maiden }
    if ball.new_effect.ends_maiden { new_maiden_over = ball.over() }
    if applies(:maiden, ball) { is_tracing = true }
    if not is_tracing { continue }

    var candidates: List<Reason> = [:counted, :shared_over, :maiden]
    if is_in_old_maiden or new_maiden_over == ball.over() { candidates.insert(0, :conceded) }
    if Cause.of(ball, candidates) is some(cause) { causes.push(cause) }
  }

  causes.reversed()
}

spec fn is_fair_blame(cause: Cause, balls: [Ball], at: Int) -> Bool {
  0 <= at < balls.size
    and cause.ball == balls[at]
    and not cause.reasons.is_empty()
    and (every reason in cause.reasons { applies(reason, balls[at]) })
    and leads_to_changed_maiden(balls, at)
    and (not cause.reasons.has(:conceded)
      or is_part_of_old_maiden(balls, at)
      or is_new_maiden(balls, balls[at].balls_before / 6))
}

// The scorers disagree about a maiden here or later, before they next start an over together.
spec fn leads_to_changed_maiden(balls: [Ball], at: Int) -> Bool {
  at >= 0 and any end in at..balls.size {
    balls[end].old_effect.ends_maiden != balls[end].new_effect.ends_maiden
      and every between in at..end {
        not balls[between].ends_old_bowler_over()
          or balls[between].balls_before / 6 == balls[between + 1].balls_before / 6
      }
  }
}

spec fn is_part_of_old_maiden(balls: [Ball], at: Int) -> Bool {
  at >= 0 and any end in at..balls.size {
    balls[end].old_effect.ends_maiden
      and every between in at..end { not balls[between].ends_old_bowler_over() }
  }
}

spec fn is_new_maiden(balls: [Ball], over: Int) -> Bool {
  any ball in balls {
    ball.new_effect.ends_maiden and ball.balls_before / 6 == over
  }
}
