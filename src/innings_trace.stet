// Finds the maidens and the awards that changed in an innings or a match, and the balls that
// changed them.
import ./award { Award, best_in_total, best_player, bowling_points, player_of_the_match }
import ./cause { Cause, Reason, applies }
import ./replay { Ball, OldCard, Replay }
import ./takeovers { Takeovers }

pub data MaidenChange { player: Text, before: Int, after: Int, causes: List<Cause> }
pub data AwardChange { before: Text, after: Text, causes: List<Cause> }

pub fn maiden_changes(innings: Replay) -> List<MaidenChange> {
  takeovers = Takeovers.of(innings.balls)
  by_bowler = innings.balls.group_by(ball => ball.delivery.bowler)
  by_bowler.filter_map((player, balls) => maiden_change(innings, takeovers, player, balls))
}

// One wide can be in every bowler's trace, so tracing can take far longer than counting.
pub fn count_maiden_changes(innings: Replay) -> Int {
  innings.before.bowlers.count(
    (player, figures) => figures.maidens != innings.after.bowling(player).maidens
  )
}

fn maiden_change(
  innings: Replay,
  takeovers: Takeovers,
  player: Str,
  balls: [Ball],
) -> MaidenChange? {
  before = innings.before.bowlers[player].maidens
  after = innings.after.bowling(player).maidens
  if before == after { return none }

  own = maiden_causes(balls)
  causes = merge_by_ball(own + takeovers.causes(own))
  MaidenChange { player, before, after, causes }
}

// Works back through one bowler's balls, from each that ends a maiden for only one of the scorers.
// The reason is either a run in that over, or a ball that put the two scorers' overs out of step,
// which can be any since they last started an over together.
fn maiden_causes(balls: [Ball]) -> List<Cause> {
  // **A ball is only blamed for what's true of it, on the way to a maiden that changed, and for
  // its runs only if its own over is a maiden for one of the scorers.**
  claim every cause in result {
    any at in 0..balls.size { is_fair_blame(cause, balls, at) }
  }

  var causes = List<Cause>(), is_tracing = false
  var is_in_old_maiden = false, new_maiden_over: Int? = none
  for at, ball in reverse balls {
    invariant if is_tracing { leads_to_changed_maiden(balls, at) }
    invariant if is_in_old_maiden { is_part_of_old_maiden(balls, at) }
    invariant if new_maiden_over is some(over) { is_new_maiden(balls, over) }
    invariant every cause in causes {
      any blamed in 0..balls.size { is_fair_blame(cause, balls, blamed) }
    }

    // The bowler's part of a new over can end before its sixth ball, if someone takes over.
    is_last_in_new_over = balls.get(at + 1)?.over() != ball.over()
    if ball.before.ends_over and is_last_in_new_over { is_tracing = false }
    if ball.before.ends_over { is_in_old_maiden = ball.before.ends_maiden }
    if ball.after.ends_maiden { new_maiden_over = ball.over() }
    if applies(:maiden, ball) { is_tracing = true }
    if not is_tracing { continue }

    var candidates: List<Reason> = [:counted, :shared_over, :maiden]
    if is_in_old_maiden or new_maiden_over == ball.over() { candidates.insert(0, :conceded) }
    if Cause.of(ball, candidates) is some(cause) { causes.push(cause) }
  }

  causes.reversed()
}

spec fn is_fair_blame(cause: Cause, balls: [Ball], at: Int) -> Bool {
  0 <= at < balls.size
    and cause.ball == balls[at]
    and not cause.reasons.is_empty()
    and (every reason in cause.reasons { applies(reason, balls[at]) })
    and leads_to_changed_maiden(balls, at)
    and (not cause.reasons.has(:conceded)
      or is_part_of_old_maiden(balls, at)
      or is_new_maiden(balls, balls[at].balls_before / 6))
}

// The scorers disagree about a maiden here or later, before they next start an over together.
spec fn leads_to_changed_maiden(balls: [Ball], at: Int) -> Bool {
  at >= 0 and any end in at..balls.size {
    balls[end].before.ends_maiden != balls[end].after.ends_maiden and every between in at..end {
      not balls[between].before.ends_over
        or balls[between].balls_before / 6 == balls[between + 1].balls_before / 6
    }
  }
}

spec fn is_part_of_old_maiden(balls: [Ball], at: Int) -> Bool {
  at >= 0 and any end in at..balls.size {
    balls[end].before.ends_maiden
      and every between in at..end { not balls[between].before.ends_over }
  }
}

spec fn is_new_maiden(balls: [Ball], over: Int) -> Bool {
  any ball in balls { ball.after.ends_maiden and ball.balls_before / 6 == over }
}

// Both scorers award the same points and break ties alike. So the award only moves if the old
// winner's points or the new winner's have changed.
pub fn award_change(innings: Replay) -> AwardChange? {
  before = innings.before.best_player else panic("an innings has a delivery")
  after = best_player(innings.after)?.player else panic("an innings has a delivery")
  trace_award(before, after, player => points_causes(innings, player))
}

// The old code has no award for a match, so its player is picked from its two cards by the new
// rule.
pub fn match_award_change(first: Replay, second: Replay) -> AwardChange? {
  before = best_in_total(old_points(first.before) + old_points(second.before))?.player
    else panic("an innings has a delivery")
  after =
    player_of_the_match(first.after, second.after)?.player else panic("an innings has a delivery")
  trace_award(before, after, player => points_causes(first, player) + points_causes(second, player))
}

fn old_points(card: OldCard) -> List<Award> {
  batters = card.batters.map((player, figures) => Award { player, points: figures.runs })
  bowlers = card.bowlers.map((player, figures) => Award {
    player,
    points: bowling_points(figures.maidens, figures.wickets),
  })

  batters + bowlers
}

fn trace_award(before: Str, after: Str, causes_for: fn(Str) -> List<Cause>) -> AwardChange? {
  if before == after { return none }
  AwardChange { before, after, causes: merge_by_ball(causes_for(before) + causes_for(after)) }
}

fn points_causes(innings: Replay, player: Str) -> List<Cause> {
  var causes = innings.balls.filter_map(ball => {
    if ball.delivery.batter == player { return Cause.of(ball, [:runs]) }
    if ball.delivery.bowler == player { Cause.of(ball, [:credited]) } else { none }
  })

  if not innings.before.bowlers.has(player) { return causes }

  bowled = innings.balls.filter(ball => ball.delivery.bowler == player)
  if maiden_change(innings, Takeovers.of(innings.balls), player, bowled) is some(change) {
    causes.extend(change.causes)
  }

  causes
}

// Puts a trace in line order, with each ball once and each of its reasons once.
fn merge_by_ball(take causes: List<Cause>) -> List<Cause> {
  causes.sort_by(cause => cause.ball.delivery.line)
  causes.chunks_by(cause => cause.ball.delivery.line).map(same_ball => {
    var reasons = List<Reason>()
    for cause in same_ball {
      for reason in cause.reasons { reasons.push_unique(reason) }
    }

    Cause { ball: same_ball[0].ball, reasons }
  })
}
