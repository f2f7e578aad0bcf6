// Finds the maidens and the award that changed in one innings, and the balls that changed them.
import ./award { best_player }
import ./cause { Cause, Reason, applies }
import ./replay { Ball, Replay }

pub data MaidenChange { player: Text, before: Int, after: Int, causes: List<Cause> }
pub data AwardChange { before: Text, after: Text, causes: List<Cause> }

pub fn maiden_changes(innings: Replay) -> List<MaidenChange> {
  by_bowler = innings.balls.group_by(ball => ball.delivery.bowler)
  by_bowler.filter_map((player, balls) => maiden_change(innings, player, balls))
}

fn maiden_change(innings: Replay, player: Str, balls: [Ball]) -> MaidenChange? {
  before = innings.before.bowlers[player].maidens
  after = innings.after.bowling(player).maidens
  if before == after { return none }
  MaidenChange { player, before, after, causes: maiden_causes(balls) }
}

// Works back through one bowler's balls, from each that ends a maiden for only one of the scorers.
// The reason is either a run in that over, or a ball that put the two scorers' overs out of step,
// which can be any since they last ended an over together.
fn maiden_causes(balls: [Ball]) -> List<Cause> {
  var causes = List<Cause>(), is_tracing = false
  var is_in_old_maiden = false, new_maiden_over: Int? = none
  for ball in balls.reversed() {
    if ball.before.ends_over and ball.after.ends_over { is_tracing = false }
    if ball.before.ends_over { is_in_old_maiden = ball.before.ends_maiden }
    if ball.after.ends_maiden { new_maiden_over = ball.over() }
    if applies(:maiden, ball) { is_tracing = true }
    if not is_tracing { continue }

    var candidates: List<Reason> = [:counted, :shared_over, :maiden]
    if is_in_old_maiden or new_maiden_over == ball.over() { candidates.insert(0, :conceded) }
    if Cause.of(ball, candidates) is some(cause) { causes.push(cause) }
  }

  causes.reversed()
}

// Both scorers award the same points and break ties alike. So the award only moves if the old
// winner's points or the new winner's have changed.
pub fn award_change(innings: Replay) -> AwardChange? {
  before = try innings.before.best_player
  after = (try best_player(innings.after)).player
  if before == after { return none }

  var causes = points_causes(innings, before) + points_causes(innings, after)
  causes.sort_by(cause => cause.ball.delivery.line)
  AwardChange { before, after, causes: merge_by_ball(causes) }
}

fn points_causes(innings: Replay, player: Str) -> List<Cause> {
  var causes = innings.balls.filter_map(ball => {
    if ball.delivery.batter == player { return Cause.of(ball, [:runs]) }
    if ball.delivery.bowler == player { Cause.of(ball, [:credited]) } else { none }
  })

  for change in maiden_changes(innings) {
    if change.player == player { causes.extend(change.causes) }
  }

  causes
}

fn merge_by_ball(causes: [Cause]) -> List<Cause> {
  causes.chunks_by(cause => cause.ball.delivery.line).map(same_ball => Cause {
    ball: same_ball[0].ball,
    reasons: same_ball.flat_map(cause => cause.reasons),
  })
}
