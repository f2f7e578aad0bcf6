// Finds an innings' or a match's award that changed, and the balls that changed it.
import ./award { Award, best_in_total, best_player, bowling_points, player_of_the_match }
import ./cause { Cause, merge_by_ball }
import ./maiden_trace { MaidenTracer, maiden_changes }
import ./replay { OldCard, Replay }

pub data AwardChange { old_winner: Text, new_winner: Text, causes: List<Cause> }

// Both scorers award the same points and break ties alike. So the award only moves if the old
// winner's points or the new winner's have changed.
pub fn award_change(innings: Replay) -> AwardChange? {
  old_winner = innings.old_card.best_player else panic("an innings has a delivery")
  new_winner = best_player(innings.new_card)?.player else panic("an innings has a delivery")
  trace_award(old_winner, new_winner, player => points_causes(innings, player))
}

// The old code has no award for a match, so its player is picked from its two cards by the new
// rule.
pub fn match_award_change(first: Replay, second: Replay) -> AwardChange? {
  old_winner = best_in_total(old_points(first.old_card) + old_points(second.old_card))?.player
    else panic("an innings has a delivery")
  new_winner = player_of_the_match(first.new_card, second.new_card)?.player
    else panic("an innings has a delivery")
  trace_award(
    old_winner,
    new_winner,
    player => points_causes(first, player) + points_causes(second, player),
  )
}

fn old_points(card: OldCard) -> List<Award> {
  card.players.map((player, figures) => Award {
    player,
    points: figures.runs + bowling_points(figures.maidens, figures.wickets),
  })
}

fn trace_award(
  old_winner: Str,
  new_winner: Str,
  causes_for: fn(Str) -> List<Cause>,
) -> AwardChange? {
  if old_winner == new_winner { return none }
  causes = merge_by_ball(causes_for(old_winner) + causes_for(new_winner))
  AwardChange { old_winner, new_winner, causes }
}

fn points_causes(innings: Replay, player: Str) -> List<Cause> {
  var causes = innings.balls.filter_map(ball => {
    if ball.delivery.batter == player { return Cause.of(ball, [:runs]) }
    if ball.delivery.bowler == player { Cause.of(ball, [:credited]) } else { none }
  })

  if maiden_changes(innings).first_where(change => change.player == player) is some(maidens) {
    causes.append(MaidenTracer.of(innings.balls).causes(maidens))
  }

  causes
}
