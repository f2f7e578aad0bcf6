// What the tests of averages, maidens and awards all ask of a trace.
import ./cause { Cause, Reason }

pub fn one_if(condition: Bool) -> Int {
  if condition { 1 } else { 0 }
}

// How much the balls that are listed for this reason add to the old figure.
pub fn shift(causes: [Cause], reason: Reason) -> Int {
  causes.filter(cause => cause.reasons.has(reason)).sum(cause => {
    old_effect = cause.ball.old_effect
    new_effect = cause.ball.new_effect
    match reason {
      :runs => new_effect.runs - old_effect.runs
      :conceded => new_effect.conceded - old_effect.conceded
      :faced => one_if(new_effect.is_faced) - one_if(old_effect.is_faced)
      :counted => one_if(new_effect.advances_over) - one_if(old_effect.advances_over)
      :credited => one_if(new_effect.is_credited) - one_if(old_effect.is_credited)
      :maiden => one_if(new_effect.ends_maiden) - one_if(old_effect.ends_maiden)
      :tenth => 1
      :shared_over => 0
    }
  })
}

// Whether the reason is a real difference, in a figure of this player's.
pub fn moves_figure(player: Str, cause: Cause, reason: Reason) -> Bool {
  ball = cause.ball
  owner = if reason is :runs | :faced { ball.delivery.batter } else { ball.delivery.bowler }
  owner == player
    and (shift([cause], reason) != 0 or (reason == :shared_over and ball.is_in_shared_over))
}

pub fn lists_each_ball_once(causes: [Cause]) -> Bool {
  places = causes.map(cause => (cause.ball.innings, cause.ball.delivery.line))
  places.is_sorted()
    and Set.of(places).size == places.size
    and causes.all(cause => not cause.reasons.is_empty())
    and causes.all(
      cause => Set.of(cause.reasons.map(reason => reason.name)).size == cause.reasons.size
    )
}
