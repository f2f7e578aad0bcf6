// A slow model of which balls a change in maidens is traced to, written from NOTES.md. It mustn't
// share code with maiden_trace.stet or takeovers.stet.
import ./replay { Ball, Replay }

fn cut_after(balls: [Ball], is_last: fn(Ball) -> Bool) -> List<List<Ball>> {
  var parts: List<List<Ball>> = [[]]
  for ball in balls {
    parts[parts.size - 1].push(ball)
    if is_last(ball) { parts.push([]) }
  }

  parts
}

// Each line of one bowler's that NOTES.md says to list for a change in their maidens, and why.
fn model_own_causes(balls: [Ball]) -> Map<Int, Text> {
  var in_maidens = cut_after(balls, ball => ball.ends_old_bowler_over())
    .filter(over => over.any(ball => ball.old_effect.ends_maiden))
    .flat_map(over => over)

  for _, over in balls.group_by(ball => ball.balls_before / 6) {
    if over.any(ball => ball.new_effect.ends_maiden) { in_maidens.extend(over) }
  }

  var listed = Map<Int, Text>()
  last_balls = balls.chunks_by(ball => ball.balls_before / 6).map(over => over[over.size - 1])
  for spell in cut_after(balls, ball => ball.ends_old_bowler_over() and last_balls.has(ball)) {
    last = spell.find_last_where(ball => ball.old_effect.ends_maiden != ball.new_effect.ends_maiden)
      else continue
    for ball in spell[..last + 1] {
      var reasons = ""
      if ball.old_effect.conceded != ball.new_effect.conceded and in_maidens.has(ball) {
        reasons.add(" conceded")
      }

      if ball.old_effect.advances_over != ball.new_effect.advances_over { reasons.add(" counted") }
      if ball.is_in_shared_over { reasons.add(" shared_over") }
      if ball.old_effect.ends_maiden != ball.new_effect.ends_maiden { reasons.add(" maiden") }
      if not reasons.is_empty() { listed[ball.delivery.line] = reasons }
    }
  }

  listed
}

pub fn is_miscounted(ball: Ball) -> Bool {
  ball.old_effect.advances_over != ball.new_effect.advances_over
}

// The lines that NOTES.md adds to those, for the takeovers in their overs.
pub fn model_takeover_lines(replay: Replay, player: Str) -> Set<Int> {
  if replay.old_card.players.get(player)?.maidens == replay.new_card.bowlers.get(player)?.maidens {
    return Set()
  }

  balls = replay.balls
  own = model_own_causes(balls.filter(ball => ball.delivery.bowler == player))
  overs = balls.filter(ball => own.has(ball.delivery.line)).map(ball => ball.balls_before / 6)
  old_ends =
    balls.filter(ball => ball.old_effect.advances_over).chunks(6).filter_map(six => six.get(5))
  var lines = Set<Int>()
  for at in 1..balls.size {
    over = balls[at].balls_before / 6
    is_takeover = balls[at].delivery.bowler != balls[at - 1].delivery.bowler
      and balls[at - 1].balls_before / 6 == over
    if not (is_takeover and overs.has(over) and old_ends.has(balls[at - 1])) { continue }
    for ball in reverse balls[..at] {
      if ball.new_effect.ends_over and old_ends.has(ball) { break }
      if is_miscounted(ball) { lines.add(ball.delivery.line) }
    }
  }

  lines
}

pub fn model_maiden_causes(replay: Replay, player: Str) -> List<Text> {
  own = model_own_causes(replay.balls.filter(ball => ball.delivery.bowler == player))
  added = model_takeover_lines(replay, player)
  replay.balls.map(ball => ball.delivery.line).filter_map(line => {
    if own.get(line) is some(reasons) { return "{line}{reasons}" }
    if added.has(line) { "{line} counted" } else { none }
  })
}
