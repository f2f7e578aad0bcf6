// Scores an innings with both the old code and the new, and lines the two up ball by ball.
import ./counting { Table }
import ./delivery { Delivery, Innings }
import ./figures { Effect, balls_per_over }
import ./old_scorecard { NumberedBall, OldFigures, OldScorecard }
import ./scoring { Card }

// A delivery, and what each scorer made of it.
pub data Ball {
  innings: Text,
  delivery: Delivery,
  balls_before: Int,  // in the innings, by the new count
  old_effect: Effect,
  new_effect: Effect,
  is_in_shared_over: Bool = false,

  // The old code counts the team's balls in sixes, whoever bowled them, and this is a sixth.
  ends_old_team_over: Bool = false,

  // It's one of the .3 in a bowler's old 4.3 overs, which the old averages take for three tenths.
  was_a_tenth: Bool = false,
}

pub fn Ball.over(self) -> Int { @balls_before / balls_per_over }

// The old code also counts each bowler's own balls in sixes, and takes its maidens from those.
pub fn Ball.ends_old_bowler_over(self) -> Bool { @old_effect.ends_over }

// As in a commentary, the first over runs from 0.1 to 0.6.
pub fn Ball.number(self) -> Text { "{@over()}.{@balls_before % balls_per_over + 1}" }

// The old scorer's card, with the players' names put back.
pub data OldCard {
  total: Int,
  extras: Int,
  overs: Int,                      // without its point
  players: Map<Text, OldFigures>,  // each is a batter or a bowler, and never both
  best_player: Text?,
}

pub data Replay { name: Text, old_card: OldCard, new_card: Card, balls: List<Ball> }

pub fn Replay.of(innings: Innings, counts: Table) -> Replay {
  new_card = scoring.score(innings.deliveries, counts)

  // The batters go first on the old card, so that it breaks a tie for an award as the new one does.
  names = new_card.batters.keys() + new_card.bowlers.keys()
  (old_card, old_effects) = score_with_old_code(innings.deliveries, names)

  var balls = List<Ball>(), balls_before = 0
  for at, delivery in innings.deliveries {
    balls.push(Ball {
      innings: innings.name,
      delivery,
      balls_before,
      old_effect: old_effects[at],
      new_effect: new_card.effects[at],
    })

    if new_card.effects[at].advances_over { balls_before += 1 }
  }

  mark_shared_overs(edit balls)
  mark_old_team_overs(edit balls)
  mark_tenths(edit balls)
  Replay { name: innings.name, old_card, new_card, balls }
}

fn score_with_old_code(deliveries: [Delivery], names: [Text]) -> (OldCard, List<Effect>) {
  var ids = Map<Text, Size>()
  for id, name in names { ids[name] = id }
  balls = deliveries.map(delivery => NumberedBall {
    bowler: ids[delivery.bowler],
    batter: ids[delivery.batter],
    out: delivery.wicket.map(wicket => ids[wicket.player]),
    kind: delivery.kind,
    runs: delivery.runs,
  })

  card = OldScorecard.score(names.size, balls)
  old_card = OldCard {
    total: card.total,
    extras: card.extras,
    overs: card.overs,
    players: Map.of(names, name => (name, card.players[ids[name]])),
    best_player: card.best_player.map(id => names[id]),
  }

  (old_card, card.effects)
}

fn mark_shared_overs(edit balls: [Ball]) {
  var shared = Set<Int>()
  for at in 1..balls.size {
    if balls[at].over() == balls[at - 1].over()
        and balls[at].delivery.bowler != balls[at - 1].delivery.bowler {
      shared.add(balls[at].over())
    }
  }

  for edit ball in balls { ball.is_in_shared_over = shared.has(ball.over()) }
}

fn mark_old_team_overs(edit balls: [Ball]) {
  var counted = 0
  for edit ball in balls {
    if not ball.old_effect.advances_over { continue }
    counted += 1
    ball.ends_old_team_over = counted % balls_per_over == 0
  }
}

// Marks the balls that the old code counted after each bowler's last whole over.
fn mark_tenths(edit balls: [Ball]) {
  var finished = Set<Text>()
  for at in reverse 0..balls.size {
    edit ball = balls[at]
    if ball.ends_old_bowler_over() { finished.add(ball.delivery.bowler) }
    ball.was_a_tenth = ball.old_effect.advances_over and not finished.has(ball.delivery.bowler)
  }
}
