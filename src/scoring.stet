// Scores an innings from its deliveries, as the table says.
import ./counting { Rule, Table }
import ./delivery { Delivery }
import ./figures { Batting, Bowling }

// The players are in the order that they first appeared.
pub type Card {
  pub readonly total: Int = 0,
  pub readonly extras: Int = 0,
  pub readonly balls: Int = 0,
  pub readonly batters: Map<Text, Batting> = Map(),
  pub readonly bowlers: Map<Text, Bowling> = Map(),
}
  // **Batters' runs plus extras always equal the team's total.**
  claim @batters.values().sum(batting => batting.runs) + @extras == @total

  // Every ball of the innings is in some bowler's figures.
  claim @bowlers.values().sum(bowling => bowling.balls) == @balls

pub fn Card.batting(self, player: Str) -> Batting { @batters.get(player) else Batting {} }
pub fn Card.bowling(self, player: Str) -> Bowling { @bowlers.get(player) else Bowling {} }
pub fn Card.wickets(self) -> Int { @batters.values().sum(batting => batting.outs) }

pub fn score(deliveries: [Delivery], counts: Table) -> Card {
  claim result.total == deliveries.sum(ball => ball.runs + counts.rule(ball.kind).penalty)

  // **A delivery that must be bowled again never advances the over,** and every other one does.
  claim result.balls == deliveries.count(ball => not counts.rule(ball.kind).is_bowled_again)
  claim every player: Text {
    result.bowling(player).balls == deliveries.count(
      ball => ball.bowler == player and not counts.rule(ball.kind).is_bowled_again
    )
  }

  // **A bowler is credited with a dismissal only when the table says so,** and always then.
  claim every player: Text {
    result.bowling(player).wickets == deliveries.count(
      ball => ball.bowler == player and is_bowlers_wicket(ball, counts.rule(ball.kind))
    )
  }

  // **Runs go to, and count against, the player that the table says.**
  claim every player: Text {
    result.batting(player).runs
      == deliveries.sum(ball => runs_due(player, ball, counts.rule(ball.kind)))
  }

  claim every player: Text {
    result.bowling(player).conceded
      == deliveries.sum(ball => charge_due(player, ball, counts.rule(ball.kind)))
  }

  var card = Card {}
  for ball in deliveries { card.record(ball, counts.rule(ball.kind)) }
  card
}

spec fn is_bowlers_wicket(ball: Delivery, rule: Rule) -> Bool {
  ball.wicket is some(wicket) and rule.bowler_wickets.has(wicket.how)
}

spec fn runs_due(player: Str, ball: Delivery, rule: Rule) -> Int {
  if ball.batter == player and rule.runs_to == :batter { ball.runs } else { 0 }
}

spec fn charge_due(player: Str, ball: Delivery, rule: Rule) -> Int {
  if ball.bowler != player or rule.bowler_concedes == :nothing { return 0 }
  rule.penalty + if rule.bowler_concedes == :all { ball.runs } else { 0 }
}

// What one delivery adds to the team's, the batter's and the bowler's figures.
pub data Effect {
  runs: Int,
  extras: Int,
  is_faced: Bool,
  advances_over: Bool,
  conceded: Int,
  is_credited: Bool,
}

fn effect_of(ball: Delivery, rule: Rule) -> Effect {
  (runs, extras) = match rule.runs_to {
    :batter => (ball.runs, rule.penalty)
    :extras => (0, ball.runs + rule.penalty)
  }

  conceded = match rule.bowler_concedes {
    :all => ball.runs + rule.penalty
    :penalty => rule.penalty
    :nothing => 0
  }

  Effect {
    runs,
    extras,
    is_faced: rule.is_faced,
    advances_over: not rule.is_bowled_again,
    conceded,
    is_credited: ball.wicket is some(wicket) and rule.bowler_wickets.has(wicket.how),
  }
}

fn Card.record(edit self, ball: Delivery, rule: Rule) {
  // Nobody loses runs, and no bowler pays for more than the team gained.
  claim every player: Text {
    @batting(player).runs >= (old self).batting(player).runs
      and 0
        <= @bowling(player).conceded - (old self).bowling(player).conceded
        <= @total - old @total
  }

  effect = effect_of(ball, rule)
  @total += ball.runs + rule.penalty
  @extras += effect.extras
  if effect.advances_over { @balls += 1 }

  edit batting = @batters.get_or_insert(ball.batter, Batting {})
  batting.runs += effect.runs
  if effect.is_faced { batting.balls += 1 }

  edit bowling = @bowlers.get_or_insert(ball.bowler, Bowling {})
  bowling.conceded += effect.conceded
  if effect.advances_over { bowling.balls += 1 }
  if effect.is_credited { bowling.wickets += 1 }

  if ball.wicket is some(wicket) { @batters.get_or_insert(wicket.player, Batting {}).outs += 1 }
}
