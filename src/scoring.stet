// Scores an innings from its deliveries, as the table says.
import ./counting { Rule, Table }
import ./delivery { Delivery }
import ./figures { Batting, Bowling, Effect, balls_per_over }

// The players are in the order that they first appeared.
pub type Card {
  pub readonly total: Int = 0,
  pub readonly extras: Int = 0,
  pub readonly balls: Int = 0,
  pub readonly batters: Map<Text, Batting> = Map(),
  pub readonly bowlers: Map<Text, Bowling> = Map(),
  pub readonly effects: List<Effect> = [],  // one for each delivery
  over: Over = :not_started,
}
  // **Batters' runs plus extras always equal the team's total.**
  claim @batters.values().sum(batting => batting.runs) + @extras == @total

  // Every ball of the innings is in some bowler's figures.
  claim @bowlers.values().sum(bowling => bowling.balls) == @balls

// A maiden is a whole over by one bowler that costs them no runs.
type Over = not_started | maiden_so_far(bowler: Text) | not_a_maiden

fn Over.after(self, bowler: Str, conceded: Int) -> Over {
  can_be_maiden = match self {
    :not_started => true
    :maiden_so_far(starter) => starter == bowler
    :not_a_maiden => false
  }

  if can_be_maiden and conceded == 0 { :maiden_so_far(bowler) } else { :not_a_maiden }
}

pub fn Card.batting(self, player: Str) -> Batting { @batters.get(player) else Batting {} }
pub fn Card.bowling(self, player: Str) -> Bowling { @bowlers.get(player) else Bowling {} }
pub fn Card.wickets(self) -> Int { @batters.values().sum(batting => batting.outs) }

pub fn score(deliveries: [Delivery], counts: Table) -> Card {
  claim result.total == deliveries.sum(ball => ball.runs + counts.rule(ball.kind).penalty)

  // **A delivery that must be bowled again never advances the over,** and every other one does.
  claim result.balls == deliveries.count(ball => not counts.rule(ball.kind).is_bowled_again)
  claim every player: Text {
    result.bowling(player).balls == deliveries.count(
      ball => ball.bowler == player and not counts.rule(ball.kind).is_bowled_again
    )
  }

  // **A bowler is credited with a dismissal only when the table says so,** and always then.
  claim every player: Text {
    result.bowling(player).wickets == deliveries.count(
      ball => ball.bowler == player and is_bowlers_wicket(ball, counts.rule(ball.kind))
    )
  }

  // **Runs go to, and count against, the player that the table says.**
  claim every player: Text {
    result.batting(player).runs
      == deliveries.sum(ball => runs_due(player, ball, counts.rule(ball.kind)))
  }

  claim every player: Text {
    result.bowling(player).conceded
      == deliveries.sum(ball => charge_due(player, ball, counts.rule(ball.kind)))
  }

  var card = Card {}
  for ball in deliveries { card.record(ball, counts.rule(ball.kind)) }
  card
}

spec fn is_bowlers_wicket(ball: Delivery, rule: Rule) -> Bool {
  ball.wicket is some(wicket) and rule.bowler_wickets.has(wicket.how)
}

spec fn runs_due(player: Str, ball: Delivery, rule: Rule) -> Int {
  if ball.batter == player and rule.runs_to == :batter { ball.runs } else { 0 }
}

spec fn charge_due(player: Str, ball: Delivery, rule: Rule) -> Int {
  if ball.bowler != player or rule.bowler_concedes == :nothing { return 0 }
  rule.penalty + if rule.bowler_concedes == :all { ball.runs } else { 0 }
}

spec fn is_charged(
  player: Str,
  before: Bowling,
  after: Bowling,
  ball: Delivery,
  rule: Rule,
) -> Bool {
  if player != ball.bowler { return after == before }
  after.balls == before.balls + (if rule.is_bowled_again { 0 } else { 1 })
    and after.wickets == before.wickets + (if is_bowlers_wicket(ball, rule) { 1 } else { 0 })
    and after.conceded == before.conceded + charge_due(player, ball, rule)
}

fn Card.effect_of(self, ball: Delivery, rule: Rule) -> Effect {
  (runs, extras) = match rule.runs_to {
    :batter => (ball.runs, rule.penalty)
    :extras => (0, ball.runs + rule.penalty)
  }

  conceded = match rule.bowler_concedes {
    :all => ball.runs + rule.penalty
    :penalty => rule.penalty
    :nothing => 0
  }

  advances_over = not rule.is_bowled_again
  ends_over = advances_over and @balls % balls_per_over == balls_per_over - 1
  Effect {
    runs,
    extras,
    is_faced: rule.is_faced,
    advances_over,
    conceded,
    is_credited: ball.wicket is some(wicket) and rule.bowler_wickets.has(wicket.how),
    ends_over,
    ends_maiden: ends_over and @over.after(ball.bowler, conceded) is :maiden_so_far(_),
  }
}

fn Card.record(edit self, ball: Delivery, rule: Rule) {
  claim @total == old @total + ball.runs + rule.penalty
  claim @balls == old @balls + if rule.is_bowled_again { 0 } else { 1 }
  claim every player: Text {
    @batting(player).runs == (old self).batting(player).runs + runs_due(player, ball, rule)
  }

  claim every player: Text {
    is_charged(player, (old self).bowling(player), @bowling(player), ball, rule)
  }

  // Nobody loses runs, and no bowler pays for more than the team gained.
  claim every player: Text {
    @batting(player).runs >= (old self).batting(player).runs
      and 0
        <= @bowling(player).conceded - (old self).bowling(player).conceded
        <= @total - old @total
  }

  effect = @effect_of(ball, rule)
  @total += ball.runs + rule.penalty
  @extras += effect.extras
  if effect.advances_over { @balls += 1 }
  @over = if effect.ends_over { :not_started } else { @over.after(ball.bowler, effect.conceded) }

  edit batting = @batters.get_or_insert(ball.batter, Batting {})
  batting.runs += effect.runs
  if effect.is_faced { batting.balls += 1 }

  edit bowling = @bowlers.get_or_insert(ball.bowler, Bowling {})
  bowling.conceded += effect.conceded
  if effect.advances_over { bowling.balls += 1 }
  if effect.is_credited { bowling.wickets += 1 }
  if effect.ends_maiden { bowling.maidens += 1 }

  if ball.wicket is some(wicket) { @batters.get_or_insert(wicket.player, Batting {}).outs += 1 }
  @effects.push(effect)
}
