// Scores an innings from its deliveries, as the table says.
part proofs/scoring

import ./counting { Rule, Table }
import ./delivery { Delivery, Dismissal }
import ./figures { Batting, Bowling, Effect, balls_per_over }

// The players are in the order that they first appeared.
pub type Card {
  pub readonly total: Int = 0,
  pub readonly extras: Int = 0,
  pub readonly balls: Int = 0,
  pub readonly batters: Map<Text, Batting> = Map(),
  pub readonly bowlers: Map<Text, Bowling> = Map(),
  pub readonly dismissals: Map<Text, HowOut> = Map(),  // for each batter who was out
  pub readonly effects: List<Effect> = [],             // one for each delivery
  over: Over = :not_started,
}
  // **Batters' runs plus extras always equal the team's total.**
  claim @batters.values().sum(batting => batting.runs) + @extras == @total

  // Every ball of the innings is in some bowler's figures.
  claim @bowlers.values().sum(bowling => bowling.balls) == @balls

  // A player has a dismissal exactly when they're among the batters and are counted as out.
  claim every player: Text {
    outs = @batters.get(player)?.outs else 0
    outs >= 0 and @dismissals.has(player) == (outs > 0)
  }

  // Nobody has more maidens than overs, even counting the balls so far of one that may become one.
  claim @balls >= 0 and every player: Text {
    6 * (@bowlers.get(player)?.maidens else 0)
        + (if @over.is_open_to(player) { @balls % 6 } else { 0 })
      <= (@bowlers.get(player)?.balls else 0)
  }

pub data HowOut {
  how: Dismissal,
  credited_to: Text?,  // the delivery's bowler, if the table gives them the wicket
}

// A maiden is a whole over by one bowler that costs them no runs.
type Over = not_started | maiden_so_far(bowler: Text) | not_a_maiden

// Whether the over could still be this player's maiden.
spec fn Over.is_open_to(self, player: Str) -> Bool {
  self is :not_started or (self is :maiden_so_far(bowler) and bowler == player)
}

fn Over.after(self, bowler: Str, conceded: Int) -> Over {
  can_be_maiden = match self {
    :not_started => true
    :maiden_so_far(starter) => starter == bowler
    :not_a_maiden => false
  }

  if can_be_maiden and conceded == 0 { :maiden_so_far(bowler) } else { :not_a_maiden }
}

pub fn Card.batting(self, player: Str) -> Batting { @batters.get(player) else Batting {} }
pub fn Card.bowling(self, player: Str) -> Bowling { @bowlers.get(player) else Bowling {} }
pub fn Card.wickets(self) -> Int { @batters.values().sum(batting => batting.outs) }

pub fn score(deliveries: [Delivery], counts: Table) -> Card {
  claim result.total == deliveries.sum(ball => ball.runs + counts.rule(ball.kind).penalty)

  // **A delivery that must be bowled again never advances the over,** and every other one does.
  claim result.balls == deliveries.count(ball => not counts.rule(ball.kind).is_bowled_again)
  claim every player: Text {
    result.bowling(player).balls == deliveries.count(
      ball => ball.bowler == player and not counts.rule(ball.kind).is_bowled_again
    )
  }

  // **An over ends on its sixth ball that counts,** and so never on one that's bowled again.
  claim result.effects.size == deliveries.size
  claim every at, ball in deliveries {
    result.effects[at].ends_over
      == (not counts.rule(ball.kind).is_bowled_again
        and balls_in(deliveries[..at], counts) % 6 == 5)
  }

  // **A bowler is credited with a dismissal only when the table says so,** and always then.
  claim every player: Text {
    result.bowling(player).wickets == deliveries.count(
      ball => ball.bowler == player and is_bowlers_wicket(ball, counts.rule(ball.kind))
    )
  }

  // **Runs go to, and count against, the player that the table says.**
  claim every player: Text {
    result.batting(player).runs
      == deliveries.sum(ball => runs_due(player, ball, counts.rule(ball.kind)))
  }

  claim every player: Text {
    result.bowling(player).conceded
      == deliveries.sum(ball => charge_due(player, ball, counts.rule(ball.kind)))
  }

  // **A bowler's maidens are the finished overs that they bowled alone, and conceded nothing in.**
  claim every player: Text {
    result.bowling(player).maidens == maidens_due(player, deliveries, counts)
  }

  // A batter faces the balls that the table says, and is out only when a delivery names them.
  claim every player: Text {
    result.batting(player).balls
      == deliveries.count(ball => ball.batter == player and counts.rule(ball.kind).is_faced)
  }

  claim every player: Text {
    result.batting(player).outs == deliveries.count(ball => dismisses(player, ball))
  }

  claim result.wickets() == deliveries.count(ball => ball.wicket is not none)

  // **Each wicket is beside the player who was out,** and nobody else has one.
  claim every player: Text {
    result.dismissals.has(player) == deliveries.any(ball => dismisses(player, ball))
  }

  claim every player: Text {
    if result.dismissals.get(player) is some(out) {
      deliveries.any(ball => is_how_out(out, player, ball, counts.rule(ball.kind)))
    }
  }

  // No bowler is named beside a batter while their own figures show no wicket.
  claim every player: Text {
    if result.dismissals.get(player)?.credited_to is some(bowler) {
      result.bowling(bowler).wickets > 0
    }
  }

  // What a trace says that a ball now does is what the table says.
  claim every at, ball in deliveries {
    is_effect_of(result.effects[at], ball, counts.rule(ball.kind))
  }

  claim every at, ball in deliveries {
    result.effects[at].ends_maiden
      == (result.effects[at].ends_over
        and is_clean(
          ball.bowler,
          balls_in(deliveries[..at], counts) / 6,
          deliveries[..at + 1],
          counts,
        ))
  }

  var card = Card {}
  for at, ball in deliveries {
    invariant card.balls == balls_in(deliveries[..at], counts)

    // The prover can find this by itself, but only by a long search.
    invariant every player: Text {
      card.bowling(player).balls == deliveries[..at].count(
        each => each.bowler == player and not counts.rule(each.kind).is_bowled_again
      )
    }

    // Likewise.
    invariant every player: Text {
      card.bowling(player).conceded
        == deliveries[..at].sum(each => charge_due(player, each, counts.rule(each.kind)))
    }

    // Likewise.
    invariant every player: Text {
      card.bowling(player).wickets == deliveries[..at].count(
        each => each.bowler == player and is_bowlers_wicket(each, counts.rule(each.kind))
      )
    }

    // The maidens so far are right, and `over` knows who can still have the next.
    invariant every player: Text {
      card.bowling(player).maidens == maidens_due(player, deliveries[..at], counts)
    }

    invariant every player: Text {
      card.over.is_open_to(player) == is_clean(player, card.balls / 6, deliveries[..at], counts)
    }

    prove every player: Text {
      maidens_follow(player, deliveries[..at], deliveries[..at + 1], ball, counts)
    } by {
      one_more_ball(player, deliveries[..at], deliveries[..at + 1], ball, counts)
    }

    proof joins_its_over(
      ball.bowler,
      card.balls / 6,
      deliveries[..at],
      deliveries[..at + 1],
      ball,
      counts,
    )
    card.record(ball, counts.rule(ball.kind))
  }

  card
}

pub spec fn balls_in(deliveries: [Delivery], counts: Table) -> Int {
  deliveries.count(ball => not counts.rule(ball.kind).is_bowled_again)
}

spec fn is_free(player: Str, ball: Delivery, rule: Rule) -> Bool {
  ball.bowler == player and charge_due(player, ball, rule) == 0
}

// Overs are numbered from 0. A delivery that's bowled again is in the over of the ball after it.
spec fn is_clean(player: Str, over: Int, deliveries: [Delivery], counts: Table) -> Bool {
  every at, ball in deliveries {
    if balls_in(deliveries[..at], counts) / 6 == over {
      is_free(player, ball, counts.rule(ball.kind))
    }
  }
}

spec fn maidens_due(player: Str, deliveries: [Delivery], counts: Table) -> Int {
  range_list(0, balls_in(deliveries, counts) / 6)
    .count(over => is_clean(player, over, deliveries, counts))
}

spec fn is_bowlers_wicket(ball: Delivery, rule: Rule) -> Bool {
  ball.wicket is some(wicket) and rule.bowler_wickets.has(wicket.how)
}

spec fn runs_due(player: Str, ball: Delivery, rule: Rule) -> Int {
  if ball.batter == player and rule.runs_to == :batter { ball.runs } else { 0 }
}

spec fn charge_due(player: Str, ball: Delivery, rule: Rule) -> Int {
  if ball.bowler != player or rule.bowler_concedes == :nothing { return 0 }
  rule.penalty + if rule.bowler_concedes == :all { ball.runs } else { 0 }
}

spec fn dismisses(player: Str, ball: Delivery) -> Bool {
  ball.wicket is some(wicket) and wicket.player == player
}

// The bowler is that delivery's, and is named exactly when the table gives them the wicket.
spec fn is_how_out(out: HowOut, player: Str, ball: Delivery, rule: Rule) -> Bool {
  ball.wicket is some(wicket)
    and wicket.player == player
    and out.how == wicket.how
    and (out.credited_to is not none) == is_bowlers_wicket(ball, rule)
    and (out.credited_to is none or out.credited_to == ball.bowler)
}

spec fn is_effect_of(effect: Effect, ball: Delivery, rule: Rule) -> Bool {
  effect.runs == runs_due(ball.batter, ball, rule)
    and effect.runs + effect.extras == ball.runs + rule.penalty
    and effect.conceded == charge_due(ball.bowler, ball, rule)
    and effect.is_faced == rule.is_faced
    and effect.advances_over != rule.is_bowled_again
    and effect.is_credited == is_bowlers_wicket(ball, rule)
}

spec fn is_charged(
  player: Str,
  before: Bowling,
  after: Bowling,
  ball: Delivery,
  rule: Rule,
) -> Bool {
  if player != ball.bowler { return after == before }
  after.balls == before.balls + (if rule.is_bowled_again { 0 } else { 1 })
    and after.wickets == before.wickets + (if is_bowlers_wicket(ball, rule) { 1 } else { 0 })
    and after.conceded == before.conceded + charge_due(player, ball, rule)
}

fn Card.effect_of(self, ball: Delivery, rule: Rule) -> Effect {
  (runs, extras) = match rule.runs_to {
    :batter => (ball.runs, rule.penalty)
    :extras => (0, ball.runs + rule.penalty)
  }

  conceded = match rule.bowler_concedes {
    :all => ball.runs + rule.penalty
    :penalty => rule.penalty
    :nothing => 0
  }

  advances_over = not rule.is_bowled_again
  ends_over = advances_over and @balls % balls_per_over == balls_per_over - 1
  Effect {
    runs,
    extras,
    is_faced: rule.is_faced,
    advances_over,
    conceded,
    is_credited: ball.wicket is some(wicket) and rule.bowler_wickets.has(wicket.how),
    ends_over,
    ends_maiden: ends_over and @over.after(ball.bowler, conceded) is :maiden_so_far(_),
  }
}

fn Card.record(edit self, ball: Delivery, rule: Rule) {
  claim @total == old @total + ball.runs + rule.penalty
  claim @balls == old @balls + if rule.is_bowled_again { 0 } else { 1 }
  claim every player: Text {
    @batting(player).runs == (old self).batting(player).runs + runs_due(player, ball, rule)
  }

  claim every player: Text {
    @batting(player).balls
        == (old self).batting(player).balls
          + (if ball.batter == player and rule.is_faced { 1 } else { 0 })
      and @batting(player).outs
        == (old self).batting(player).outs + (if dismisses(player, ball) { 1 } else { 0 })
  }

  claim @batters.values().sum(batting => batting.outs)
    == (old @batters).values().sum(batting => batting.outs)
      + if ball.wicket is none { 0 } else { 1 }
  claim every player: Text {
    is_charged(player, (old self).bowling(player), @bowling(player), ball, rule)
  }

  claim every player: Text {
    if dismisses(player, ball) {
      @dismissals.get(player) is some(out) and is_how_out(out, player, ball, rule)
    } else {
      @dismissals.get(player) == (old @dismissals).get(player)
    }
  }

  // An over ends on its sixth ball, and is then a maiden for whoever it was still open to.
  claim @effects.size == (old @effects).size + 1 and (old @effects).is_prefix_of(@effects)
  claim @effects.last() is some(added)
    and is_effect_of(added, ball, rule)
    and added.ends_over == (not rule.is_bowled_again and old @balls % 6 == 5)
    and added.ends_maiden
      == (added.ends_over
        and (old @over).is_open_to(ball.bowler)
        and is_free(ball.bowler, ball, rule))

  claim every player: Text {
    stays_clean = (old @over).is_open_to(player) and is_free(player, ball, rule)
    ends_over = not rule.is_bowled_again and old @balls % 6 == 5
    @over.is_open_to(player) == (ends_over or stays_clean)
      and @bowling(player).maidens
        == (old self).bowling(player).maidens + if ends_over and stays_clean { 1 } else { 0 }
  }

  // Nobody loses runs, and no bowler pays for more than the team gained.
  claim every player: Text {
    @batting(player).runs >= (old self).batting(player).runs
      and 0
        <= @bowling(player).conceded - (old self).bowling(player).conceded
        <= @total - old @total
  }

  effect = @effect_of(ball, rule)
  @total += ball.runs + rule.penalty
  @extras += effect.extras
  if effect.advances_over { @balls += 1 }
  @over = if effect.ends_over { :not_started } else { @over.after(ball.bowler, effect.conceded) }

  edit batting = @batters.get_or_insert(ball.batter, Batting {})
  batting.runs += effect.runs
  if effect.is_faced { batting.balls += 1 }

  edit bowling = @bowlers.get_or_insert(ball.bowler, Bowling {})
  bowling.conceded += effect.conceded
  if effect.advances_over { bowling.balls += 1 }
  if effect.is_credited { bowling.wickets += 1 }
  if effect.ends_maiden { bowling.maidens += 1 }

  if ball.wicket is some(wicket) {
    @batters.get_or_insert(wicket.player, Batting {}).outs += 1
    credited_to = if effect.is_credited { ball.bowler } else { none }
    @dismissals[wicket.player] = HowOut { how: wicket.how, credited_to }
  }

  @effects.push(effect)
}
