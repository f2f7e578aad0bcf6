// Random tables, and random innings of kinds that the generator would never make.
import random
import ./counting { Charge, Recipient, Rule, Table }
import ./delivery { Delivery, Dismissal, Innings, Kind, Wicket }
import ./samples { standard_table }

// Half the time it's the standard table, and otherwise each row is random.
pub fn any_table(edit rng: random.Rng) -> Table {
  if rng.chance(0.5) { return standard_table() }
  var rules = List<Rule>()
  for kind in Kind.all {
    bowler_wickets = Dismissal.all.filter(_ => rng.chance(0.5))
    rules.push(Rule {
      kind,
      is_bowled_again: rng.chance(0.3),
      is_faced: rng.chance(0.7),
      penalty: if rng.chance(0.7) { 0 } else { rng.between(1, 2) },
      runs_to: Recipient.all[rng.below(2)],
      bowler_concedes: [Charge.all, Charge.penalty, Charge.nothing][rng.below(3)],
      bowler_wickets,
      other_wickets: Dismissal.all.filter(how => not bowler_wickets.has(how)),
    })
  }

  Table { rules }
}

// It's mostly dot balls, so that there are maidens, and the bowler can change at any time.
pub fn any_innings(edit rng: random.Rng, name: Str) -> Innings {
  var deliveries = List<Delivery>(), bowler = "Zed"
  for line in 0..rng.between(1, 60) {
    if rng.chance(0.06) { bowler = ["Zed", "Yan", "Xi"][rng.below(3)] }
    batter = ["Ann", "Bob"][rng.below(2)]
    kind = if rng.chance(0.8) { Kind.fair } else { Kind.all[rng.below(Kind.all.size)] }
    runs = if rng.chance(if kind == :fair { 0.9 } else { 0.5 }) { 0 } else { rng.between(1, 6) }
    how = Dismissal.all[rng.below(Dismissal.all.size)]
    player = if rng.chance(0.8) { batter } else { "Cy" }
    wicket = if rng.chance(0.04) { Wicket { how, player } } else { none }
    deliveries.push(Delivery { line, bowler, batter, kind, runs, wicket })
  }

  Innings { name, deliveries }
}

// The same deliveries as the old game would record them, with a new bowler after every six that
// aren't no-balls.
pub fn by_old_count(edit rng: random.Rng, innings: Innings) -> Innings {
  var deliveries = List<Delivery>(), counted = 0, turn = 0
  for ball in innings.deliveries {
    deliveries.push(Delivery { ..ball, bowler: ["Zed", "Yan", "Xi"][turn % 3] })
    if ball.kind is :no_ball | :no_ball_bye { continue }
    counted += 1
    if counted % 6 == 0 { turn += rng.between(1, 2) }
  }

  Innings { name: innings.name, deliveries }
}

// Its bowlers change either at any time or by the old count.
pub fn any_recorded_innings(edit rng: random.Rng, name: Str) -> Innings {
  innings = any_innings(edit rng, name)
  if rng.chance(0.5) { innings } else { by_old_count(edit rng, innings) }
}
