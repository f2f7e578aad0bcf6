import random
import ./drawn { any_innings, any_table }
import ./samples { card_of, deliveries, dots, standard_csv }

test "a wide is an extra that the bowler pays for, and is neither bowled nor faced" {
  card = card_of(["Zed,Ann,wide,4,,"])
  expect (card.total, card.extras, card.balls) == (5, 5, 0)
  expect card.batting("Ann") == Batting {}
  expect card.bowling("Zed") == Bowling { conceded: 5 }
}

test "runs off the bat from a no-ball are the batter's, and byes from one are nobody's" {
  card = card_of(["Zed,Ann,no_ball,6,,", "Zed,Ann,no_ball_bye,2,,"])
  expect (card.total, card.extras, card.balls) == (10, 4, 0)
  expect card.batting("Ann") == Batting { runs: 6, balls: 2 }
  expect card.bowling("Zed") == Bowling { conceded: 8 }
}

test "byes and leg byes don't count against the bowler" {
  card = card_of(["Zed,Ann,bye,4,,", "Zed,Ann,leg_bye,1,,"])
  expect (card.total, card.extras, card.balls) == (5, 5, 2)
  expect card.batting("Ann") == Batting { balls: 2 }
  expect card.bowling("Zed") == Bowling { balls: 2 }
}

test "a stumping off a wide is the bowler's wicket, and a run-out isn't" {
  card = card_of(["Zed,Ann,fair,1,run_out,Bob", "Zed,Ann,wide,0,stumped,"])
  expect card.wickets() == 2
  expect card.batting("Ann") == Batting { runs: 1, balls: 1, outs: 1 }
  expect card.batting("Bob") == Batting { outs: 1 }
  expect card.bowling("Zed") == Bowling { balls: 1, conceded: 2, wickets: 1 }
}

test "the card keeps how each batter was out, and whose wicket it was" {
  card = card_of(["Zed,Ann,fair,1,run_out,Bob", "Yan,Ann,wide,0,stumped,", "Zed,Cy,fair,0,,"])
  expect card.dismissals.keys() == ["Bob", "Ann"]
  expect card.dismissals["Bob"] == HowOut { how: :run_out, credited_to: none }
  expect card.dismissals["Ann"] == HowOut { how: :stumped, credited_to: "Yan" }
}

test "another table gives other figures" {
  // In many junior leagues, a wide is worth two runs and isn't bowled again.
  junior = Table.parse(
    standard_csv.replace(
      "wide,yes,no,1,extras,all,stumped hit_wicket,",
      "wide,no,yes,2,batter,penalty,,stumped ",
    )
  )
  card = score(deliveries(["Zed,Ann,wide,1,stumped,"]), junior)
  expect (card.total, card.extras, card.balls) == (3, 2, 1)
  expect card.batting("Ann") == Batting { runs: 1, balls: 1, outs: 1 }
  expect card.bowling("Zed") == Bowling { balls: 1, conceded: 2 }
  expect card.dismissals["Ann"] == HowOut { how: :stumped, credited_to: none }
}

fn maidens(rows: [Text]) -> List<Int> { card_of(rows).bowlers.map((_, bowling) => bowling.maidens) }

test "a maiden is a whole over that costs its bowler nothing" {
  expect maidens(dots(5)) == [0]
  expect maidens(dots(6)) == [1]
  expect maidens(dots(5) + ["Zed,Ann,leg_bye,4,,"]) == [1]
  expect maidens(dots(5) + ["Zed,Ann,fair,1,,"] + dots(6)) == [1]
  expect maidens(dots(6) + ["Zed,Ann,wide,0,,"] + dots(6)) == [1]
}

test "an over that two bowlers share is nobody's maiden" {
  expect maidens(dots(3) + dots(3, "Yan")) == [0, 0]
  expect maidens(dots(2) + dots(1, "Yan") + dots(3)) == [0, 0]
  expect maidens(dots(3) + dots(9, "Yan")) == [0, 1]
}

// Cuts the innings into overs, and looks at each whole one.
fn model_maidens(player: Str, deliveries: [Delivery], counts: Table) -> Int {
  var maidens = 0, over = List<Delivery>()
  for ball in deliveries {
    over.push(ball)
    if over.count(each => not counts.rule(each.kind).is_bowled_again) < 6 { continue }
    if over.all(each => each.bowler == player and costs_nothing(each, counts.rule(each.kind))) {
      maidens += 1
    }

    over.clear()
  }

  maidens
}

fn costs_nothing(ball: Delivery, rule: Rule) -> Bool {
  rule.bowler_concedes == :nothing
    or (rule.penalty == 0 and (rule.bowler_concedes == :penalty or ball.runs == 0))
}

test "maidens, balls faced and outs match a plain count" (seed: Int) {
  var rng = random.new(seed)
  counts = any_table(edit rng)
  deliveries = any_innings(edit rng, "1").deliveries
  card = score(deliveries, counts)
  for player in ["Zed", "Yan", "Xi"] {
    expect card.bowling(player).maidens == model_maidens(player, deliveries, counts)
  }

  for player in ["Ann", "Bob", "Cy"] {
    faced = deliveries.count(ball => ball.batter == player and counts.rule(ball.kind).is_faced)
    expect card.batting(player).balls == faced
    expect card.batting(player).outs == deliveries.count(ball => ball.wicket?.player == player)
  }
}
