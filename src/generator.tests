import ./ball_log
import ./drawn { any_table }
import ./samples { standard_csv, standard_table }
import ./scoring { Card, score }

test "generated innings are read back as they were written" (seed: Int) {
  all_innings = generate(standard_table(), seed, 2, 20)
  expect ball_log.parse(ball_log.to_csv(all_innings), standard_table()) == all_innings
}

test "an innings ends when the overs or the batters run out, or the chase is won" {
  cards = generate(standard_table(), 1, 200, 20)
    .map(innings => score(innings.deliveries, standard_table()))
  for at, card in cards {
    has_won = at % 2 == 1 and card.total > cards[at - 1].total
    expect card.balls <= 120 and card.wickets() <= 10
    expect card.balls == 120 or card.wickets() == 10 or has_won
  }

  expect cards.any(card => card.bowlers.any((_, bowling) => bowling.maidens > 0))
}

test "every kind of delivery turns up, and the seed matters" {
  all_innings = generate(standard_table(), 1, 50, 20)
  kind = each(Kind.all)
  expect all_innings.any(innings => innings.deliveries.any(ball => ball.kind == kind))
  expect generate(standard_table(), 2, 1, 20)[0] != all_innings[0]
}

test "an innings ends even if the table counts only its rarest delivery, and allows no wickets" {
  rows = Kind.all.map(
    kind => "{kind.name},{if kind == :no_ball_bye { "no" } else { "yes" }},yes,0,batter,all,,"
  )
  counts = Table.parse("{standard_csv.lines()[0]}\n{rows.join("\n")}")
  expect score(generate(counts, 1, 1, 2)[0].deliveries, counts).balls == 12
}

fn table_from(seed: Int) -> Table {
  var rng = random.new(seed)
  any_table(edit rng)
}

test "the bowler changes when the table ends an over, and then only" (seed: Int) {
  counts = table_from(seed)
  for innings in generate(counts, seed, 2, 12) {
    balls = innings.deliveries
    effects = score(balls, counts).effects
    for at in 1..balls.size {
      expect (balls[at].bowler != balls[at - 1].bowler) == effects[at - 1].ends_over
    }
  }
}

test "the batters change ends after odd runs, and after each over" (seed: Int) {
  counts = table_from(seed)
  balls = generate(counts, seed, 1, 12)[0].deliveries
  effects = score(balls, counts).effects
  for at in 1..balls.size {
    last = balls[at - 1]
    if last.wicket is not none { continue }
    expect (balls[at].batter != last.batter) == ((last.runs % 2 == 1) != effects[at - 1].ends_over)
  }
}

test "with any table, an innings could have happened, and stops on the ball that ends it" (
  seed: Int,
) {
  counts = table_from(seed)
  overs = each(1, 50)
  all_innings = generate(counts, seed, 4, overs)
  expect all_innings.map(innings => innings.name) == ["1", "2", "3", "4"]
  expect ball_log.parse(ball_log.to_csv(all_innings), counts) == all_innings
  for at, innings in all_innings {
    target = if at % 2 == 1 { score(all_innings[at - 1].deliveries, counts).total } else { none }
    balls = innings.deliveries
    expect is_finished(score(balls, counts), overs, target)
    expect not is_finished(score(balls[..balls.size - 1], counts), overs, target)
  }
}

fn is_finished(card: Card, overs: Int, target: Int?) -> Bool {
  card.balls >= 6 * overs or card.wickets() >= 10 or (target is some(runs) and card.total > runs)
}

test "two sides of eleven take turns to bat, and five of each share the bowling" {
  var batters = [Set<Text>(), Set<Text>()], bowlers = [Set<Text>(), Set<Text>()]
  for at, innings in generate(standard_table(), 1, 40, 20) {
    card = score(innings.deliveries, standard_table())
    expect card.bowlers.all((_, bowling) => bowling.balls <= 24)
    batters[at % 2].extend(card.batters.keys())
    bowlers[1 - at % 2].extend(card.bowlers.keys())
  }

  expect not batters[0].has_any(batters[1])
  for side in 0..2 {
    expect batters[side].size == 11 and bowlers[side].size == 5
    expect batters[side].has_all(bowlers[side])
  }
}
