import ./ball_log
import ./samples { standard_csv, standard_table }
import ./scoring { score }

test "generated innings are read back as they were written" (seed: Int) {
  season = generate(standard_table(), seed, 2, 20)
  expect ball_log.parse(ball_log.to_csv(season), standard_table()) == season
}

test "an innings ends when the overs or the batters run out, or the chase is won" {
  cards = generate(standard_table(), 1, 200, 20)
    .map(innings => score(innings.deliveries, standard_table()))
  for at, card in cards {
    has_won = at % 2 == 1 and card.total > cards[at - 1].total
    expect card.balls <= 120 and card.wickets() <= 10
    expect card.balls == 120 or card.wickets() == 10 or has_won
  }

  expect cards.any(card => card.bowlers.any((_, bowling) => bowling.maidens > 0))
}

test "every kind of delivery turns up, and the seed matters" {
  season = generate(standard_table(), 1, 50, 20)
  kind = each(Kind.all)
  expect season.any(innings => innings.deliveries.any(ball => ball.kind == kind))
  expect generate(standard_table(), 2, 1, 20)[0] != season[0]
}

test "an innings ends even if the table counts only its rarest delivery, and allows no wickets" {
  rows = Kind.all.map(
    kind => "{kind.name},{if kind == :no_ball_bye { "no" } else { "yes" }},yes,0,batter,all,,"
  )
  counts = Table.parse("{standard_csv.lines()[0]}\n{rows.join("\n")}")
  expect score(generate(counts, 1, 1, 2)[0].deliveries, counts).balls == 12
}
