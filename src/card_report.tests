import random
import ./counting { Table }
import ./delivery { Dismissal }
import ./drawn { any_table }
import ./generator
import ./samples { deliveries, standard_csv }
import ./scoring { score }

// Ann's line on the card, when Zed dismisses her and the table has these two cells for a fair ball.
fn line_for(how: Dismissal, wicket_cells: Str) -> Text {
  standard_cells = "bowled caught lbw stumped hit_wicket,run_out obstructing hit_twice"
  counts = Table.parse(standard_csv.replace(standard_cells, wicket_cells))
  innings_text("1", score(deliveries(["Zed,Ann,fair,0,{how.name},"]), counts)).lines()[3]
}

test "a scorebook's words name the bowler only if the table gives them the wicket" {
  (how, if_credited, if_not) = each(
    (Dismissal.bowled, "b Zed", "bowled"),
    (Dismissal.caught, "caught b Zed", "caught"),
    (Dismissal.lbw, "lbw b Zed", "lbw"),
    (Dismissal.stumped, "stumped b Zed", "stumped"),
    (Dismissal.hit_wicket, "hit wicket b Zed", "hit wicket"),
    (Dismissal.hit_twice, "hit the ball twice", "hit the ball twice"),
    (Dismissal.run_out, "run out", "run out"),
    (Dismissal.obstructing, "obstructing the field", "obstructing the field"),
  )

  expect line_for(how, "{how.name},") == "Ann        0      1  {if_credited}"
  expect line_for(how, ",{how.name}") == "Ann        0      1  {if_not}"
}

test "each wicket is printed once, and no bowler is named for more than theirs" (seed: Int) {
  var rng = random.new(seed)
  counts = any_table(edit rng)
  balls = generator.generate(counts, seed, 1, 20)[0].deliveries
  card = score(balls, counts)
  lines = innings_text("1", card).lines()
  expect not lines.any(line => line.ends_with(" "))

  // The words start two spaces past the heading's last column.
  batting_lines = lines[3..3 + card.batters.size]
  statuses = Map.of(batting_lines, line => ("{line.cut(' ').0}", "{line[lines[2].size + 2..]}"))
  for player, status in statuses {
    expect balls.count(ball => ball.wicket?.player == player)
      == if status == "not out" { 0 } else { 1 }
  }

  expect statuses.count((_, status) => status != "not out")
    == balls.count(ball => ball.wicket is not none)
  for player, bowling in card.bowlers {
    expect statuses.count((_, status) => status.ends_with("b {player}")) <= bowling.wickets
  }
}
