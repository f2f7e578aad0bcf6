import ./counting { Table }
import ./delivery { Dismissal }
import ./samples { deliveries, standard_csv }
import ./scoring { score }

// Ann's line on the card, when Zed dismisses her and the table has these two cells for a fair ball.
fn line_for(how: Dismissal, wicket_cells: Str) -> Text {
  standard_cells = "bowled caught lbw stumped hit_wicket,run_out obstructing hit_twice"
  counts = Table.parse(standard_csv.replace(standard_cells, wicket_cells))
  innings_text("1", score(deliveries(["Zed,Ann,fair,0,{how.name},"]), counts)).lines()[3]
}

test "a scorebook's words name the bowler only if the table gives them the wicket" {
  (how, if_credited, if_not) = each(
    (Dismissal.bowled, "b Zed", "bowled"),
    (Dismissal.caught, "caught b Zed", "caught"),
    (Dismissal.lbw, "lbw b Zed", "lbw"),
    (Dismissal.stumped, "stumped b Zed", "stumped"),
    (Dismissal.hit_wicket, "hit wicket b Zed", "hit wicket"),
    (Dismissal.hit_twice, "hit the ball twice", "hit the ball twice"),
    (Dismissal.run_out, "run out", "run out"),
    (Dismissal.obstructing, "obstructing the field", "obstructing the field"),
  )

  expect line_for(how, "{how.name},") == "Ann        0      1  {if_credited}"
  expect line_for(how, ",{how.name}") == "Ann        0      1  {if_not}"
}
