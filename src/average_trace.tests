import ./figures { average_text }
import ./samples { dots, outline, replay_of }

fn changes(all_innings: [List<Text>]) -> List<Text> {
  var tracer = AverageTracer.new()
  for rows in all_innings { tracer.add(replay_of(rows)) }
  tracer.changes().map(change => {
    averages = "{average_text(change.old_average)} to {average_text(change.new_average)}"
    "{change.player} {change.measure.name} {averages}: {outline(change.causes).join(", ")}"
  })
}

test "whole overs of fair balls change nothing" {
  expect changes([dots(4) + ["Zed,Ann,fair,4,,", "Zed,Ann,fair,0,lbw,"]]).is_empty()
}

test "a decimal over is traced to the balls after the point, in each innings" {
  first: List<Text> = ["Zed,Ann,fair,27,,"] + dots(26)
  expect changes([first]) == ["Zed economy 6.27 to 6.00: 26 tenth, 27 tenth, 28 tenth"]
  expect changes([first, dots(1)])
    == ["Zed economy 6.13 to 5.78: 26 tenth, 27 tenth, 28 tenth, 2 tenth"]
}

test "a wide is traced in the batter's averages and the bowler's economy" {
  expect changes([dots(3) + ["Zed,Ann,wide,4,,", "Zed,Ann,fair,1,,", "Zed,Ann,fair,0,bowled,"]])
    == [
      "Ann batting_average 6.00 to 1.00: 5 runs",
      "Ann strike_rate 100.00 to 20.00: 5 runs faced",
      "Zed economy 6.00 to 7.20: 5 counted",
    ]
}

test "byes and a run-out are traced in the bowler's average" {
  expect changes([dots(4) + ["Zed,Ann,bye,4,,", "Zed,Ann,fair,0,run_out,"]]) == [
    "Zed bowling_average 4.00 to -: 6 conceded, 7 credited",
    "Zed economy 4.00 to 0.00: 6 conceded",
  ]
}
