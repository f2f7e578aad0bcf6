expect [0, 5, 6, 27, 60].map(balls => overs_text(balls)) == ["0.0", "0.5", "1.0", "4.3", "10.0"]

test "27 runs from 4.3 overs is six an over" {
  expect average_text(Bowling { balls: 27, conceded: 27 }.economy()) == "6.00"
}

test "averages are cut to two places" {
  batting = Batting { runs: 20, balls: 30, outs: 3 }
  expect average_text(batting.average()) == "6.66"
  expect average_text(batting.strike_rate()) == "66.66"
  expect average_text(Bowling { conceded: 50, wickets: 3 }.average()) == "16.66"
}

test "there's no average with nothing to divide by" {
  batting = Batting { runs: 20 }
  bowling = Bowling { conceded: 1 }
  expect average_text(
    each(batting.average(), batting.strike_rate(), bowling.average(), bowling.economy())
  ) == "-"
}
