import ./ball_log
import ./fixtures
import ./run_rate { rate_text }
import ./samples { dots, log_header, match_of, matches_header, standard_table }

// The balls that Reds faced and bowled, for their net run rate.
fn balls_counted(first: [Text], second: [Text]) -> (Int, Int) {
  var standings = Standings.new()
  standings.add(match_of(first, second))
  (standings.record("Reds").batting.balls, standings.record("Reds").bowling.balls)
}

const one_out: List<Text> = ["Ann,Xi,fair,0,lbw,"]

test "a side that's all out counts as having faced its full overs" {
  all_out = ["Zed,Ann,fair,0,lbw,", "Zed,Bob,fair,{each(0, 1)},lbw,"]
  expect balls_counted(all_out, one_out + ["Ann,Yan,fair,0,lbw,"]) == (6, 6)
}

test "a first innings that stops early, and a chase that's won, count only their own balls" {
  expect balls_counted(dots(3), one_out + ["Ann,Yan,fair,1,{each("", "run_out")},"]) == (3, 2)
}

test "a match with no result adds nothing to a net run rate" {
  expect balls_counted(dots(6), one_out) == (0, 0)
}

// Each match is of one over and one wicket, and each innings is one ball that scores these runs.
fn order_of(results: [(Str, Int?, Str, Int?)]) -> List<Text> {
  var balls: Text = log_header, rows: Text = matches_header
  for at, (first, first_runs, second, second_runs) in results {
    if first_runs is some(runs) { balls.add("a{at},Zed,Ann,fair,{runs},run_out,\n") }
    if second_runs is some(runs) { balls.add("b{at},Ann,Zed,fair,{runs},run_out,\n") }
    rows.add(
      if first_runs is none {
        "{at},1,1,{first},,{second},\n"
      } else {
        "{at},1,1,{first},a{at},{second},b{at}\n"
      }
    )
  }

  all_innings = ball_log.parse(balls, standard_table())
  var standings = Standings.new()
  for fixture in fixtures.parse(rows, all_innings) {
    standings.add(Match.of(fixture, all_innings, standard_table()))
  }

  standings.ranked().map(place => "{place.side} {place.record.points()} {rate_text(place.rate)}")
}

test "points come before net run rate" {
  expect order_of([("A", 9, "B", 0), ("C", 1, "D", 0), ("C", 1, "D", 1)])
    == ["C 3 +0.500", "A 2 +9.000", "D 1 -0.500", "B 0 -9.000"]
}

test "a missing rate counts as zero, and sides that are level keep their order" {
  expect order_of([("E", 0, "A", 0), ("D", none, "B", none), ("C", 0, "F", 0)])
    == ["E 1 0.000", "A 1 0.000", "D 1 -", "B 1 -", "C 1 0.000", "F 1 0.000"]

  expect order_of([
    ("A", 1, "B", 0),
    ("B", 3, "A", 0),
    ("C", none, "D", none),
    ("D", none, "C", none),
  ]) == ["B 2 +1.000", "C 2 -", "D 2 -", "A 2 -1.000"]
}
