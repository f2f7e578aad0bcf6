import ./samples { standard_csv, standard_table }

fn refusal(text: Str) -> Text {
  _ = Table.parse(text) catch e { return e.message }
  "accepted"
}

test "each column is read into its rule" {
  expect standard_table().rule(:wide) == Rule {
    kind: :wide,
    is_bowled_again: true,
    is_faced: false,
    penalty: 1,
    runs_to: :extras,
    bowler_concedes: :all,
    bowler_wickets: [:stumped, :hit_wicket],
    other_wickets: [:run_out, :obstructing],
  }

  expect standard_table().rule(:leg_bye) == Rule {
    kind: :leg_bye,
    is_bowled_again: false,
    is_faced: true,
    penalty: 0,
    runs_to: :extras,
    bowler_concedes: :nothing,
    bowler_wickets: [],
    other_wickets: [:run_out, :obstructing],
  }
}

// The standard table's rows for byes and leg byes are alike, so it couldn't show a mix-up.
test "each kind of delivery gets its own row, wherever that is in the file" {
  names = ["bye", "no_ball_bye", "fair", "leg_bye", "wide", "no_ball"]
  var text = "{standard_csv.lines()[0]}\n"
  for at, name in names { text.add("{name},no,yes,{at},batter,all,,\n") }
  counts = Table.parse(text)
  for kind in Kind.all { expect names[counts.rule(kind).penalty] == kind.name }
}

test "the order of the rows, and spaces around cells, don't matter" {
  lines = standard_csv.replace(",", " , ").lines()
  expect Table.parse("{lines[0]}\r\n{lines[1..].reversed().join("\r\n")}") == standard_table()
}

test "a table that's incomplete or contradicts itself is refused" {
  expect refusal("") == "there's no delivery column"
  expect refusal("\"delivery") == "a quote isn't closed, on line 1"
  expect refusal(standard_csv.replace("faced", "seen")) == "there's no faced column"
  expect refusal(standard_csv.replace("faced", " penalty"))
    == "two columns have the same name, on line 1"

  expect refusal(standard_csv.lines()[..6].join("\n")) == "there's no row for leg_bye"
  expect refusal(standard_csv.replace("leg_bye", "bye")) == "bye already has a row, on line 7"
  expect refusal(standard_csv.replace("lbw", "LBW")) == "LBW isn't a dismissal, on line 2"
  expect refusal(standard_csv.replace("lbw", "run_out"))
    == "run_out is in both bowler_wickets and other_wickets, on line 2"

  expect refusal(standard_csv.replace(",no,yes,", ",yes,yes,"))
    == "every delivery is bowled again, so no over could end"
}

test "a cell that doesn't fit its column is refused" {
  expect refusal(standard_csv.replace("wide,yes", "wide,maybe"))
    == "bowled_again: must be one of the allowed values (yes, no), on line 3"

  expect refusal(standard_csv.replace("no,1", "no,-1")) == "penalty: must be 0 to 255, on line 3"
  expect refusal(standard_csv + "fair,no\n")
    == "a row has a different number of cells than the header, on line 8"
}
