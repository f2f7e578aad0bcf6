import ./samples { matches_header }

fn parse_rows(rows: Str, played: [Str] = ["1", "2"]) -> List<Fixture> {
  parse(matches_header + rows, played.map(name => Innings { name, deliveries: [] }))
}

fn refusal(rows: Str) -> Text {
  _ = parse_rows(rows) catch e { return e.message }
  "accepted"
}

test "a match names two innings, one or none, in any order" {
  fixtures =
    parse_rows("A,20,10,Reds,z,Blues,x\nB,5,2,Blues,y,Reds,\nC,1,1,Reds,,Blues,\n", ["x", "y", "z"])
  expect fixtures.map(fixture => fixture.innings) == [[2, 0], [1], []]
  expect fixtures[1] == Fixture {
    name: "B",
    format: Format { overs: 5, wickets: 2 },
    first_side: "Blues",
    second_side: "Reds",
    innings: [1],
  }
}

test "a file may have no matches, if there are no innings" { expect parse_rows("", []).is_empty() }

test "spaces around a cell don't matter, and an innings that looks empty is empty" {
  expect parse_rows(" A , 5 ,\t2, \"Reds\" , 1 ,Blues,\u{a0}\u{200b}\n", ["1"])
    == parse_rows("A,5,2,Reds,1,Blues,\n", ["1"])
}

test "spellings that look alike are one name, in this file and across the two" {
  again = each("Café A\u{a0}", "Café  A", "Cafe\u{301} A", "Café\u{200b} A")
  expect parse_rows("A,1,1,Reds,{again},Blues,", ["Café A"])[0].innings == [0]
  expect parse_rows("A,1,1,Reds,Café A,Blues,", [again])[0].innings == [0]
  expect parse_rows("A,1,1,Café A,,Blues,\nB,1,1,Blues,,{again},", [])[1].second_side == "Café A"
  expect refusal("A,1,1,Café A,1,{again},2") == "Café A can't play itself, on line 2"
  expect refusal("Café A,1,1,Reds,1,Blues,2\n{again},1,1,Reds,,Blues,")
    == "match Café A already has a row, on line 3"
}

test "each innings is in exactly one match" {
  expect refusal("A,1,1,Reds,1,Blues,") == "innings 2 isn't in any match"
  expect refusal("A,1,1,Reds,1,Blues,1") == "innings 1 is named twice, on line 2"
  expect refusal("A,1,1,Reds,1,Blues,2\nB,1,1,Reds,2,Blues,")
    == "innings 2 is named twice, on line 3"
  expect refusal("A,1,1,Reds,1,Blues,3") == "innings 3 isn't in the deliveries, on line 2"
  expect refusal("A,1,1,Reds,,Blues,2") == "there's a second innings, but no first, on line 2"
}

test "overs and wickets run from 1 to 999" {
  expect refusal("A,{each(1, 999)},{each(1, 999)},Reds,1,Blues,2") == "accepted"
  number = each(0, 1000)
  expect refusal("A,{number},1,Reds,1,Blues,2") == "overs: must be 1 to 999, on line 2"
  expect refusal("A,1,{number},Reds,1,Blues,2") == "wickets: must be 1 to 999, on line 2"
}

test "a cell that isn't a whole number or a name is refused" {
  (column, row) = each(
    ("overs", "A,4.3,1,Reds,1,Blues,2"),
    ("wickets", "A,1,,Reds,1,Blues,2"),
    ("match", ",1,1,Reds,1,Blues,2"),
    ("first_side", "A,1,1,\u{a0},1,Blues,2"),
    ("second_side", "A,1,1,Reds,1,Bl\x1bues,2"),
    ("first_innings", "A,1,1,Reds,\x1b1,Blues,2"),
    ("second_innings", "A,1,1,Reds,1,Blues,\x1b2"),
  )

  expect refusal(row).starts_with("{column}: ") and refusal(row).ends_with(", on line 2")
}

test "every column is needed" {
  expect parse(matches_header.replace("match,", ""), []) fails BadInput {
    message: "there's no match column",
  }
}
