import ./samples { dots, innings_of, outline, replay_of, spells, standard_table }

fn award(rows: [Text]) -> Text? {
  award_change(replay_of(rows)).map(
    change => "{change.old_winner} to {change.new_winner}: {outline(change.causes).join(", ")}"
  )
}

test "an award that a run-out won is traced to it" {
  expect award(["Zed,Ann,fair,6,,", "Zed,Bob,wide,0,,", "Zed,Ann,fair,0,run_out,"])
    == "Zed to Ann: 4 credited"
}

test "an award that wides won is traced to them" {
  expect award(["Zed,Ann,fair,4,,", "Zed,Bob,wide,4,,"]) == "Bob to Ann: 3 runs"
}

test "an award that a maiden wins is traced to the ball that had spoiled it" {
  expect award(["Zed,Ann,bye,1,,"] + dots(5) + ["Yan,Ann,fair,4,,"])
    == "Ann to Zed: 2 conceded, 7 maiden"
}

test "a ball that changes both winners' points is listed once" {
  expect award(["Zed,Ann,fair,6,,", "Zed,Ann,wide,0,run_out,"]) == "Zed to Ann: 3 credited runs"
}

test "a wide that's behind both winners' maidens is listed once, and so is its reason" {
  change =
    award_change(replay_of(spells("X:w00001 Z:000000 Y:0b0000b00000b"))) else panic("it moves")
  expect change.old_winner == "Z" and change.new_winner == "Y"
  expect outline(change.causes[..2]) == ["2 counted", "8 shared_over"]
}

test "both scorers break a tie alike" {
  expect award(dots(6) + ["Yan,Bob,fair,10,,", "Yan,Ann,fair,10,,"]) is none
}

fn match_award(first: [Text], second: [Text]) -> Text? {
  replays = innings_of(first, second).map(innings => Replay.of(innings, standard_table()))
  match_award_change(replays[0], replays[1]).map(
    change => "{change.old_winner} to {change.new_winner}: {outline(change.causes).join(", ")}"
  )
}

test "a player of the match is traced to both players' balls in both innings, and nobody else's" {
  first: List<Text> = [
    "Zed,Ann,fair,6,,", "Zed,Bob,wide,0,,", "Zed,Ann,wide,0,,", "Zed,Bob,fair,0,run_out,",
  ]
  second: List<Text> = List.filled(5, "Ann,Zed,fair,0,,") + ["Ann,Zed,bye,1,,", "Cy,Zed,wide,0,,"]
  expect match_award(first, second) == "Zed to Ann: 4 runs, 5 credited, 11 conceded maiden, 12 runs"
}

test "both scorers break a tie for the match alike" {
  expect match_award(dots(6), ["Bob,Yan,fair,10,,"]) is none
  expect match_award(dots(1), ["Bob,Yan,fair,5,,", "Bob,Zed,fair,5,,"]) is none
}
