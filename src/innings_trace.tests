import ./samples { dots, innings_of, outline, replay_of, spells, standard_table }

fn maidens(rows: [Text]) -> List<Text> {
  maiden_changes(replay_of(rows)).map(
    change => "{change.player} {change.before} to {change.after}: {outline(change.causes).join(", ")}"
  )
}

fn award(rows: [Text]) -> Text? {
  award_change(replay_of(rows))
    .map(change => "{change.before} to {change.after}: {outline(change.causes).join(", ")}")
}

const wide: List<Text> = ["Zed,Ann,wide,0,,"]
const bye: List<Text> = ["Zed,Ann,bye,1,,"]
const single: List<Text> = ["Zed,Ann,fair,1,,"]

test "a maiden that a bye spoiled is traced to that bye, and not to one in another over" {
  expect maidens(bye + single + dots(4) + bye + dots(5)) == ["Zed 0 to 1: 8 conceded, 13 maiden"]
}

test "a maiden that the old code missed is traced to a wide in an earlier over" {
  expect maidens(wide + dots(5) + single + dots(6)) == ["Zed 0 to 1: 2 counted, 14 maiden"]
}

test "while the overs are out of step, byes are only blamed if they're in the maiden" {
  spoiled_over = bye + single + dots(4)
  expect maidens(wide + spoiled_over + bye + dots(5))
    == ["Zed 0 to 1: 2 counted, 9 conceded, 14 maiden"]

  expect maidens(wide + spoiled_over + dots(11) + single)
    == ["Zed 2 to 1: 2 counted, 13 maiden, 14 maiden, 19 maiden"]
}

test "a maiden that never was is traced to the wide that put the overs out of step" {
  expect maidens(wide + dots(11) + single) == ["Zed 1 to 0: 2 counted, 13 maiden"]
}

test "wides aren't blamed once the overs are back in step" {
  six_wides = wide + wide + wide + wide + wide + wide
  expect maidens(six_wides + single + dots(5) + bye + dots(5))
    == ["Zed 0 to 1: 14 conceded, 19 maiden"]
}

test "a maiden made from parts of two overs is traced to those parts" {
  expect maidens(dots(1) + dots(5, "Yan") + dots(5) + single)
    == ["Zed 1 to 0: 2 shared_over, 12 maiden"]
}

test "shared overs aren't blamed once the bowler's parts of them make a whole over" {
  shared_over = single + single + single + dots(2, "Yan") + ["Yan,Ann,fair,1,,"]
  expect maidens(shared_over + shared_over + bye + dots(5))
    == ["Zed 0 to 1: 14 conceded, 19 maiden"]
}

// The lines that the first changed count of maidens blames for advancing the over, or not.
fn miscounts(text: Str) -> List<Int> {
  maiden_changes(replay_of(spells(text)))[0].causes
    .filter(cause => cause.reasons.has(:counted))
    .map(cause => cause.ball.delivery.line)
}

test "a takeover adds a wide only if it comes straight after the old count ends an over" {
  expect miscounts("X:w44444 Z:000000") == [2]
  expect miscounts("X:ww4444n Z:000000").is_empty()
  expect miscounts("X:www4444 Z:000000").is_empty()
}

test "a takeover that comes after the maiden adds the wides before it, and no later ones" {
  expect miscounts("X:44 Z:000000 X:4w44 Y:w4") == [11]
}

test "a wide that's behind several takeovers is listed once" {
  expect miscounts("X:w44444 Z:000000 X:4w4444 Z:000000 X:444444") == [2, 15]
}

test "a maiden that only ends on another ball isn't a change" {
  expect maidens(wide + dots(12)).is_empty()
}

test "an award that a run-out won is traced to it" {
  expect award(["Zed,Ann,fair,6,,", "Zed,Bob,wide,0,,", "Zed,Ann,fair,0,run_out,"])
    == "Zed to Ann: 4 credited"
}

test "an award that wides won is traced to them" {
  expect award(["Zed,Ann,fair,4,,", "Zed,Bob,wide,4,,"]) == "Bob to Ann: 3 runs"
}

test "an award that a maiden wins is traced to the ball that had spoiled it" {
  expect award(bye + dots(5) + ["Yan,Ann,fair,4,,"]) == "Ann to Zed: 2 conceded, 7 maiden"
}

test "a ball that changes both winners' points is listed once" {
  expect award(["Zed,Ann,fair,6,,", "Zed,Ann,wide,0,run_out,"]) == "Zed to Ann: 3 credited runs"
}

test "a wide that's behind both winners' maidens is listed once, and so is its reason" {
  change =
    award_change(replay_of(spells("X:w00001 Z:000000 Y:0b0000b00000b"))) else panic("it moves")
  expect change.before == "Z" and change.after == "Y"
  expect outline(change.causes[..2]) == ["2 counted", "8 shared_over"]
}

test "both scorers break a tie alike" {
  expect award(dots(6) + ["Yan,Bob,fair,10,,", "Yan,Ann,fair,10,,"]) is none
}

fn match_award(first: [Text], second: [Text]) -> Text? {
  replays = innings_of(first, second).map(innings => Replay.of(innings, standard_table()))
  match_award_change(replays[0], replays[1])
    .map(change => "{change.before} to {change.after}: {outline(change.causes).join(", ")}")
}

test "a player of the match is traced to both players' balls in both innings, and nobody else's" {
  first: List<Text> = [
    "Zed,Ann,fair,6,,", "Zed,Bob,wide,0,,", "Zed,Ann,wide,0,,", "Zed,Bob,fair,0,run_out,",
  ]
  second: List<Text> = List.filled(5, "Ann,Zed,fair,0,,") + ["Ann,Zed,bye,1,,", "Cy,Zed,wide,0,,"]
  expect match_award(first, second) == "Zed to Ann: 4 runs, 5 credited, 11 conceded maiden, 12 runs"
}

test "both scorers break a tie for the match alike" {
  expect match_award(dots(6), ["Bob,Yan,fair,10,,"]) is none
  expect match_award(dots(1), ["Bob,Yan,fair,5,,", "Bob,Zed,fair,5,,"]) is none
}
