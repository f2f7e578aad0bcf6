import ./match_report { match_text }
import ./samples { dots, match_of }

// Reds bat first, and Ann then bowls for them.
const three: List<Text> = ["Zed,Ann,fair,3,,"]
const two_out: List<Text> = ["Ann,Xi,fair,0,lbw,", "Ann,Yan,fair,0,lbw,"]

fn reply(runs: [Int]) -> List<Text> { runs.map(scored => "Ann,Zed,fair,{scored},,") }

fn result_of(first: [Text], second: [Text]) -> Text {
  played = match_of(first, second) catch e { return e.message }
  match_text(played).lines()[0].trim_prefix("Match final: ")
}

test "a result is printed with both scores, and the player of the match" {
  expect match_text(match_of(three, ["Ann,Zed,wide,0,,"] + two_out)) == """
    Match final: Reds won by 2 runs
      Reds 3 for 0 in 0.1 overs
      Blues 1 for 2 in 0.2 overs
      Player of the match: Ann, with 43 points


    """
}

test "there's no result unless the second innings is finished" {
  expect match_text(match_of([], [])) == "Match final: no result\n\n"
  expect match_text(match_of(dots(6), []))
    == "Match final: no result\n  Reds 0 for 0 in 1.0 overs\n\n"
  expect result_of(three, reply([3])) == "no result"
  expect result_of(three, reply([0, 0, 0, 0, 0]) + ["Ann,Zed,wide,0,,"]) == "no result"
}

test "a side that doesn't pass the total loses or ties, when its overs or its wickets run out" {
  (runs, expected) = each((2, "Reds won by 1 run"), (3, "tied"))
  expect result_of(three, reply([runs, 0, 0, 0, 0, 0])) == expected
  expect result_of(three, reply([runs]) + two_out) == expected
}

test "a chase is won by the wickets that were left before its last ball" {
  expect result_of(three, reply([4])) == "Blues won by 2 wickets"
  expect result_of(three, reply([0, 0, 0, 0, 0, 4])) == "Blues won by 2 wickets"
  expect result_of(three, two_out[..1] + reply([4])) == "Blues won by 1 wicket"
  expect result_of(three, ["Ann,Zed,fair,4,run_out,"]) == "Blues won by 2 wickets"
  expect result_of(three, two_out[..1] + ["Ann,Zed,wide,3,stumped,"]) == "Blues won by 1 wicket"
}

test "a delivery after either innings is finished is refused, even a wide" {
  expect result_of(dots(6) + ["Zed,Ann,wide,0,,"] + dots(1), [])
    == "innings 1 is already finished, on line 8"
  expect result_of(two_out + reply([0]), []) == "innings 1 is already finished, on line 4"
  expect result_of(three, reply([0, 0, 0, 0, 0, 0, 0]))
    == "innings 2 is already finished, on line 9"
  expect result_of(three, two_out + reply([0])) == "innings 2 is already finished, on line 5"
  expect result_of(three, reply([3, 1, 0])) == "innings 2 is already finished, on line 5"
}

test "nobody bats in both innings, even as a non-striker, or bowls in both" {
  bats = "Ann bats in both innings of match final"
  expect result_of(three, ["Bob,Ann,fair,0,,"]) == bats
  expect result_of(three, ["Bob,Yan,fair,0,run_out,Ann"]) == bats
  expect result_of(["Zed,Bob,fair,0,run_out,Ann"], ["Bob,Ann,fair,0,,"]) == bats
  expect result_of(three, ["Zed,Yan,wide,0,,"]) == "Zed bowls in both innings of match final"
}

test "a match with no result has no player, however well they played" {
  expect match_of(three, two_out[..1]).award is none
}

test "a wicket on the winning ball still earns its points" {
  expect match_of(three, ["Ann,Zed,wide,3,stumped,"]).award == Award { player: "Ann", points: 23 }
}
