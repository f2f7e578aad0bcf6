// The report and the summary that `compare` prints.
import server/scenarios { CommandResult, run_command, write_file }
import ../main { run_on_deliveries, with_tool }
import ../samples { dots, in_innings, log_header }

const short_comparison: Str = embed "../../examples/short.compare.txt"

test "compare traces each change, or only counts them" with scenarios {
  with_tool(() => {
    expect run_command("compare short --table table") == CommandResult { stdout: short_comparison }
    summary = run_command("compare short --table table --summary").stdout
    expect summary.starts_with("Figures that changed") and short_comparison.ends_with(summary)
  })
}

test "compare traces a changed maiden, award and each kind of average" with scenarios {
  deliveries = """
    1,Zara,Ann,bye,2,,
    1,Zara,Ann,fair,0,,
    1,Zara,Ann,fair,0,,
    1,Zara,Ann,fair,0,,
    1,Zara,Ann,fair,0,,
    1,Zara,Ann,fair,0,,
    1,Yusuf,Bob,fair,4,,
    1,Yusuf,Bob,wide,2,,
    1,Yusuf,Bob,fair,0,,
    1,Yusuf,Bob,fair,0,,
    1,Yusuf,Bob,fair,0,,
    1,Yusuf,Bob,fair,1,run_out,
    """

  report = """
    Innings 1
      Old: 10 in 2.0 overs (batters 8, extras 5)
      New: 10 in 1.5 overs (batters 5, extras 5)
      Maidens by Zara: 0 -> 1
        line 2, innings 1, ball 0.1, Zara to Ann, bye 2: runs conceded 2 -> 0
        line 7, innings 1, ball 0.6, Zara to Ann, fair 0: now ends a maiden
      Best player: Yusuf -> Zara
        line 2, innings 1, ball 0.1, Zara to Ann, bye 2: runs conceded 2 -> 0
        line 7, innings 1, ball 0.6, Zara to Ann, fair 0: now ends a maiden
        line 13, innings 1, ball 1.5, Yusuf to Bob, fair 1, Bob run_out: no longer the bowler's wicket

    All innings
      Batting average of Bob: 8.00 -> 5.00
        line 9, innings 1, ball 1.2, Yusuf to Bob, wide 2: batter's runs 3 -> 0
      Strike rate of Bob: 133.33 -> 100.00
        line 9, innings 1, ball 1.2, Yusuf to Bob, wide 2: batter's runs 3 -> 0; no longer a ball faced
      Economy of Zara: 2.00 -> 0.00
        line 2, innings 1, ball 0.1, Zara to Ann, bye 2: runs conceded 2 -> 0
      Bowling average of Yusuf: 8.00 -> none
        line 13, innings 1, ball 1.5, Yusuf to Bob, fair 1, Bob run_out: no longer the bowler's wicket
      Economy of Yusuf: 8.00 -> 9.60
        line 9, innings 1, ball 1.2, Yusuf to Bob, wide 2: no longer advances the over

    Figures that changed in 1 innings, of 12 deliveries
      Maidens          1
      Best player      1
      Batting average  1
      Strike rate      1
      Bowling average  1
      Economy          2

    """

  with_tool(() => {
    expect run_on_deliveries("compare", deliveries) == CommandResult { stdout: report }
  })
}

test "compare names each ball's own innings, and counts the changes in all of them" with scenarios {
  first: List<Text> = ["Zed,Ann,bye,1,,"] + dots(5) + ["Yan,Ann,wide,0,,", "Yan,Ann,fair,20,,"]
  second = dots(1) + dots(5, "Yan") + dots(5) + ["Zed,Ann,fair,20,,"]
  with_tool(() => {
    write_file("cup", log_header + in_innings("semi", first) + in_innings("final", second))
    expect run_command("compare cup --table table").stdout == """
      Innings semi
        Old: 22 in 1.2 overs (batters 21, extras 2)
        New: 22 in 1.1 overs (batters 20, extras 2)
        Maidens by Zed: 0 -> 1
          line 2, innings semi, ball 0.1, Zed to Ann, bye 1: runs conceded 1 -> 0
          line 7, innings semi, ball 0.6, Zed to Ann, fair 0: now ends a maiden

      Innings final
        Old: 20 in 2.0 overs (batters 20, extras 0)
        New: 20 in 2.0 overs (batters 20, extras 0)
        Maidens by Zed: 1 -> 0
          line 10, innings final, ball 0.1, Zed to Ann, fair 0: in an over that bowlers shared
          line 20, innings final, ball 1.5, Zed to Ann, fair 0: no longer ends a maiden

      All innings
        Strike rate of Ann: 205.00 -> 210.52
          line 8, innings semi, ball 1.1, Yan to Ann, wide 0: batter's runs 1 -> 0; no longer a ball faced
        Economy of Zed: 10.00 -> 9.23
          line 2, innings semi, ball 0.1, Zed to Ann, bye 1: runs conceded 1 -> 0
          line 21, innings final, ball 1.6, Zed to Ann, fair 20: was taken for a tenth of an over
        Economy of Yan: 30.00 -> 21.00
          line 8, innings semi, ball 1.1, Yan to Ann, wide 0: no longer advances the over; was taken for a tenth of an over
          line 9, innings semi, ball 1.1, Yan to Ann, fair 20: was taken for a tenth of an over
          line 11, innings final, ball 0.2, Yan to Ann, fair 0: was taken for a tenth of an over
          line 12, innings final, ball 0.3, Yan to Ann, fair 0: was taken for a tenth of an over
          line 13, innings final, ball 0.4, Yan to Ann, fair 0: was taken for a tenth of an over
          line 14, innings final, ball 0.5, Yan to Ann, fair 0: was taken for a tenth of an over
          line 15, innings final, ball 0.6, Yan to Ann, fair 0: was taken for a tenth of an over

      Figures that changed in 2 innings, of 20 deliveries
        Maidens          2
        Best player      0
        Batting average  0
        Strike rate      1
        Bowling average  0
        Economy          2

      """
  })
}

test "a trace names a dismissal as the file does, and not as a card does" with scenarios {
  deliveries = """
    1,Zara,Ann,fair,4,,
    1,Zara,Ann,fair,0,caught,
    1,Zara,Cat,fair,0,run_out,Bob
    """

  report = """
    Innings 1
      Old: 4 in 0.3 overs (batters 4, extras 0)
      New: 4 in 0.3 overs (batters 4, extras 0)

    All innings
      Bowling average of Zara: 2.00 -> 4.00
        line 4, innings 1, ball 0.3, Zara to Cat, fair 0, Bob run_out: no longer the bowler's wicket
      Economy of Zara: 13.33 -> 8.00
        line 2, innings 1, ball 0.1, Zara to Ann, fair 4: was taken for a tenth of an over
        line 3, innings 1, ball 0.2, Zara to Ann, fair 0, Ann caught: was taken for a tenth of an over
        line 4, innings 1, ball 0.3, Zara to Cat, fair 0, Bob run_out: was taken for a tenth of an over

    Figures that changed in 1 innings, of 3 deliveries
      Maidens          0
      Best player      0
      Batting average  0
      Strike rate      0
      Bowling average  1
      Economy          1

    """

  with_tool(() => {
    expect run_on_deliveries("compare", deliveries) == CommandResult { stdout: report }
  })
}
