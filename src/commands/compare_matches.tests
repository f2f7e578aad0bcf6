// The players of the match in `compare --matches`.
import server/scenarios { CommandResult }
import ../main { run_on_matches, with_tool }

test "compare lists a changed player of the match before the averages, and counts it"
    with scenarios {
  deliveries = """
    1,Zara,Ann,fair,6,,
    1,Zara,Ann,fair,4,,
    1,Zara,Ann,fair,0,run_out,Bob
    2,Ann,Yusuf,fair,4,,
    2,Ann,Yusuf,wide,0,,
    2,Ann,Yusuf,fair,6,,
    """

  report = """
    Innings 1
      Old: 10 in 0.3 overs (batters 10, extras 0)
      New: 10 in 0.3 overs (batters 10, extras 0)
      Best player: Zara -> Ann
        line 4, innings 1, ball 0.3, Zara to Ann, fair 0, Bob run_out: no longer the bowler's wicket

    Innings 2
      Old: 11 in 0.3 overs (batters 11, extras 1)
      New: 11 in 0.2 overs (batters 10, extras 1)

    Match final
      Player of the match: Zara -> Ann
        line 4, innings 1, ball 0.3, Zara to Ann, fair 0, Bob run_out: no longer the bowler's wicket

    All innings
      Strike rate of Yusuf: 366.66 -> 500.00
        line 6, innings 2, ball 0.2, Ann to Yusuf, wide 0: batter's runs 1 -> 0; no longer a ball faced
      Bowling average of Zara: 10.00 -> none
        line 4, innings 1, ball 0.3, Zara to Ann, fair 0, Bob run_out: no longer the bowler's wicket
      Economy of Zara: 33.33 -> 20.00
        line 2, innings 1, ball 0.1, Zara to Ann, fair 6: was taken for a tenth of an over
        line 3, innings 1, ball 0.2, Zara to Ann, fair 4: was taken for a tenth of an over
        line 4, innings 1, ball 0.3, Zara to Ann, fair 0, Bob run_out: was taken for a tenth of an over
      Economy of Ann: 36.66 -> 33.00
        line 5, innings 2, ball 0.1, Ann to Yusuf, fair 4: was taken for a tenth of an over
        line 6, innings 2, ball 0.2, Ann to Yusuf, wide 0: no longer advances the over; was taken for a tenth of an over
        line 7, innings 2, ball 0.2, Ann to Yusuf, fair 6: was taken for a tenth of an over

    Figures that changed in 2 innings, of 6 deliveries
      Maidens              0
      Best player          1
      Player of the match  1
      Batting average      0
      Strike rate          1
      Bowling average      1
      Economy              2

    """

  with_tool(() => {
    expect run_on_matches("compare", deliveries, "final,1,1,Reds,1,Blues,2")
      == CommandResult { stdout: report }
    summary = run_on_matches("compare --summary", deliveries, "final,1,1,Reds,1,Blues,2").stdout
    expect summary.starts_with("Figures that changed") and report.ends_with(summary)
  })
}

test "a summary counts changed maidens, best players and players of the match" with scenarios {
  deliveries = """
    1,Zara,Ann,bye,2,,
    1,Zara,Ann,fair,0,,
    1,Zara,Ann,fair,0,,
    1,Zara,Ann,fair,0,,
    1,Zara,Ann,fair,0,,
    1,Zara,Ann,fair,0,,
    2,Ann,Yusuf,fair,4,,
    """

  summary = """
    Figures that changed in 2 innings, of 7 deliveries
      Maidens              1
      Best player          1
      Player of the match  1
      Batting average      0
      Strike rate          0
      Bowling average      0
      Economy              2

    """

  with_tool(() => {
    expect run_on_matches("compare --summary", deliveries, "final,1,10,Reds,1,Blues,2\n")
      == CommandResult { stdout: summary }
  })
}

test "the new figures alone decide whether a match has a player to compare" with scenarios {
  // For the old scorer, the wide is the sixth ball of the second innings.
  first = "1,Zed,Ann,fair,6,,\n1,Zed,Ann,fair,0,run_out,\n"
  dot = "2,Bob,Yan,bye,0,,\n"
  second = "2,Bob,Yan,wide,0,,\n" + dot.repeat(5)
  with_tool(() => {
    stopped = run_on_matches("compare", first + second, "A,1,1,Reds,1,Blues,2").stdout
    expect not stopped.contains("Match A") and stopped.contains("  Player of the match  0\n")
    finished = run_on_matches("compare", first + second + dot, "A,1,1,Reds,1,Blues,2").stdout
    expect finished.contains("Match A\n  Player of the match: Zed -> Ann\n")
  })
}
