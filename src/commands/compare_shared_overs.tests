// How `compare` traces a maiden that was lost in an over that bowlers shared.
import server/scenarios { CommandResult, write_file }
import ../main { run_on_deliveries, with_tool }
import ../samples { in_innings, spells, standard_csv }

fn compare_spells(text: Str) -> CommandResult {
  run_on_deliveries("compare", in_innings("1", spells(text)))
}

test "a lost maiden's trace has the wide that put the change of bowler inside an over"
    with scenarios {
  report = """
    Innings 1
      Old: 49 in 4.0 overs (batters 49, extras 1)
      New: 49 in 3.5 overs (batters 48, extras 1)
      Maidens by Z: 1 -> 0
        line 2, innings 1, ball 0.1, Z to Ann, wide 0: no longer advances the over
        line 14, innings 1, ball 1.6, Z to Ann, fair 0: in an over that bowlers shared
        line 15, innings 1, ball 2.1, Z to Ann, fair 0: in an over that bowlers shared
        line 16, innings 1, ball 2.2, Z to Ann, fair 0: in an over that bowlers shared
        line 17, innings 1, ball 2.3, Z to Ann, fair 0: in an over that bowlers shared
        line 18, innings 1, ball 2.4, Z to Ann, fair 0: in an over that bowlers shared
        line 19, innings 1, ball 2.5, Z to Ann, fair 0: in an over that bowlers shared; no longer ends a maiden

    All innings
      Strike rate of Ann: 204.16 -> 208.69
        line 2, innings 1, ball 0.1, Z to Ann, wide 0: batter's runs 1 -> 0; no longer a ball faced
      Economy of Z: 0.50 -> 0.54
        line 2, innings 1, ball 0.1, Z to Ann, wide 0: no longer advances the over

    Figures that changed in 1 innings, of 24 deliveries
      Maidens          1
      Best player      0
      Batting average  0
      Strike rate      1
      Bowling average  0
      Economy          1

    """

  with_tool(() => {
    expect compare_spells("Z:w00000 Y:444444 Z:000000 Y:444444") == CommandResult { stdout: report }
  })
}

test "a lost maiden's trace has another bowler's wide, but none from before the counts last met"
    with scenarios {
  report = """
    Innings 1
      Old: 96 in 6.0 overs (batters 96, extras 8)
      New: 96 in 4.4 overs (batters 88, extras 8)
      Maidens by Y: 1 -> 0
        line 22, innings 1, ball 2.3, X to Ann, wide 0: no longer advances the over
        line 26, innings 1, ball 2.6, Y to Ann, fair 0: in an over that bowlers shared
        line 27, innings 1, ball 3.1, Y to Ann, fair 0: in an over that bowlers shared
        line 28, innings 1, ball 3.2, Y to Ann, fair 0: in an over that bowlers shared
        line 29, innings 1, ball 3.3, Y to Ann, fair 0: in an over that bowlers shared
        line 30, innings 1, ball 3.4, Y to Ann, fair 0: in an over that bowlers shared
        line 31, innings 1, ball 3.5, Y to Ann, fair 0: in an over that bowlers shared; no longer ends a maiden

    All innings
      Strike rate of Ann: 266.66 -> 314.28
        line 2, innings 1, ball 0.1, Z to Ann, wide 0: batter's runs 1 -> 0; no longer a ball faced
        line 3, innings 1, ball 0.1, Z to Ann, wide 0: batter's runs 1 -> 0; no longer a ball faced
        line 4, innings 1, ball 0.1, Z to Ann, wide 0: batter's runs 1 -> 0; no longer a ball faced
        line 8, innings 1, ball 0.4, X to Ann, wide 0: batter's runs 1 -> 0; no longer a ball faced
        line 9, innings 1, ball 0.4, X to Ann, wide 0: batter's runs 1 -> 0; no longer a ball faced
        line 10, innings 1, ball 0.4, X to Ann, wide 0: batter's runs 1 -> 0; no longer a ball faced
        line 22, innings 1, ball 2.3, X to Ann, wide 0: batter's runs 1 -> 0; no longer a ball faced
        line 34, innings 1, ball 4.2, X to Ann, wide 0: batter's runs 1 -> 0; no longer a ball faced
      Economy of Z: 19.50 -> 26.00
        line 2, innings 1, ball 0.1, Z to Ann, wide 0: no longer advances the over
        line 3, innings 1, ball 0.1, Z to Ann, wide 0: no longer advances the over
        line 4, innings 1, ball 0.1, Z to Ann, wide 0: no longer advances the over
      Economy of X: 19.00 -> 26.30
        line 8, innings 1, ball 0.4, X to Ann, wide 0: no longer advances the over
        line 9, innings 1, ball 0.4, X to Ann, wide 0: no longer advances the over
        line 10, innings 1, ball 0.4, X to Ann, wide 0: no longer advances the over
        line 22, innings 1, ball 2.3, X to Ann, wide 0: no longer advances the over
        line 34, innings 1, ball 4.2, X to Ann, wide 0: no longer advances the over

    Figures that changed in 1 innings, of 36 deliveries
      Maidens          1
      Best player      0
      Batting average  0
      Strike rate      1
      Bowling average  0
      Economy          2

    """

  with_tool(() => {
    expect compare_spells("Z:www444 X:www444 Z:444444 X:44w444 Y:000000 X:44w444")
      == CommandResult { stdout: report }
  })
}

test "a no-ball that the table counts can cost the next bowler a maiden" with scenarios {
  report = """
    Innings 1
      Old: 1 in 2.0 overs (batters 0, extras 1)
      New: 1 in 2.1 overs (batters 0, extras 1)
      Maidens by Yusuf: 1 -> 0
        line 2, innings 1, ball 0.1, Zara to Ann, no_ball 0: now advances the over
        line 9, innings 1, ball 1.2, Yusuf to Ann, fair 0: in an over that bowlers shared
        line 10, innings 1, ball 1.3, Yusuf to Ann, fair 0: in an over that bowlers shared
        line 11, innings 1, ball 1.4, Yusuf to Ann, fair 0: in an over that bowlers shared
        line 12, innings 1, ball 1.5, Yusuf to Ann, fair 0: in an over that bowlers shared
        line 13, innings 1, ball 1.6, Yusuf to Ann, fair 0: in an over that bowlers shared
        line 14, innings 1, ball 2.1, Yusuf to Ann, fair 0: no longer ends a maiden
      Best player: Yusuf -> Ann
        line 2, innings 1, ball 0.1, Zara to Ann, no_ball 0: now advances the over
        line 9, innings 1, ball 1.2, Yusuf to Ann, fair 0: in an over that bowlers shared
        line 10, innings 1, ball 1.3, Yusuf to Ann, fair 0: in an over that bowlers shared
        line 11, innings 1, ball 1.4, Yusuf to Ann, fair 0: in an over that bowlers shared
        line 12, innings 1, ball 1.5, Yusuf to Ann, fair 0: in an over that bowlers shared
        line 13, innings 1, ball 1.6, Yusuf to Ann, fair 0: in an over that bowlers shared
        line 14, innings 1, ball 2.1, Yusuf to Ann, fair 0: no longer ends a maiden

    All innings
      Economy of Zara: 1.00 -> 0.85
        line 2, innings 1, ball 0.1, Zara to Ann, no_ball 0: now advances the over

    Figures that changed in 1 innings, of 13 deliveries
      Maidens          1
      Best player      1
      Batting average  0
      Strike rate      0
      Bowling average  0
      Economy          1

    """

  with_tool(() => {
    write_file("table", standard_csv.replace("no_ball,yes", "no_ball,no"))
    expect compare_spells("Zara:n000000 Yusuf:000000") == CommandResult { stdout: report }
  })
}

test "a takeover that doesn't follow the old count adds no wide to a trace" with scenarios {
  report = """
    Innings 1
      Old: 73 in 4.1 overs (batters 73, extras 1)
      New: 73 in 4.0 overs (batters 72, extras 1)
      Maidens by Z: 1 -> 0
        line 9, innings 1, ball 1.1, Z to Ann, fair 0: in an over that bowlers shared
        line 10, innings 1, ball 1.2, Z to Ann, fair 0: in an over that bowlers shared
        line 11, innings 1, ball 1.3, Z to Ann, fair 0: in an over that bowlers shared
        line 21, innings 1, ball 3.1, Z to Ann, fair 0: in an over that bowlers shared
        line 22, innings 1, ball 3.2, Z to Ann, fair 0: in an over that bowlers shared
        line 23, innings 1, ball 3.3, Z to Ann, fair 0: in an over that bowlers shared; no longer ends a maiden

    All innings
      Strike rate of Ann: 292.00 -> 300.00
        line 2, innings 1, ball 0.1, X to Ann, wide 0: batter's runs 1 -> 0; no longer a ball faced
      Economy of X: 23.33 -> 24.50
        line 2, innings 1, ball 0.1, X to Ann, wide 0: no longer advances the over
        line 20, innings 1, ball 2.6, X to Ann, fair 4: was taken for a tenth of an over

    Figures that changed in 1 innings, of 25 deliveries
      Maidens          1
      Best player      0
      Batting average  0
      Strike rate      1
      Bowling average  0
      Economy          1

    """

  with_tool(() => {
    expect compare_spells("X:w444444 Z:000 Y:444 X:444444 Z:000 Y:444")
      == CommandResult { stdout: report }
  })
}
