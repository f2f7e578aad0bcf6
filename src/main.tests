// These tests run the real main on a simulated machine.
import server/scenarios { CommandResult, run_command, write_file }
import ./samples { dots, log_header, matches_header, spells, standard_csv }

const short_csv: Str = embed "../examples/short.csv"
const short_figures: Str = embed "../examples/short.figures.txt"
const short_comparison: Str = embed "../examples/short.compare.txt"
const league_csv: Str = embed "../examples/league.csv"
const league_matches: Str = embed "../examples/league.matches.csv"
const league_results: Str = embed "../examples/league.results.txt"

fn with_tool(scene: fn()) {
  scenarios.run(
    main,
    autostart: false,
    files: [("table", standard_csv), ("short", short_csv)],
    scene,
  )
}

fn refused(message: Str) -> CommandResult {
  CommandResult { exit_code: 1, stderr: "cricket: {message}\n" }
}

test "figures prints each innings and then the averages" with scenarios {
  with_tool(() => {
    expect run_command("figures short --table table") == CommandResult { stdout: short_figures }
  })
}

test "bad input is named, and no figures are printed" with scenarios {
  with_tool(() => {
    write_file("bad", "{log_header}1,Zed,Ann,fair,0,,\n2,Zed,Ann,wide,0,lbw,\n")
    expect run_command("figures bad --table table")
      == refused("bad: the table doesn't allow lbw for wide, on line 3")

    expect run_command("figures short --table short")
      == refused("short: there's no bowled_again column")
    expect run_command("figures gone --table table") == refused("gone: no such file or folder")
    expect run_command("figures short").exit_code == 2
  })
}

test "figures reads what generate prints" with scenarios {
  with_tool(() => {
    write_file("made", run_command("generate --table table --seed 7 --innings 3 --overs 1").stdout)
    headings = run_command("figures made --table table").stdout
      .lines()
      .filter(line => line.starts_with("Innings"))
    expect headings.size == 3 and headings[0].ends_with("in 1.0 overs")
    expect run_command("generate --table table --overs 0").exit_code == 2
  })
}

test "generate's defaults are seed 1, two innings and 20 overs" with scenarios {
  with_tool(() => {
    expect run_command("generate --table table")
      == run_command("generate --table table --seed 1 --innings 2 --overs 20")
  })
}

test "compare traces each change, or only counts them" with scenarios {
  with_tool(() => {
    expect run_command("compare short --table table") == CommandResult { stdout: short_comparison }
    summary = run_command("compare short --table table --summary").stdout
    expect summary.starts_with("Figures that changed") and short_comparison.ends_with(summary)
  })
}

test "compare names each ball's own innings, and counts the changes in all of them" with scenarios {
  first: List<Text> = ["Zed,Ann,bye,1,,"] + dots(5) + ["Yan,Ann,wide,0,,", "Yan,Ann,fair,20,,"]
  second = dots(1) + dots(5, "Yan") + dots(5) + ["Zed,Ann,fair,20,,"]
  rows = first.map(row => "semi,{row}\n") + second.map(row => "final,{row}\n")
  with_tool(() => {
    write_file("cup", log_header + rows.join(""))
    expect run_command("compare cup --table table").stdout == """
      Innings semi
        Old: 22 in 1.2 overs (batters 21, extras 2)
        New: 22 in 1.1 overs (batters 20, extras 2)
        Maidens by Zed: 0 -> 1
          line 2, innings semi, ball 0.1, Zed to Ann, bye 1: runs conceded 1 -> 0
          line 7, innings semi, ball 0.6, Zed to Ann, fair 0: now ends a maiden

      Innings final
        Old: 20 in 2.0 overs (batters 20, extras 0)
        New: 20 in 2.0 overs (batters 20, extras 0)
        Maidens by Zed: 1 -> 0
          line 10, innings final, ball 0.1, Zed to Ann, fair 0: in an over that bowlers shared
          line 20, innings final, ball 1.5, Zed to Ann, fair 0: no longer ends a maiden

      All innings
        Strike rate of Ann: 205.00 -> 210.52
          line 8, innings semi, ball 1.1, Yan to Ann, wide 0: batter's runs 1 -> 0; no longer a ball faced
        Economy of Zed: 10.00 -> 9.23
          line 2, innings semi, ball 0.1, Zed to Ann, bye 1: runs conceded 1 -> 0
          line 21, innings final, ball 1.6, Zed to Ann, fair 20: was taken for a tenth of an over
        Economy of Yan: 30.00 -> 21.00
          line 8, innings semi, ball 1.1, Yan to Ann, wide 0: no longer advances the over; was taken for a tenth of an over
          line 9, innings semi, ball 1.1, Yan to Ann, fair 20: was taken for a tenth of an over
          line 11, innings final, ball 0.2, Yan to Ann, fair 0: was taken for a tenth of an over
          line 12, innings final, ball 0.3, Yan to Ann, fair 0: was taken for a tenth of an over
          line 13, innings final, ball 0.4, Yan to Ann, fair 0: was taken for a tenth of an over
          line 14, innings final, ball 0.5, Yan to Ann, fair 0: was taken for a tenth of an over
          line 15, innings final, ball 0.6, Yan to Ann, fair 0: was taken for a tenth of an over

      Figures that changed in 2 innings, of 20 deliveries
        Maidens          2
        Best player      0
        Batting average  0
        Strike rate      1
        Bowling average  0
        Economy          2

      """
  })
}

test "compare makes up the same innings as generate, down to their line numbers" with scenarios {
  options = each("", " --seed -3 --innings 5 --overs 4")
  with_tool(() => {
    write_file("made", run_command("generate --table table{options}").stdout)
    from_file = run_command("compare made --table table")
    expect from_file.exit_code == 0 and from_file.stdout.contains("    line ")
    expect run_command("compare --table table{options}") == from_file
  })
}

test "compare refuses a file together with options for making one up" with scenarios {
  option = each("--seed", "--innings", "--overs")
  with_tool(() => {
    refusal = run_command("compare short --table table {option} 7")
    expect refusal.exit_code == 2 and refusal.stdout.is_empty() and refusal.stderr.contains(option)
  })
}

fn run_on_matches(command: Str, deliveries: Str, matches: Str) -> CommandResult {
  write_file("balls", log_header + deliveries)
  write_file("matches", matches_header + matches)
  run_command("{command} balls --table table --matches matches")
}

test "a mistake in a match is named, and neither command prints anything" with scenarios {
  first = "1,Zara,Ann,fair,3,,\n1,Zara,Bob,fair,0,bowled,\n"
  (second, message) = each(
    (
      "2,Ann,Yusuf,fair,2,,\n2,Ann,Yusuf,no_ball,1,,\n2,Ann,Zara,fair,0,,\n",
      "balls: innings 2 is already finished, on line 6",
    ),
    ("2,Ann,Bob,fair,4,,\n", "balls: Bob bats in both innings of match final"),
    ("2,Ann,Zara,fair,4,,\nnets,Zara,Ann,fair,1,,\n", "matches: innings nets isn't in any match"),
    ("", "matches: innings 2 isn't in the deliveries, on line 3"),
  )

  command = each("results", "compare", "compare --summary")
  with_tool(() => {
    expect run_on_matches(
      command,
      first + second,
      "rain,1,1,Reds,,Blues,\nfinal,1,1,Reds,1,Blues,2\n",
    ) == refused(message)
  })
}

test "results needs a file of matches" with scenarios {
  with_tool(() => {
    expect run_command("results short --table table").exit_code == 2
    expect run_command("results short --table table --matches gone")
      == refused("gone: no such file or folder")
  })
}

test "with no matches, the standings are just their heading" with scenarios {
  with_tool(() => {
    expect run_on_matches("results", "", "") == CommandResult {
      stdout: "Standings\n\nSide  Played  Won  Lost  Tied  No result  Points  Net run rate\n",
    }
  })
}

test "results prints the matches in their file's order, and then the standings" with scenarios {
  with_tool(() => {
    write_file("league", league_csv)
    write_file("matches", league_matches)
    expect run_command("results league --table table --matches matches")
      == CommandResult { stdout: league_results }
  })
}

test "the player of the match adds their batting to their bowling" with scenarios {
  deliveries = """
    1,Zara,Ann,fair,6,,
    1,Zara,Ann,fair,6,,
    1,Zara,Ann,fair,1,,
    1,Zara,Bob,wide,0,,
    1,Zara,Bob,fair,6,,
    1,Zara,Bob,fair,6,,
    1,Zara,Bob,fair,0,,
    2,Bob,Yusuf,fair,6,,
    2,Bob,Yusuf,fair,6,,
    2,Bob,Yusuf,fair,6,,
    2,Bob,Yusuf,fair,4,,
    2,Bob,Yusuf,fair,0,bowled,
    2,Bob,Zara,leg_bye,1,,
    """

  results = """
    Match final: Reds won by 3 runs
      Reds 26 for 0 in 1.0 overs
      Blues 23 for 1 in 1.0 overs
      Player of the match: Bob, with 32 points

    Standings

    Side   Played  Won  Lost  Tied  No result  Points  Net run rate
    Reds        1    1     0     0          0       2        +3.000
    Blues       1    0     1     0          0       0        -3.000

    """

  with_tool(() => {
    expect run_on_matches("results", deliveries, "final,1,2,Reds,1,Blues,2")
      == CommandResult { stdout: results }
  })
}

test "a wicket on the winning ball is in the score, but not the margin or the rate" with scenarios {
  deliveries = """
    1,Zara,Ann,fair,2,,
    1,Zara,Ann,fair,0,,
    1,Zara,Ann,fair,1,,
    2,Bob,Yusuf,fair,0,caught,
    2,Bob,Zara,fair,3,,
    2,Bob,Xia,wide,0,stumped,
    """

  results = """
    Match cup: Blues won by 1 wicket
      Reds 3 for 0 in 0.3 overs
      Blues 4 for 2 in 0.2 overs
      Player of the match: Bob, with 40 points

    Standings

    Side   Played  Won  Lost  Tied  No result  Points  Net run rate
    Blues       1    1     0     0          0       2        +6.000
    Reds        1    0     1     0          0       0        -6.000

    """

  with_tool(() => {
    expect run_on_matches("results", deliveries, "cup,5,2,Reds,1,Blues,2")
      == CommandResult { stdout: results }
  })
}

test "the table says when a match's overs are bowled" with scenarios {
  deliveries = """
    1,Zara,Ann,fair,4,,
    1,Zara,Ann,fair,0,,
    1,Zara,Ann,fair,0,,
    1,Zara,Ann,fair,0,,
    1,Zara,Ann,fair,0,,
    1,Zara,Ann,fair,1,,
    2,Bob,Yusuf,fair,0,,
    2,Bob,Yusuf,wide,0,,
    2,Bob,Yusuf,fair,0,,
    2,Bob,Yusuf,fair,0,,
    2,Bob,Yusuf,fair,2,,
    2,Bob,Yusuf,fair,0,,
    """

  results = """
    Match juniors: Reds won by 1 run
      Reds 5 for 0 in 1.0 overs
      Blues 4 for 0 in 1.0 overs
      Player of the match: Ann, with 5 points

    Standings

    Side   Played  Won  Lost  Tied  No result  Points  Net run rate
    Reds        1    1     0     0          0       2        +1.000
    Blues       1    0     1     0          0       0        -1.000

    """

  with_tool(() => {
    write_file("table", standard_csv.replace("wide,yes,no,1", "wide,no,no,2"))
    expect run_on_matches("results", deliveries, "juniors,1,10,Reds,1,Blues,2")
      == CommandResult { stdout: results }
  })
}

test "compare lists a changed player of the match before the averages, and counts it"
    with scenarios {
  deliveries = """
    1,Zara,Ann,fair,6,,
    1,Zara,Ann,fair,4,,
    1,Zara,Ann,fair,0,run_out,Bob
    2,Ann,Yusuf,fair,4,,
    2,Ann,Yusuf,wide,0,,
    2,Ann,Yusuf,fair,6,,
    """

  report = """
    Innings 1
      Old: 10 in 0.3 overs (batters 10, extras 0)
      New: 10 in 0.3 overs (batters 10, extras 0)
      Best player: Zara -> Ann
        line 4, innings 1, ball 0.3, Zara to Ann, fair 0, Bob run_out: no longer the bowler's wicket

    Innings 2
      Old: 11 in 0.3 overs (batters 11, extras 1)
      New: 11 in 0.2 overs (batters 10, extras 1)

    Match final
      Player of the match: Zara -> Ann
        line 4, innings 1, ball 0.3, Zara to Ann, fair 0, Bob run_out: no longer the bowler's wicket

    All innings
      Strike rate of Yusuf: 366.66 -> 500.00
        line 6, innings 2, ball 0.2, Ann to Yusuf, wide 0: batter's runs 1 -> 0; no longer a ball faced
      Bowling average of Zara: 10.00 -> none
        line 4, innings 1, ball 0.3, Zara to Ann, fair 0, Bob run_out: no longer the bowler's wicket
      Economy of Zara: 33.33 -> 20.00
        line 2, innings 1, ball 0.1, Zara to Ann, fair 6: was taken for a tenth of an over
        line 3, innings 1, ball 0.2, Zara to Ann, fair 4: was taken for a tenth of an over
        line 4, innings 1, ball 0.3, Zara to Ann, fair 0, Bob run_out: was taken for a tenth of an over
      Economy of Ann: 36.66 -> 33.00
        line 5, innings 2, ball 0.1, Ann to Yusuf, fair 4: was taken for a tenth of an over
        line 6, innings 2, ball 0.2, Ann to Yusuf, wide 0: no longer advances the over; was taken for a tenth of an over
        line 7, innings 2, ball 0.2, Ann to Yusuf, fair 6: was taken for a tenth of an over

    Figures that changed in 2 innings, of 6 deliveries
      Maidens              0
      Best player          1
      Player of the match  1
      Batting average      0
      Strike rate          1
      Bowling average      1
      Economy              2

    """

  with_tool(() => {
    expect run_on_matches("compare", deliveries, "final,1,1,Reds,1,Blues,2")
      == CommandResult { stdout: report }
    summary = run_on_matches("compare --summary", deliveries, "final,1,1,Reds,1,Blues,2").stdout
    expect summary.starts_with("Figures that changed") and report.ends_with(summary)
  })
}

test "the new figures alone decide whether a match has a player to compare" with scenarios {
  // For the old scorer, the wide is the sixth ball of the second innings.
  first = "1,Zed,Ann,fair,6,,\n1,Zed,Ann,fair,0,run_out,\n"
  dot = "2,Bob,Yan,bye,0,,\n"
  second = "2,Bob,Yan,wide,0,,\n" + dot.repeat(5)
  with_tool(() => {
    stopped = run_on_matches("compare", first + second, "A,1,1,Reds,1,Blues,2").stdout
    expect not stopped.contains("Match A") and stopped.contains("  Player of the match  0\n")
    finished = run_on_matches("compare", first + second + dot, "A,1,1,Reds,1,Blues,2").stdout
    expect finished.contains("Match A\n  Player of the match: Zed -> Ann\n")
  })
}

test "compare takes matches for made-up innings, and holds the innings to them" with scenarios {
  with_tool(() => {
    write_file("made", run_command("generate --table table --overs 2").stdout)
    write_file("matches", "{matches_header}A,2,10,Home,1,Away,2\n")
    from_file = run_command("compare made --table table --matches matches")
    expect from_file.stdout.contains("Player of the match")
    expect run_command("compare --table table --matches matches --overs 2") == from_file

    // The first over has a wide in it, so it ends on line 8.
    write_file("matches", "{matches_header}A,1,10,Home,1,Away,2\n")
    expect run_command("compare --table table --matches matches --overs 2")
      == refused("the made-up innings: innings 1 is already finished, on line 9")
  })
}

fn run_on_deliveries(command: Str, deliveries: Str) -> CommandResult {
  write_file("balls", log_header + deliveries)
  run_command("{command} balls --table table")
}

test "a bowler's wicket is written with the bowler's name" with scenarios {
  deliveries = """
    1,Zara,Ann,fair,4,,
    1,Zara,Ann,fair,0,bowled,
    1,Zara,Cat,fair,1,,
    1,Zara,Bob,fair,6,,
    1,Zara,Bob,fair,0,caught,
    1,Zara,Dev,fair,0,,
    1,Yusuf,Cat,fair,0,lbw,
    1,Yusuf,Eve,fair,0,stumped,Eve
    1,Yusuf,Flo,fair,2,,
    1,Yusuf,Flo,fair,0,hit_wicket,
    """

  figures = """
    Innings 1: 13 for 5 in 1.4 overs

    Batter  Runs  Balls
    Ann        4      2  b Zara
    Cat        1      2  lbw b Yusuf
    Bob        6      2  caught b Zara
    Dev        0      1  not out
    Eve        0      1  stumped b Yusuf
    Flo        2      2  hit wicket b Yusuf
    Extras     0
    Total     13

    Bowler  Overs  Maidens  Runs  Wickets
    Zara      1.0        0    11        2
    Yusuf     0.4        0     2        3

    Best player: Yusuf, with 60 points

    All innings

    Batter  Runs  Balls  Outs  Average  Strike rate
    Ann        4      2     1     4.00       200.00
    Cat        1      2     1     1.00        50.00
    Bob        6      2     1     6.00       300.00
    Dev        0      1     0        -         0.00
    Eve        0      1     1     0.00         0.00
    Flo        2      2     1     2.00       100.00

    Bowler  Overs  Maidens  Runs  Wickets  Average  Economy
    Zara      1.0        0    11        2     5.50    11.00
    Yusuf     0.4        0     2        3     0.66     3.00

    """

  with_tool(() => {
    expect run_on_deliveries("figures", deliveries) == CommandResult { stdout: figures }
  })
}

test "other wickets name no bowler, and may be the non-striker's" with scenarios {
  deliveries = """
    1,Zara,Ann,fair,0,run_out,Bob
    1,Zara,Ann,fair,2,,
    1,Zara,Ann,fair,0,hit_twice,
    1,Zara,Dev,fair,1,,
    1,Zara,Cat,fair,0,obstructing,Dev
    """

  figures = """
    Innings 1: 3 for 3 in 0.5 overs

    Batter  Runs  Balls
    Ann        2      3  hit the ball twice
    Bob        0      0  run out
    Dev        1      1  obstructing the field
    Cat        0      1  not out
    Extras     0
    Total      3

    Bowler  Overs  Maidens  Runs  Wickets
    Zara      0.5        0     3        0

    Best player: Ann, with 2 points

    All innings

    Batter  Runs  Balls  Outs  Average  Strike rate
    Ann        2      3     1     2.00        66.66
    Bob        0      0     1     0.00            -
    Dev        1      1     1     1.00       100.00
    Cat        0      1     0        -         0.00

    Bowler  Overs  Maidens  Runs  Wickets  Average  Economy
    Zara      0.5        0     3        0        -     3.60

    """

  with_tool(() => {
    expect run_on_deliveries("figures", deliveries) == CommandResult { stdout: figures }
  })
}

test "a wicket off a wide or a no-ball is written like any other" with scenarios {
  deliveries = """
    1,Zara,Ann,wide,0,stumped,
    1,Zara,Cat,no_ball,1,run_out,
    1,Zara,Bob,leg_bye,2,,
    1,Zara,Bob,wide,0,hit_wicket,
    1,Zara,Eve,fair,4,,
    """

  figures = """
    Innings 1: 10 for 3 in 0.2 overs

    Batter  Runs  Balls
    Ann        0      0  stumped b Zara
    Cat        1      1  run out
    Bob        0      1  hit wicket b Zara
    Eve        4      1  not out
    Extras     5
    Total     10

    Bowler  Overs  Maidens  Runs  Wickets
    Zara      0.2        0     8        2

    Best player: Zara, with 40 points

    All innings

    Batter  Runs  Balls  Outs  Average  Strike rate
    Ann        0      0     1     0.00            -
    Cat        1      1     1     1.00       100.00
    Bob        0      1     1     0.00         0.00
    Eve        4      1     0        -       400.00

    Bowler  Overs  Maidens  Runs  Wickets  Average  Economy
    Zara      0.2        0     8        2     4.00    24.00

    """

  with_tool(() => {
    expect run_on_deliveries("figures", deliveries) == CommandResult { stdout: figures }
  })
}

test "in a shared over it's that ball's bowler, spelled as on the rest of the card" with scenarios {
  deliveries = """
    1,Zara,Ann,fair,4,,
    1,Zara,Ann,fair,0,,
    1,de Silva,Ann,fair,0,,
    1,de  Silva,Ann,fair,0,caught,
    1,de Silva,Cat,fair,1,,
    """

  figures = """
    Innings 1: 5 for 1 in 0.5 overs

    Batter  Runs  Balls
    Ann        4      4  caught b de Silva
    Cat        1      1  not out
    Extras     0
    Total      5

    Bowler    Overs  Maidens  Runs  Wickets
    Zara        0.2        0     4        0
    de Silva    0.3        0     1        1

    Best player: de Silva, with 20 points

    All innings

    Batter  Runs  Balls  Outs  Average  Strike rate
    Ann        4      4     1     4.00       100.00
    Cat        1      1     0        -       100.00

    Bowler    Overs  Maidens  Runs  Wickets  Average  Economy
    Zara        0.2        0     4        0        -    12.00
    de Silva    0.3        0     1        1     1.00     2.00

    """

  with_tool(() => {
    expect run_on_deliveries("figures", deliveries) == CommandResult { stdout: figures }
  })
}

test "each innings' card gives only its own dismissals" with scenarios {
  deliveries = """
    first,Zara,Ann,fair,1,,
    first,Zara,Bob,fair,0,bowled,
    second,Yusuf,Bob,fair,3,,
    second,Yusuf,Ann,fair,0,lbw,
    third,Zara,Ann,fair,2,run_out,
    third,Zara,Bob,fair,0,caught,
    """

  figures = """
    Innings first: 1 for 1 in 0.2 overs

    Batter  Runs  Balls
    Ann        1      1  not out
    Bob        0      1  b Zara
    Extras     0
    Total      1

    Bowler  Overs  Maidens  Runs  Wickets
    Zara      0.2        0     1        1

    Best player: Zara, with 20 points

    Innings second: 3 for 1 in 0.2 overs

    Batter  Runs  Balls
    Bob        3      1  not out
    Ann        0      1  lbw b Yusuf
    Extras     0
    Total      3

    Bowler  Overs  Maidens  Runs  Wickets
    Yusuf     0.2        0     3        1

    Best player: Yusuf, with 20 points

    Innings third: 2 for 2 in 0.2 overs

    Batter  Runs  Balls
    Ann        2      1  run out
    Bob        0      1  caught b Zara
    Extras     0
    Total      2

    Bowler  Overs  Maidens  Runs  Wickets
    Zara      0.2        0     2        1

    Best player: Zara, with 20 points

    All innings

    Batter  Runs  Balls  Outs  Average  Strike rate
    Ann        3      3     2     1.50       100.00
    Bob        3      3     2     1.50       100.00

    Bowler  Overs  Maidens  Runs  Wickets  Average  Economy
    Zara      0.4        0     3        2     1.50     4.50
    Yusuf     0.2        0     3        1     3.00     9.00

    """

  with_tool(() => {
    expect run_on_deliveries("figures", deliveries) == CommandResult { stdout: figures }
  })
}

test "compare doesn't use the scorebook's words" with scenarios {
  deliveries = """
    1,Zara,Ann,fair,4,,
    1,Zara,Ann,fair,0,caught,
    1,Zara,Cat,fair,0,run_out,Bob
    """

  report = """
    Innings 1
      Old: 4 in 0.3 overs (batters 4, extras 0)
      New: 4 in 0.3 overs (batters 4, extras 0)

    All innings
      Bowling average of Zara: 2.00 -> 4.00
        line 4, innings 1, ball 0.3, Zara to Cat, fair 0, Bob run_out: no longer the bowler's wicket
      Economy of Zara: 13.33 -> 8.00
        line 2, innings 1, ball 0.1, Zara to Ann, fair 4: was taken for a tenth of an over
        line 3, innings 1, ball 0.2, Zara to Ann, fair 0, Ann caught: was taken for a tenth of an over
        line 4, innings 1, ball 0.3, Zara to Cat, fair 0, Bob run_out: was taken for a tenth of an over

    Figures that changed in 1 innings, of 3 deliveries
      Maidens          0
      Best player      0
      Batting average  0
      Strike rate      0
      Bowling average  1
      Economy          1

    """

  with_tool(() => {
    expect run_on_deliveries("compare", deliveries) == CommandResult { stdout: report }
  })
}

test "a non-striker can't be caught" with scenarios {
  with_tool(() => {
    expect run_on_deliveries("figures", "1,Zara,Ann,fair,4,,\n1,Zara,Ann,fair,0,caught,Bob\n")
      == refused("balls: only the batter on strike can be out caught, on line 3")
  })
}

fn compare_spells(text: Str) -> CommandResult {
  run_on_deliveries("compare", spells(text).map(row => "1,{row}\n").join(""))
}

test "a lost maiden's trace has the wide that put the change of bowler inside an over"
    with scenarios {
  report = """
    Innings 1
      Old: 49 in 4.0 overs (batters 49, extras 1)
      New: 49 in 3.5 overs (batters 48, extras 1)
      Maidens by Z: 1 -> 0
        line 2, innings 1, ball 0.1, Z to Ann, wide 0: no longer advances the over
        line 14, innings 1, ball 1.6, Z to Ann, fair 0: in an over that bowlers shared
        line 15, innings 1, ball 2.1, Z to Ann, fair 0: in an over that bowlers shared
        line 16, innings 1, ball 2.2, Z to Ann, fair 0: in an over that bowlers shared
        line 17, innings 1, ball 2.3, Z to Ann, fair 0: in an over that bowlers shared
        line 18, innings 1, ball 2.4, Z to Ann, fair 0: in an over that bowlers shared
        line 19, innings 1, ball 2.5, Z to Ann, fair 0: in an over that bowlers shared; no longer ends a maiden

    All innings
      Strike rate of Ann: 204.16 -> 208.69
        line 2, innings 1, ball 0.1, Z to Ann, wide 0: batter's runs 1 -> 0; no longer a ball faced
      Economy of Z: 0.50 -> 0.54
        line 2, innings 1, ball 0.1, Z to Ann, wide 0: no longer advances the over

    Figures that changed in 1 innings, of 24 deliveries
      Maidens          1
      Best player      0
      Batting average  0
      Strike rate      1
      Bowling average  0
      Economy          1

    """

  with_tool(() => {
    expect compare_spells("Z:w00000 Y:444444 Z:000000 Y:444444") == CommandResult { stdout: report }
  })
}

test "that wide may be another bowler's, but not one from before the counts last met"
    with scenarios {
  report = """
    Innings 1
      Old: 96 in 6.0 overs (batters 96, extras 8)
      New: 96 in 4.4 overs (batters 88, extras 8)
      Maidens by Y: 1 -> 0
        line 22, innings 1, ball 2.3, X to Ann, wide 0: no longer advances the over
        line 26, innings 1, ball 2.6, Y to Ann, fair 0: in an over that bowlers shared
        line 27, innings 1, ball 3.1, Y to Ann, fair 0: in an over that bowlers shared
        line 28, innings 1, ball 3.2, Y to Ann, fair 0: in an over that bowlers shared
        line 29, innings 1, ball 3.3, Y to Ann, fair 0: in an over that bowlers shared
        line 30, innings 1, ball 3.4, Y to Ann, fair 0: in an over that bowlers shared
        line 31, innings 1, ball 3.5, Y to Ann, fair 0: in an over that bowlers shared; no longer ends a maiden

    All innings
      Strike rate of Ann: 266.66 -> 314.28
        line 2, innings 1, ball 0.1, Z to Ann, wide 0: batter's runs 1 -> 0; no longer a ball faced
        line 3, innings 1, ball 0.1, Z to Ann, wide 0: batter's runs 1 -> 0; no longer a ball faced
        line 4, innings 1, ball 0.1, Z to Ann, wide 0: batter's runs 1 -> 0; no longer a ball faced
        line 8, innings 1, ball 0.4, X to Ann, wide 0: batter's runs 1 -> 0; no longer a ball faced
        line 9, innings 1, ball 0.4, X to Ann, wide 0: batter's runs 1 -> 0; no longer a ball faced
        line 10, innings 1, ball 0.4, X to Ann, wide 0: batter's runs 1 -> 0; no longer a ball faced
        line 22, innings 1, ball 2.3, X to Ann, wide 0: batter's runs 1 -> 0; no longer a ball faced
        line 34, innings 1, ball 4.2, X to Ann, wide 0: batter's runs 1 -> 0; no longer a ball faced
      Economy of Z: 19.50 -> 26.00
        line 2, innings 1, ball 0.1, Z to Ann, wide 0: no longer advances the over
        line 3, innings 1, ball 0.1, Z to Ann, wide 0: no longer advances the over
        line 4, innings 1, ball 0.1, Z to Ann, wide 0: no longer advances the over
      Economy of X: 19.00 -> 26.30
        line 8, innings 1, ball 0.4, X to Ann, wide 0: no longer advances the over
        line 9, innings 1, ball 0.4, X to Ann, wide 0: no longer advances the over
        line 10, innings 1, ball 0.4, X to Ann, wide 0: no longer advances the over
        line 22, innings 1, ball 2.3, X to Ann, wide 0: no longer advances the over
        line 34, innings 1, ball 4.2, X to Ann, wide 0: no longer advances the over

    Figures that changed in 1 innings, of 36 deliveries
      Maidens          1
      Best player      0
      Batting average  0
      Strike rate      1
      Bowling average  0
      Economy          2

    """

  with_tool(() => {
    expect compare_spells("Z:www444 X:www444 Z:444444 X:44w444 Y:000000 X:44w444")
      == CommandResult { stdout: report }
  })
}

test "a takeover that doesn't follow the old count adds no wide to a trace" with scenarios {
  report = """
    Innings 1
      Old: 73 in 4.1 overs (batters 73, extras 1)
      New: 73 in 4.0 overs (batters 72, extras 1)
      Maidens by Z: 1 -> 0
        line 9, innings 1, ball 1.1, Z to Ann, fair 0: in an over that bowlers shared
        line 10, innings 1, ball 1.2, Z to Ann, fair 0: in an over that bowlers shared
        line 11, innings 1, ball 1.3, Z to Ann, fair 0: in an over that bowlers shared
        line 21, innings 1, ball 3.1, Z to Ann, fair 0: in an over that bowlers shared
        line 22, innings 1, ball 3.2, Z to Ann, fair 0: in an over that bowlers shared
        line 23, innings 1, ball 3.3, Z to Ann, fair 0: in an over that bowlers shared; no longer ends a maiden

    All innings
      Strike rate of Ann: 292.00 -> 300.00
        line 2, innings 1, ball 0.1, X to Ann, wide 0: batter's runs 1 -> 0; no longer a ball faced
      Economy of X: 23.33 -> 24.50
        line 2, innings 1, ball 0.1, X to Ann, wide 0: no longer advances the over
        line 20, innings 1, ball 2.6, X to Ann, fair 4: was taken for a tenth of an over

    Figures that changed in 1 innings, of 25 deliveries
      Maidens          1
      Best player      0
      Batting average  0
      Strike rate      1
      Bowling average  0
      Economy          1

    """

  with_tool(() => {
    expect compare_spells("X:w444444 Z:000 Y:444 X:444444 Z:000 Y:444")
      == CommandResult { stdout: report }
  })
}

test "ditto marks in the deliveries are refused, at the first of them" with scenarios {
  deliveries = """
    innings,bowler,batter,delivery,runs,dismissal,out,note
    1,Z,Ann,fair,4,,,drive
    1,Z,Ann,fair,4,,,"
    1,Z,Ann,fair,4,,,"

    """

  with_tool(() => {
    write_file("balls", deliveries)
    expect run_command("figures balls --table table")
      == refused("balls: a quote isn't closed, on line 3")
  })
}

test "ditto marks in the matches are refused, at the first of them" with scenarios {
  matches = """
    match,overs,wickets,first_side,second_side,first_innings,second_innings,ground
    F,1,10,A,B,1,2,"Park, north end"
    G,1,10,A,C,,,Oval
    K,1,10,B,C,,,"
    L,1,10,C,A,,,"

    """

  first = spells("Z:100000").map(row => "1,{row}\n").join("")
  with_tool(() => {
    write_file("balls", "{log_header}{first}2,Y,Bob,fair,4,,\n")
    write_file("matches", matches)
    expect run_command("results balls --table table --matches matches")
      == refused("matches: a quote isn't closed, on line 4")
  })
}

test "unnamed columns are ignored in all three files, even with spaces or tabs" with scenarios {
  deliveries: List<Text> = [
    "innings, bowler, batter, delivery, runs, dismissal, out, , ",
    `1, Z, Ann, fair, 1, , , , "a ""thick"" edge, for one"`,
  ]
    + List.filled(5, "1, Z, Ann, fair, 0, , , , ")
    + ["2, Y, Bob, fair, 4, , , , \n"]

  matches = "match, overs, wickets, first_side, second_side, first_innings, second_innings,\t,\t\n"
    + "F, 1, 10, A, B, 1, 2,\t,\t\n"

  results = """
    Match F: B won by 10 wickets
      A 1 for 0 in 1.0 overs
      B 4 for 0 in 0.1 overs
      Player of the match: Bob, with 4 points

    Standings

    Side  Played  Won  Lost  Tied  No result  Points  Net run rate
    B          1    1     0     0          0       2       +23.000
    A          1    0     1     0          0       0       -23.000

    """

  with_tool(() => {
    write_file("table", standard_csv.replace(",", ", ").replace("\n", ", , \n"))
    write_file("balls", deliveries.join("\n"))
    write_file("matches", matches)
    expect run_command("results balls --table table --matches matches")
      == CommandResult { stdout: results }
  })
}

test "direction marks in names are ignored, and aren't printed" with scenarios {
  deliveries = """
    1,Zara\u{61c},\u{200f}Ann\u{200e},fair,4,,
    1,Zara,Ann,fair,1,,\u{200f}
    1,\u{200e} Zara,Bob,fair,0,run_out,Ann\u{200f}
    """

  figures = """
    Innings 1: 5 for 1 in 0.3 overs

    Batter  Runs  Balls
    Ann        5      2  run out
    Bob        0      1  not out
    Extras     0
    Total      5

    Bowler  Overs  Maidens  Runs  Wickets
    Zara      0.3        0     5        0

    Best player: Ann, with 5 points

    All innings

    Batter  Runs  Balls  Outs  Average  Strike rate
    Ann        5      2     1     5.00       250.00
    Bob        0      1     0        -         0.00

    Bowler  Overs  Maidens  Runs  Wickets  Average  Economy
    Zara      0.3        0     5        0        -    10.00

    """

  with_tool(() => {
    expect run_on_deliveries("figures", deliveries) == CommandResult { stdout: figures }
  })
}

test "a card names no bowler for a wicket that the table doesn't give them" with scenarios {
  deliveries = """
    1,Zara,Ann,fair,4,,
    1,Zara,Ann,wide,0,stumped,
    1,Zara,Bob,fair,0,stumped,
    """

  figures = """
    Innings 1: 5 for 2 in 0.2 overs

    Batter  Runs  Balls
    Ann        4      1  stumped
    Bob        0      1  stumped b Zara
    Extras     1
    Total      5

    Bowler  Overs  Maidens  Runs  Wickets
    Zara      0.2        0     5        1

    Best player: Zara, with 20 points

    All innings

    Batter  Runs  Balls  Outs  Average  Strike rate
    Ann        4      1     1     4.00       400.00
    Bob        0      1     1     0.00         0.00

    Bowler  Overs  Maidens  Runs  Wickets  Average  Economy
    Zara      0.2        0     5        1     5.00    15.00

    """

  with_tool(() => {
    write_file("table", standard_csv.replace("all,stumped hit_wicket,", "all,hit_wicket,stumped "))
    expect run_on_deliveries("figures", deliveries) == CommandResult { stdout: figures }
  })
}

test "a chase whose overs were ended by the old count can have no result" with scenarios {
  first = spells("Z:666666").map(row => "1,{row}\n").join("")
  second = spells("Y:w00000").map(row => "2,{row.replace("Ann", "Bob")}\n").join("")
  with_tool(() => {
    results = run_on_matches("results", first + second, "final,1,10,Reds,1,Blues,2\n").stdout
    expect results.starts_with("Match final: no result\n")
  })
}

test "compare traces a changed maiden, award and each kind of average" with scenarios {
  deliveries = """
    1,Zara,Ann,bye,2,,
    1,Zara,Ann,fair,0,,
    1,Zara,Ann,fair,0,,
    1,Zara,Ann,fair,0,,
    1,Zara,Ann,fair,0,,
    1,Zara,Ann,fair,0,,
    1,Yusuf,Bob,fair,4,,
    1,Yusuf,Bob,wide,2,,
    1,Yusuf,Bob,fair,0,,
    1,Yusuf,Bob,fair,0,,
    1,Yusuf,Bob,fair,0,,
    1,Yusuf,Bob,fair,1,run_out,
    """

  report = """
    Innings 1
      Old: 10 in 2.0 overs (batters 8, extras 5)
      New: 10 in 1.5 overs (batters 5, extras 5)
      Maidens by Zara: 0 -> 1
        line 2, innings 1, ball 0.1, Zara to Ann, bye 2: runs conceded 2 -> 0
        line 7, innings 1, ball 0.6, Zara to Ann, fair 0: now ends a maiden
      Best player: Yusuf -> Zara
        line 2, innings 1, ball 0.1, Zara to Ann, bye 2: runs conceded 2 -> 0
        line 7, innings 1, ball 0.6, Zara to Ann, fair 0: now ends a maiden
        line 13, innings 1, ball 1.5, Yusuf to Bob, fair 1, Bob run_out: no longer the bowler's wicket

    All innings
      Batting average of Bob: 8.00 -> 5.00
        line 9, innings 1, ball 1.2, Yusuf to Bob, wide 2: batter's runs 3 -> 0
      Strike rate of Bob: 133.33 -> 100.00
        line 9, innings 1, ball 1.2, Yusuf to Bob, wide 2: batter's runs 3 -> 0; no longer a ball faced
      Economy of Zara: 2.00 -> 0.00
        line 2, innings 1, ball 0.1, Zara to Ann, bye 2: runs conceded 2 -> 0
      Bowling average of Yusuf: 8.00 -> none
        line 13, innings 1, ball 1.5, Yusuf to Bob, fair 1, Bob run_out: no longer the bowler's wicket
      Economy of Yusuf: 8.00 -> 9.60
        line 9, innings 1, ball 1.2, Yusuf to Bob, wide 2: no longer advances the over

    Figures that changed in 1 innings, of 12 deliveries
      Maidens          1
      Best player      1
      Batting average  1
      Strike rate      1
      Bowling average  1
      Economy          2

    """

  with_tool(() => {
    expect run_on_deliveries("compare", deliveries) == CommandResult { stdout: report }
  })
}

test "a no-ball that the table counts can cost the next bowler a maiden" with scenarios {
  report = """
    Innings 1
      Old: 1 in 2.0 overs (batters 0, extras 1)
      New: 1 in 2.1 overs (batters 0, extras 1)
      Maidens by Yusuf: 1 -> 0
        line 2, innings 1, ball 0.1, Zara to Ann, no_ball 0: now advances the over
        line 9, innings 1, ball 1.2, Yusuf to Ann, fair 0: in an over that bowlers shared
        line 10, innings 1, ball 1.3, Yusuf to Ann, fair 0: in an over that bowlers shared
        line 11, innings 1, ball 1.4, Yusuf to Ann, fair 0: in an over that bowlers shared
        line 12, innings 1, ball 1.5, Yusuf to Ann, fair 0: in an over that bowlers shared
        line 13, innings 1, ball 1.6, Yusuf to Ann, fair 0: in an over that bowlers shared
        line 14, innings 1, ball 2.1, Yusuf to Ann, fair 0: no longer ends a maiden
      Best player: Yusuf -> Ann
        line 2, innings 1, ball 0.1, Zara to Ann, no_ball 0: now advances the over
        line 9, innings 1, ball 1.2, Yusuf to Ann, fair 0: in an over that bowlers shared
        line 10, innings 1, ball 1.3, Yusuf to Ann, fair 0: in an over that bowlers shared
        line 11, innings 1, ball 1.4, Yusuf to Ann, fair 0: in an over that bowlers shared
        line 12, innings 1, ball 1.5, Yusuf to Ann, fair 0: in an over that bowlers shared
        line 13, innings 1, ball 1.6, Yusuf to Ann, fair 0: in an over that bowlers shared
        line 14, innings 1, ball 2.1, Yusuf to Ann, fair 0: no longer ends a maiden

    All innings
      Economy of Zara: 1.00 -> 0.85
        line 2, innings 1, ball 0.1, Zara to Ann, no_ball 0: now advances the over

    Figures that changed in 1 innings, of 13 deliveries
      Maidens          1
      Best player      1
      Batting average  0
      Strike rate      0
      Bowling average  0
      Economy          1

    """

  with_tool(() => {
    write_file("table", standard_csv.replace("no_ball,yes", "no_ball,no"))
    expect compare_spells("Zara:n000000 Yusuf:000000") == CommandResult { stdout: report }
  })
}

test "a summary counts changed maidens, best players and players of the match" with scenarios {
  deliveries = """
    1,Zara,Ann,bye,2,,
    1,Zara,Ann,fair,0,,
    1,Zara,Ann,fair,0,,
    1,Zara,Ann,fair,0,,
    1,Zara,Ann,fair,0,,
    1,Zara,Ann,fair,0,,
    2,Ann,Yusuf,fair,4,,
    """

  summary = """
    Figures that changed in 2 innings, of 7 deliveries
      Maidens              1
      Best player          1
      Player of the match  1
      Batting average      0
      Strike rate          0
      Bowling average      0
      Economy              2

    """

  with_tool(() => {
    expect run_on_matches("compare --summary", deliveries, "final,1,10,Reds,1,Blues,2\n")
      == CommandResult { stdout: summary }
  })
}

test "a seed always gives the same deliveries" with scenarios {
  deliveries = """
    innings,bowler,batter,delivery,runs,dismissal,out
    1,Vaz,Ali,fair,4,,
    1,Vaz,Ali,leg_bye,4,,
    1,Vaz,Ali,fair,1,,
    1,Vaz,Bose,fair,2,,
    1,Vaz,Bose,wide,0,,
    1,Vaz,Bose,fair,1,,
    1,Vaz,Ali,fair,0,,
    1,Usman,Bose,fair,2,,
    1,Usman,Bose,fair,0,caught,Bose
    1,Usman,Clark,fair,0,,
    1,Usman,Clark,fair,6,,
    1,Usman,Clark,fair,0,,
    1,Usman,Clark,fair,6,,
    2,Khan,Lee,fair,0,,
    2,Khan,Lee,fair,0,lbw,Lee
    2,Khan,Nair,fair,1,,
    2,Khan,Mills,fair,0,,
    2,Khan,Mills,bye,4,,
    2,Khan,Mills,fair,2,,
    2,Jones,Nair,fair,4,,
    2,Jones,Nair,fair,6,,
    2,Jones,Nair,wide,0,,
    2,Jones,Nair,fair,2,,
    2,Jones,Nair,fair,1,,
    2,Jones,Mills,fair,1,,
    2,Jones,Nair,fair,0,,

    """

  with_tool(() => {
    expect run_command("generate --table table --seed 7 --innings 2 --overs 2")
      == CommandResult { stdout: deliveries }
  })
}

test "a summary counts the changes in a hundred made-up innings" with scenarios {
  summary = """
    Figures that changed in 100 innings, of 11,827 deliveries
      Maidens          33
      Best player      18
      Batting average  22
      Strike rate      22
      Bowling average  10
      Economy          10

    """

  with_tool(() => {
    expect run_command("compare --table table --seed 7 --innings 100 --summary")
      == CommandResult { stdout: summary }
  })
}

test "a mistake's line counts blank lines, with a byte-order mark and CR LF" with scenarios {
  rows = "\n1,Zara,Ann,fair,0,bowled,\n\n1,Zara,Ann,fair,4,,\n"
  with_tool(() => {
    write_file("balls", "\u{feff}{log_header}{rows}".replace("\n", "\r\n"))
    expect run_command("figures balls --table table")
      == refused("balls: Ann is already out, on line 5")
  })
}

test "a table that lists a dismissal in both columns of a row is refused" with scenarios {
  with_tool(() => {
    write_file(
      "table",
      standard_csv.replace("all,stumped hit_wicket,", "all,stumped hit_wicket,stumped "),
    )
    expect run_on_deliveries("figures", "1,Zara,Ann,fair,4,,\n")
      == refused("table: stumped is in both bowler_wickets and other_wickets, on line 3")
  })
}
