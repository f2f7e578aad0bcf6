// The results and the standings that `results` prints.
import server/scenarios { CommandResult, run_command, write_file }
import ../main { run_on_matches, with_tool }
import ../samples { in_innings, spells, standard_csv }

const league_csv: Str = embed "../../examples/league.csv"
const league_matches: Str = embed "../../examples/league.matches.csv"
const league_results: Str = embed "../../examples/league.results.txt"

test "results prints the matches in their file's order, and then the standings" with scenarios {
  with_tool(() => {
    write_file("league", league_csv)
    write_file("matches", league_matches)
    expect run_command("results league --table table --matches matches")
      == CommandResult { stdout: league_results }
  })
}

test "with no matches, the standings are just their heading" with scenarios {
  with_tool(() => {
    expect run_on_matches("results", "", "") == CommandResult {
      stdout: "Standings\n\nSide  Played  Won  Lost  Tied  No result  Points  Net run rate\n",
    }
  })
}

test "the player of the match adds their batting to their bowling" with scenarios {
  deliveries = """
    1,Zara,Ann,fair,6,,
    1,Zara,Ann,fair,6,,
    1,Zara,Ann,fair,1,,
    1,Zara,Bob,wide,0,,
    1,Zara,Bob,fair,6,,
    1,Zara,Bob,fair,6,,
    1,Zara,Bob,fair,0,,
    2,Bob,Yusuf,fair,6,,
    2,Bob,Yusuf,fair,6,,
    2,Bob,Yusuf,fair,6,,
    2,Bob,Yusuf,fair,4,,
    2,Bob,Yusuf,fair,0,bowled,
    2,Bob,Zara,leg_bye,1,,
    """

  results = """
    Match final: Reds won by 3 runs
      Reds 26 for 0 in 1.0 overs
      Blues 23 for 1 in 1.0 overs
      Player of the match: Bob, with 32 points

    Standings

    Side   Played  Won  Lost  Tied  No result  Points  Net run rate
    Reds        1    1     0     0          0       2        +3.000
    Blues       1    0     1     0          0       0        -3.000

    """

  with_tool(() => {
    expect run_on_matches("results", deliveries, "final,1,2,Reds,1,Blues,2")
      == CommandResult { stdout: results }
  })
}

test "a wicket on the winning ball is in the score, but not the margin or the rate" with scenarios {
  deliveries = """
    1,Zara,Ann,fair,2,,
    1,Zara,Ann,fair,0,,
    1,Zara,Ann,fair,1,,
    2,Bob,Yusuf,fair,0,caught,
    2,Bob,Zara,fair,3,,
    2,Bob,Xia,wide,0,stumped,
    """

  results = """
    Match cup: Blues won by 1 wicket
      Reds 3 for 0 in 0.3 overs
      Blues 4 for 2 in 0.2 overs
      Player of the match: Bob, with 40 points

    Standings

    Side   Played  Won  Lost  Tied  No result  Points  Net run rate
    Blues       1    1     0     0          0       2        +6.000
    Reds        1    0     1     0          0       0        -6.000

    """

  with_tool(() => {
    expect run_on_matches("results", deliveries, "cup,5,2,Reds,1,Blues,2")
      == CommandResult { stdout: results }
  })
}

test "the table says when a match's overs are bowled" with scenarios {
  deliveries = """
    1,Zara,Ann,fair,4,,
    1,Zara,Ann,fair,0,,
    1,Zara,Ann,fair,0,,
    1,Zara,Ann,fair,0,,
    1,Zara,Ann,fair,0,,
    1,Zara,Ann,fair,1,,
    2,Bob,Yusuf,fair,0,,
    2,Bob,Yusuf,wide,0,,
    2,Bob,Yusuf,fair,0,,
    2,Bob,Yusuf,fair,0,,
    2,Bob,Yusuf,fair,2,,
    2,Bob,Yusuf,fair,0,,
    """

  results = """
    Match juniors: Reds won by 1 run
      Reds 5 for 0 in 1.0 overs
      Blues 4 for 0 in 1.0 overs
      Player of the match: Ann, with 5 points

    Standings

    Side   Played  Won  Lost  Tied  No result  Points  Net run rate
    Reds        1    1     0     0          0       2        +1.000
    Blues       1    0     1     0          0       0        -1.000

    """

  with_tool(() => {
    write_file("table", standard_csv.replace("wide,yes,no,1", "wide,no,no,2"))
    expect run_on_matches("results", deliveries, "juniors,1,10,Reds,1,Blues,2")
      == CommandResult { stdout: results }
  })
}

test "a chase whose overs were ended by the old count can have no result" with scenarios {
  first = in_innings("1", spells("Z:666666"))
  second = in_innings("2", spells("Y:w00000", "Bob"))
  with_tool(() => {
    results = run_on_matches("results", first + second, "final,1,10,Reds,1,Blues,2\n").stdout
    expect results.starts_with("Match final: no result\n")
  })
}
