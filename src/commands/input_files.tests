// What the commands ignore in their files, and what they refuse.
import server/scenarios { CommandResult, run_command, write_file }
import ../main { refused, run_on_deliveries, run_on_matches, with_tool }
import ../samples { in_innings, log_header, spells, standard_csv }

test "unnamed columns are ignored in all three files, even with spaces or tabs" with scenarios {
  deliveries: List<Text> = [
    "innings, bowler, batter, delivery, runs, dismissal, out, , ",
    `1, Z, Ann, fair, 1, , , , "a ""thick"" edge, for one"`,
  ]
    + List.filled(5, "1, Z, Ann, fair, 0, , , , ")
    + ["2, Y, Bob, fair, 4, , , , \n"]

  matches = "match, overs, wickets, first_side, second_side, first_innings, second_innings,\t,\t\n"
    + "F, 1, 10, A, B, 1, 2,\t,\t\n"

  results = """
    Match F: B won by 10 wickets
      A 1 for 0 in 1.0 overs
      B 4 for 0 in 0.1 overs
      Player of the match: Bob, with 4 points

    Standings

    Side  Played  Won  Lost  Tied  No result  Points  Net run rate
    B          1    1     0     0          0       2       +23.000
    A          1    0     1     0          0       0       -23.000

    """

  with_tool(() => {
    write_file("table", standard_csv.replace(",", ", ").replace("\n", ", , \n"))
    write_file("balls", deliveries.join("\n"))
    write_file("matches", matches)
    expect run_command("results balls --table table --matches matches")
      == CommandResult { stdout: results }
  })
}

test "direction marks in names are ignored, and aren't printed" with scenarios {
  deliveries = """
    1,Zara\u{61c},\u{200f}Ann\u{200e},fair,4,,
    1,Zara,Ann,fair,1,,\u{200f}
    1,\u{200e} Zara,Bob,fair,0,run_out,Ann\u{200f}
    """

  figures = """
    Innings 1: 5 for 1 in 0.3 overs

    Batter  Runs  Balls
    Ann        5      2  run out
    Bob        0      1  not out
    Extras     0
    Total      5

    Bowler  Overs  Maidens  Runs  Wickets
    Zara      0.3        0     5        0

    Best player: Ann, with 5 points

    All innings

    Batter  Runs  Balls  Outs  Average  Strike rate
    Ann        5      2     1     5.00       250.00
    Bob        0      1     0        -         0.00

    Bowler  Overs  Maidens  Runs  Wickets  Average  Economy
    Zara      0.3        0     5        0        -    10.00

    """

  with_tool(() => {
    expect run_on_deliveries("figures", deliveries) == CommandResult { stdout: figures }
  })
}

test "bad input is named, and no figures are printed" with scenarios {
  with_tool(() => {
    write_file("bad", "{log_header}1,Zed,Ann,fair,0,,\n2,Zed,Ann,wide,0,lbw,\n")
    expect run_command("figures bad --table table")
      == refused("bad: the table doesn't allow lbw for wide, on line 3")

    expect run_command("figures short --table short")
      == refused("short: there's no bowled_again column")
    expect run_command("figures gone --table table") == refused("gone: no such file or folder")
    expect run_command("figures short").exit_code == 2
  })
}

test "a mistake's line counts blank lines, with a byte-order mark and CR LF" with scenarios {
  rows = "\n1,Zara,Ann,fair,0,bowled,\n\n1,Zara,Ann,fair,4,,\n"
  with_tool(() => {
    write_file("balls", "\u{feff}{log_header}{rows}".replace("\n", "\r\n"))
    expect run_command("figures balls --table table")
      == refused("balls: Ann is already out, on line 5")
  })
}

test "a table that lists a dismissal in both columns of a row is refused" with scenarios {
  with_tool(() => {
    write_file(
      "table",
      standard_csv.replace("all,stumped hit_wicket,", "all,stumped hit_wicket,stumped "),
    )
    expect run_on_deliveries("figures", "1,Zara,Ann,fair,4,,\n")
      == refused("table: stumped is in both bowler_wickets and other_wickets, on line 3")
  })
}

test "a non-striker can't be caught" with scenarios {
  with_tool(() => {
    expect run_on_deliveries("figures", "1,Zara,Ann,fair,4,,\n1,Zara,Ann,fair,0,caught,Bob\n")
      == refused("balls: only the batter on strike can be out caught, on line 3")
  })
}

test "a mistake in a match is named, and neither results nor compare prints anything"
    with scenarios {
  first = "1,Zara,Ann,fair,3,,\n1,Zara,Bob,fair,0,bowled,\n"
  (second, message) = each(
    (
      "2,Ann,Yusuf,fair,2,,\n2,Ann,Yusuf,no_ball,1,,\n2,Ann,Zara,fair,0,,\n",
      "balls: innings 2 is already finished, on line 6",
    ),
    ("2,Ann,Bob,fair,4,,\n", "balls: Bob bats in both innings of match final"),
    ("2,Ann,Zara,fair,4,,\nnets,Zara,Ann,fair,1,,\n", "matches: innings nets isn't in any match"),
    ("", "matches: innings 2 isn't in the deliveries, on line 3"),
  )

  command = each("results", "compare", "compare --summary")
  with_tool(() => {
    expect run_on_matches(
      command,
      first + second,
      "rain,1,1,Reds,,Blues,\nfinal,1,1,Reds,1,Blues,2\n",
    ) == refused(message)
  })
}

test "ditto marks in the deliveries are refused, at the first of them" with scenarios {
  deliveries = """
    innings,bowler,batter,delivery,runs,dismissal,out,note
    1,Z,Ann,fair,4,,,drive
    1,Z,Ann,fair,4,,,"
    1,Z,Ann,fair,4,,,"

    """

  with_tool(() => {
    write_file("balls", deliveries)
    expect run_command("figures balls --table table")
      == refused("balls: a quote isn't closed, on line 3")
  })
}

test "ditto marks in the matches are refused, at the first of them" with scenarios {
  matches = """
    match,overs,wickets,first_side,second_side,first_innings,second_innings,ground
    F,1,10,A,B,1,2,"Park, north end"
    G,1,10,A,C,,,Oval
    K,1,10,B,C,,,"
    L,1,10,C,A,,,"

    """

  first = in_innings("1", spells("Z:100000"))
  with_tool(() => {
    write_file("balls", "{log_header}{first}2,Y,Bob,fair,4,,\n")
    write_file("matches", matches)
    expect run_command("results balls --table table --matches matches")
      == refused("matches: a quote isn't closed, on line 4")
  })
}
