// The cards that `figures` prints, and how they say that each batter was out.
import server/scenarios { CommandResult, run_command, write_file }
import ../main { run_on_deliveries, with_tool }
import ../samples { standard_csv }

const short_figures: Str = embed "../../examples/short.figures.txt"

test "figures prints each innings and then the averages" with scenarios {
  with_tool(() => {
    expect run_command("figures short --table table") == CommandResult { stdout: short_figures }
  })
}

test "a bowler's wicket is written with the bowler's name" with scenarios {
  deliveries = """
    1,Zara,Ann,fair,4,,
    1,Zara,Ann,fair,0,bowled,
    1,Zara,Cat,fair,1,,
    1,Zara,Bob,fair,6,,
    1,Zara,Bob,fair,0,caught,
    1,Zara,Dev,fair,0,,
    1,Yusuf,Cat,fair,0,lbw,
    1,Yusuf,Eve,fair,0,stumped,Eve
    1,Yusuf,Flo,fair,2,,
    1,Yusuf,Flo,fair,0,hit_wicket,
    """

  figures = """
    Innings 1: 13 for 5 in 1.4 overs

    Batter  Runs  Balls
    Ann        4      2  b Zara
    Cat        1      2  lbw b Yusuf
    Bob        6      2  caught b Zara
    Dev        0      1  not out
    Eve        0      1  stumped b Yusuf
    Flo        2      2  hit wicket b Yusuf
    Extras     0
    Total     13

    Bowler  Overs  Maidens  Runs  Wickets
    Zara      1.0        0    11        2
    Yusuf     0.4        0     2        3

    Best player: Yusuf, with 60 points

    All innings

    Batter  Runs  Balls  Outs  Average  Strike rate
    Ann        4      2     1     4.00       200.00
    Cat        1      2     1     1.00        50.00
    Bob        6      2     1     6.00       300.00
    Dev        0      1     0        -         0.00
    Eve        0      1     1     0.00         0.00
    Flo        2      2     1     2.00       100.00

    Bowler  Overs  Maidens  Runs  Wickets  Average  Economy
    Zara      1.0        0    11        2     5.50    11.00
    Yusuf     0.4        0     2        3     0.66     3.00

    """

  with_tool(() => {
    expect run_on_deliveries("figures", deliveries) == CommandResult { stdout: figures }
  })
}

test "a wicket that isn't the bowler's names no bowler, and may be the non-striker's"
    with scenarios {
  deliveries = """
    1,Zara,Ann,fair,0,run_out,Bob
    1,Zara,Ann,fair,2,,
    1,Zara,Ann,fair,0,hit_twice,
    1,Zara,Dev,fair,1,,
    1,Zara,Cat,fair,0,obstructing,Dev
    """

  figures = """
    Innings 1: 3 for 3 in 0.5 overs

    Batter  Runs  Balls
    Ann        2      3  hit the ball twice
    Bob        0      0  run out
    Dev        1      1  obstructing the field
    Cat        0      1  not out
    Extras     0
    Total      3

    Bowler  Overs  Maidens  Runs  Wickets
    Zara      0.5        0     3        0

    Best player: Ann, with 2 points

    All innings

    Batter  Runs  Balls  Outs  Average  Strike rate
    Ann        2      3     1     2.00        66.66
    Bob        0      0     1     0.00            -
    Dev        1      1     1     1.00       100.00
    Cat        0      1     0        -         0.00

    Bowler  Overs  Maidens  Runs  Wickets  Average  Economy
    Zara      0.5        0     3        0        -     3.60

    """

  with_tool(() => {
    expect run_on_deliveries("figures", deliveries) == CommandResult { stdout: figures }
  })
}

test "a card names no bowler for a wicket that the table doesn't give them" with scenarios {
  deliveries = """
    1,Zara,Ann,fair,4,,
    1,Zara,Ann,wide,0,stumped,
    1,Zara,Bob,fair,0,stumped,
    """

  figures = """
    Innings 1: 5 for 2 in 0.2 overs

    Batter  Runs  Balls
    Ann        4      1  stumped
    Bob        0      1  stumped b Zara
    Extras     1
    Total      5

    Bowler  Overs  Maidens  Runs  Wickets
    Zara      0.2        0     5        1

    Best player: Zara, with 20 points

    All innings

    Batter  Runs  Balls  Outs  Average  Strike rate
    Ann        4      1     1     4.00       400.00
    Bob        0      1     1     0.00         0.00

    Bowler  Overs  Maidens  Runs  Wickets  Average  Economy
    Zara      0.2        0     5        1     5.00    15.00

    """

  with_tool(() => {
    write_file("table", standard_csv.replace("all,stumped hit_wicket,", "all,hit_wicket,stumped "))
    expect run_on_deliveries("figures", deliveries) == CommandResult { stdout: figures }
  })
}

test "a wicket off a wide or a no-ball is written like any other" with scenarios {
  deliveries = """
    1,Zara,Ann,wide,0,stumped,
    1,Zara,Cat,no_ball,1,run_out,
    1,Zara,Bob,leg_bye,2,,
    1,Zara,Bob,wide,0,hit_wicket,
    1,Zara,Eve,fair,4,,
    """

  figures = """
    Innings 1: 10 for 3 in 0.2 overs

    Batter  Runs  Balls
    Ann        0      0  stumped b Zara
    Cat        1      1  run out
    Bob        0      1  hit wicket b Zara
    Eve        4      1  not out
    Extras     5
    Total     10

    Bowler  Overs  Maidens  Runs  Wickets
    Zara      0.2        0     8        2

    Best player: Zara, with 40 points

    All innings

    Batter  Runs  Balls  Outs  Average  Strike rate
    Ann        0      0     1     0.00            -
    Cat        1      1     1     1.00       100.00
    Bob        0      1     1     0.00         0.00
    Eve        4      1     0        -       400.00

    Bowler  Overs  Maidens  Runs  Wickets  Average  Economy
    Zara      0.2        0     8        2     4.00    24.00

    """

  with_tool(() => {
    expect run_on_deliveries("figures", deliveries) == CommandResult { stdout: figures }
  })
}

test "a wicket in a shared over names that ball's bowler, spelled as on the rest of the card"
    with scenarios {
  deliveries = """
    1,Zara,Ann,fair,4,,
    1,Zara,Ann,fair,0,,
    1,de Silva,Ann,fair,0,,
    1,de  Silva,Ann,fair,0,caught,
    1,de Silva,Cat,fair,1,,
    """

  figures = """
    Innings 1: 5 for 1 in 0.5 overs

    Batter  Runs  Balls
    Ann        4      4  caught b de Silva
    Cat        1      1  not out
    Extras     0
    Total      5

    Bowler    Overs  Maidens  Runs  Wickets
    Zara        0.2        0     4        0
    de Silva    0.3        0     1        1

    Best player: de Silva, with 20 points

    All innings

    Batter  Runs  Balls  Outs  Average  Strike rate
    Ann        4      4     1     4.00       100.00
    Cat        1      1     0        -       100.00

    Bowler    Overs  Maidens  Runs  Wickets  Average  Economy
    Zara        0.2        0     4        0        -    12.00
    de Silva    0.3        0     1        1     1.00     2.00

    """

  with_tool(() => {
    expect run_on_deliveries("figures", deliveries) == CommandResult { stdout: figures }
  })
}

test "each innings' card gives only its own dismissals" with scenarios {
  deliveries = """
    first,Zara,Ann,fair,1,,
    first,Zara,Bob,fair,0,bowled,
    second,Yusuf,Bob,fair,3,,
    second,Yusuf,Ann,fair,0,lbw,
    third,Zara,Ann,fair,2,run_out,
    third,Zara,Bob,fair,0,caught,
    """

  figures = """
    Innings first: 1 for 1 in 0.2 overs

    Batter  Runs  Balls
    Ann        1      1  not out
    Bob        0      1  b Zara
    Extras     0
    Total      1

    Bowler  Overs  Maidens  Runs  Wickets
    Zara      0.2        0     1        1

    Best player: Zara, with 20 points

    Innings second: 3 for 1 in 0.2 overs

    Batter  Runs  Balls
    Bob        3      1  not out
    Ann        0      1  lbw b Yusuf
    Extras     0
    Total      3

    Bowler  Overs  Maidens  Runs  Wickets
    Yusuf     0.2        0     3        1

    Best player: Yusuf, with 20 points

    Innings third: 2 for 2 in 0.2 overs

    Batter  Runs  Balls
    Ann        2      1  run out
    Bob        0      1  caught b Zara
    Extras     0
    Total      2

    Bowler  Overs  Maidens  Runs  Wickets
    Zara      0.2        0     2        1

    Best player: Zara, with 20 points

    All innings

    Batter  Runs  Balls  Outs  Average  Strike rate
    Ann        3      3     2     1.50       100.00
    Bob        3      3     2     1.50       100.00

    Bowler  Overs  Maidens  Runs  Wickets  Average  Economy
    Zara      0.4        0     3        2     1.50     4.50
    Yusuf     0.2        0     3        1     3.00     9.00

    """

  with_tool(() => {
    expect run_on_deliveries("figures", deliveries) == CommandResult { stdout: figures }
  })
}
