// The innings that `generate` prints, and that `compare` makes up when it has no file.
import server/scenarios { CommandResult, run_command, write_file }
import ../main { refused, with_tool }
import ../samples { matches_header }

test "a seed always gives the same deliveries" with scenarios {
  deliveries = """
    innings,bowler,batter,delivery,runs,dismissal,out
    1,Vaz,Ali,fair,4,,
    1,Vaz,Ali,leg_bye,4,,
    1,Vaz,Ali,fair,1,,
    1,Vaz,Bose,fair,2,,
    1,Vaz,Bose,wide,0,,
    1,Vaz,Bose,fair,1,,
    1,Vaz,Ali,fair,0,,
    1,Usman,Bose,fair,2,,
    1,Usman,Bose,fair,0,caught,Bose
    1,Usman,Clark,fair,0,,
    1,Usman,Clark,fair,6,,
    1,Usman,Clark,fair,0,,
    1,Usman,Clark,fair,6,,
    2,Khan,Lee,fair,0,,
    2,Khan,Lee,fair,0,lbw,Lee
    2,Khan,Nair,fair,1,,
    2,Khan,Mills,fair,0,,
    2,Khan,Mills,bye,4,,
    2,Khan,Mills,fair,2,,
    2,Jones,Nair,fair,4,,
    2,Jones,Nair,fair,6,,
    2,Jones,Nair,wide,0,,
    2,Jones,Nair,fair,2,,
    2,Jones,Nair,fair,1,,
    2,Jones,Mills,fair,1,,
    2,Jones,Nair,fair,0,,

    """

  with_tool(() => {
    expect run_command("generate --table table --seed 7 --innings 2 --overs 2")
      == CommandResult { stdout: deliveries }
  })
}

test "generate's defaults are seed 1, two innings and 20 overs" with scenarios {
  with_tool(() => {
    expect run_command("generate --table table")
      == run_command("generate --table table --seed 1 --innings 2 --overs 20")
  })
}

test "figures reads what generate prints" with scenarios {
  with_tool(() => {
    write_file("made", run_command("generate --table table --seed 7 --innings 3 --overs 1").stdout)
    headings = run_command("figures made --table table").stdout
      .lines()
      .filter(line => line.starts_with("Innings"))
    expect headings.size == 3 and headings[0].ends_with("in 1.0 overs")
    expect run_command("generate --table table --overs 0").exit_code == 2
  })
}

test "compare makes up the same innings as generate, down to their line numbers" with scenarios {
  options = each("", " --seed -3 --innings 5 --overs 4")
  with_tool(() => {
    write_file("made", run_command("generate --table table{options}").stdout)
    from_file = run_command("compare made --table table")
    expect from_file.exit_code == 0 and from_file.stdout.contains("    line ")
    expect run_command("compare --table table{options}") == from_file
  })
}

test "a summary counts the changes in a hundred made-up innings" with scenarios {
  summary = """
    Figures that changed in 100 innings, of 11,827 deliveries
      Maidens          33
      Best player      18
      Batting average  22
      Strike rate      22
      Bowling average  10
      Economy          10

    """

  with_tool(() => {
    expect run_command("compare --table table --seed 7 --innings 100 --summary")
      == CommandResult { stdout: summary }
  })
}

test "compare takes matches for made-up innings, and refuses innings that are too long for them"
    with scenarios {
  with_tool(() => {
    write_file("made", run_command("generate --table table --overs 2").stdout)
    write_file("matches", "{matches_header}A,2,10,Home,1,Away,2\n")
    from_file = run_command("compare made --table table --matches matches")
    expect from_file.stdout.contains("Player of the match")
    expect run_command("compare --table table --matches matches --overs 2") == from_file

    // The first over has a wide in it, so it ends on line 8.
    write_file("matches", "{matches_header}A,1,10,Home,1,Away,2\n")
    expect run_command("compare --table table --matches matches --overs 2")
      == refused("the made-up innings: innings 1 is already finished, on line 9")
  })
}
