// These tests run the real main on a simulated machine.
import server/scenarios { CommandResult, run_command, write_file }
import ./samples { log_header, standard_csv }

const short_csv: Str = embed "../examples/short.csv"
const short_figures: Str = embed "../examples/short.figures.txt"
const short_comparison: Str = embed "../examples/short.compare.txt"

fn with_tool(scene: fn()) {
  scenarios.run(
    main,
    autostart: false,
    files: [("table", standard_csv), ("short", short_csv)],
    scene,
  )
}

fn refused(message: Str) -> CommandResult {
  CommandResult { exit_code: 1, stderr: "cricket: {message}\n" }
}

test "figures prints each innings and then the averages" with scenarios {
  with_tool(() => {
    expect run_command("figures short --table table") == CommandResult { stdout: short_figures }
  })
}

test "bad input is named, and no figures are printed" with scenarios {
  with_tool(() => {
    write_file("bad", "{log_header}1,Zed,Ann,fair,0,,\n2,Zed,Ann,wide,0,lbw,\n")
    expect run_command("figures bad --table table")
      == refused("bad: the table doesn't allow lbw for wide, on line 3")

    expect run_command("figures short --table short")
      == refused("short: there's no bowled_again column")
    expect run_command("figures gone --table table") == refused("gone: no such file or folder")
    expect run_command("figures short").exit_code == 2
  })
}

test "figures reads what generate prints" with scenarios {
  with_tool(() => {
    write_file("made", run_command("generate --table table --seed 7 --innings 3 --overs 1").stdout)
    headings = run_command("figures made --table table").stdout
      .lines()
      .filter(line => line.starts_with("Innings"))
    expect headings.size == 3 and headings[0].ends_with("in 1.0 overs")
    expect run_command("generate --table table --overs 0").exit_code == 2
  })
}

test "generate's defaults are seed 1, two innings and 20 overs" with scenarios {
  with_tool(() => {
    expect run_command("generate --table table")
      == run_command("generate --table table --seed 1 --innings 2 --overs 20")
  })
}

test "compare traces each change, or only counts them" with scenarios {
  with_tool(() => {
    expect run_command("compare short --table table") == CommandResult { stdout: short_comparison }
    summary = run_command("compare short --table table --summary").stdout
    expect summary.starts_with("Figures that changed") and short_comparison.ends_with(summary)
  })
}

test "compare makes up the same innings as generate, down to their line numbers" with scenarios {
  options = each("", " --seed -3 --innings 5 --overs 4")
  with_tool(() => {
    write_file("made", run_command("generate --table table{options}").stdout)
    from_file = run_command("compare made --table table")
    expect from_file.exit_code == 0 and from_file.stdout.contains("    line ")
    expect run_command("compare --table table{options}") == from_file
  })
}

test "compare refuses a file together with options for making one up" with scenarios {
  option = each("--seed", "--innings", "--overs")
  with_tool(() => {
    expect run_command("compare short --table table {option} 1").exit_code == 2
  })
}
