// Runs the real main on a simulated machine. The command line is tested here, and what each command
// prints is tested in commands/.
import server/scenarios { CommandResult, run_command, write_file }
import ./samples { log_header, matches_header, standard_csv }

const short_csv: Str = embed "../examples/short.csv"

// The machine starts with the standard table in "table", and examples/short.csv in "short".
pub fn with_tool(scene: fn()) {
  scenarios.run(
    main,
    autostart: false,
    files: [("table", standard_csv), ("short", short_csv)],
    scene,
  )
}

pub fn run_on_deliveries(command: Str, deliveries: Str) -> CommandResult {
  write_file("balls", log_header + deliveries)
  run_command("{command} balls --table table")
}

pub fn run_on_matches(command: Str, deliveries: Str, matches: Str) -> CommandResult {
  write_file("balls", log_header + deliveries)
  write_file("matches", matches_header + matches)
  run_command("{command} balls --table table --matches matches")
}

pub fn refused(message: Str) -> CommandResult {
  CommandResult { exit_code: 1, stderr: "cricket: {message}\n" }
}

test "results needs a file of matches" with scenarios {
  with_tool(() => {
    expect run_command("results short --table table").exit_code == 2
    expect run_command("results short --table table --matches gone")
      == refused("gone: no such file or folder")
  })
}

test "compare refuses a file together with options for making one up" with scenarios {
  option = each("--seed", "--innings", "--overs")
  with_tool(() => {
    refusal = run_command("compare short --table table {option} 7")
    expect refusal.exit_code == 2 and refusal.stdout.is_empty() and refusal.stderr.contains(option)
  })
}
