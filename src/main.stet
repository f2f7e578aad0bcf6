// The cricket command. This is the only module that reads files or prints.
import cli
import io
import system
import ./ball_log
import ./card_report
import ./comparison
import ./comparison_report
import ./counting { Table }
import ./delivery { Innings }
import ./fixtures
import ./generator { Count }
import ./match_report
import ./matches { Match }
import ./scoring
import ./season { Season }
import ./standings { Standings }

const default_seed = 1
const default_innings = 2
const default_overs = 20

// Rewrites a cricket game's batting and bowling figures from its deliveries.
type Command =
  | figures(deliveries: cli.File, FiguresOptions)  // print the new figures
  | results(deliveries: cli.File, ResultsOptions)  // print each match's result, and the standings
  | generate(GenerateOptions)                      // print the deliveries of some made-up innings
  // trace what changed, in a file or in made-up innings
  | compare(deliveries: cli.File?, CompareOptions)

data FiguresOptions {
  counts: cli.File,  // the table of how each delivery counts
}

data ResultsOptions {
  counts: cli.File,   // the table of how each delivery counts
  matches: cli.File,  // each match's sides, innings, overs and wickets
}

data GenerateOptions {
  counts: cli.File,                  // the table of how each delivery counts
  seed: Int = default_seed,          // the same seed gives the same innings
  innings: Count = default_innings,  // how many innings to make up
  overs: Count = default_overs,      // the most overs in an innings
}

data CompareOptions {
  counts: cli.File,    // the table of how each delivery counts
  matches: cli.File?,  // also trace each changed player of these matches
  summary: Bool,       // only count the changes
  seed: Int?,          // as for generate, if there's no file
  innings: Count?,     // as for generate, if there's no file
  overs: Count?,       // as for generate, if there's no file
}

fn CompareOptions.asks_to_generate(self) -> Bool {
  @seed is not none or @innings is not none or @overs is not none
}

Command is cli.Cli
CompareOptions is cli.Cli { counts as "--table FILE", matches as "--matches FILE" }
GenerateOptions is cli.Cli { counts as "--table FILE" }
FiguresOptions is cli.Cli { counts as "--table FILE" }
ResultsOptions is cli.Cli { counts as "--table FILE", matches as "--matches FILE" }

// An input file that can't be read or doesn't make sense.
data Refusal { message: Text }

fn read_text(file: cli.File) -> Text {
  io.read_text(file.path()) catch e { fail Refusal { message: "{e.unquoted()}" } }
}

fn read_table(file: cli.File) -> Table {
  text = read_text(file)
  Table.parse(text) catch e { fail Refusal { message: "{file.text()}: {e.message}" } }
}

fn read_deliveries(file: cli.File, counts: Table) -> List<Innings> {
  text = read_text(file)
  ball_log.parse(text, counts) catch e { fail Refusal { message: "{file.text()}: {e.message}" } }
}

// `source` says where the innings came from, in case the mistake is in them.
fn read_matches(file: cli.File, all_innings: [Innings], source: Str, counts: Table) -> List<Match> {
  text = read_text(file)
  listed = fixtures.parse(text, all_innings) catch e {
    fail Refusal { message: "{file.text()}: {e.message}" }
  }

  listed.map(fixture => Match.of(fixture, all_innings, counts)) catch e {
    fail Refusal { message: "{source}: {e.message}" }
  }
}

fn print_figures(file: cli.File, options: FiguresOptions) {
  counts = read_table(options.counts)
  all_innings = read_deliveries(file, counts)
  io.with_stdout(print => {
    var season = Season.new()
    for innings in all_innings {
      card = scoring.score(innings.deliveries, counts)
      season.add(card)
      print(card_report.innings_text(innings.name, card))
    }

    print(card_report.season_text(season))
  })
}

fn print_results(file: cli.File, options: ResultsOptions) {
  counts = read_table(options.counts)
  all_matches = read_matches(options.matches, read_deliveries(file, counts), file.text(), counts)
  io.with_stdout(print => {
    var standings = Standings.new()
    for played in all_matches {
      standings.add(played)
      print(match_report.match_text(played))
    }

    print(match_report.standings_text(standings))
  })
}

fn print_generated(options: GenerateOptions) {
  counts = read_table(options.counts)
  all_innings = generator.generate(counts, options.seed, options.innings, options.overs)
  io.with_stdout(print => print(ball_log.to_csv(all_innings)))
}

fn print_comparison(file: cli.File?, options: CompareOptions) {
  counts = read_table(options.counts)
  all_innings = if file is some(named) {
    read_deliveries(named, counts)
  } else {
    seed = options.seed else default_seed
    generator.generate(
      counts,
      seed,
      options.innings else default_innings,
      options.overs else default_overs,
    )
  }

  source = file?.text() else "the made-up innings"
  all_matches = options.matches.map(named => read_matches(named, all_innings, source, counts))
  io.with_stdout(print => {
    summary = comparison.compare(all_innings, all_matches, counts, section => {
      if not options.summary { comparison_report.print_section(section, print) }
    })

    print(comparison_report.summary_text(summary))
  })
}

fn run(command: Command) {
  match command {
    :figures(file, options) => print_figures(file, options)
    :results(file, options) => print_results(file, options)
    :generate(options) => print_generated(options)
    :compare(file, options) => print_comparison(file, options)
  }
}

fn main() -> u8 {
  command = cli.read<Command>("cricket") catch e { return cli.report(e) }
  if command is :compare(some(_), options) and options.asks_to_generate() {
    return cli.report(cli.invalid("cricket", "--seed, --innings and --overs don't apply to a file"))
  }

  run(command) catch e {
    return match e {
      Refusal(refusal) => io.report(1, "cricket: {system.unquoted_line(refusal.message)}")
      io.Error(reason) => io.report(3, "cricket: the output is incomplete: {reason}")
    }
  }

  0
}
