// The cricket command. This is the only module that reads files or prints.
import cli
import io
import system
import ./ball_log
import ./card_report
import ./counting { Table }
import ./delivery { Innings }
import ./generator { Count }
import ./scoring
import ./season { Season }

// Rewrites a cricket game's batting and bowling figures from its deliveries.
type Command =
  | figures(deliveries: cli.File, FiguresOptions)  // print the new figures
  | generate(GenerateOptions)                      // print the deliveries of some made-up innings

data FiguresOptions {
  counts: cli.File,  // the table of how each delivery counts
}

data GenerateOptions {
  counts: cli.File,    // the table of how each delivery counts
  seed: Int = 1,       // the same seed gives the same innings
  innings: Count = 2,  // how many innings to make up
  overs: Count = 20,   // the most overs in an innings
}

Command is cli.Cli
GenerateOptions is cli.Cli { counts as "--table FILE" }
FiguresOptions is cli.Cli { counts as "--table FILE" }

// An input file that can't be read or doesn't make sense.
data Refusal { message: Text }

fn read_text(file: cli.File) -> Text {
  io.read_text(file.path()) catch e { fail Refusal { message: "{e.unquoted()}" } }
}

fn read_table(file: cli.File) -> Table {
  text = read_text(file)
  Table.parse(text) catch e { fail Refusal { message: "{file.text()}: {e.message}" } }
}

fn read_deliveries(file: cli.File, counts: Table) -> List<Innings> {
  text = read_text(file)
  ball_log.parse(text, counts) catch e { fail Refusal { message: "{file.text()}: {e.message}" } }
}

fn print_figures(file: cli.File, options: FiguresOptions) {
  counts = read_table(options.counts)
  all_innings = read_deliveries(file, counts)
  io.with_stdout(print => {
    var season = Season.new()
    for innings in all_innings {
      card = scoring.score(innings.deliveries, counts)
      season.add(card)
      print(card_report.innings_text(innings.name, card))
    }

    print(card_report.season_text(season))
  })
}

fn print_generated(options: GenerateOptions) {
  counts = read_table(options.counts)
  all_innings = generator.generate(counts, options.seed, options.innings, options.overs)
  io.with_stdout(print => print(ball_log.to_csv(all_innings)))
}

fn run(command: Command) {
  match command {
    :figures(file, options) => print_figures(file, options)
    :generate(options) => print_generated(options)
  }
}

fn main() -> u8 {
  command = cli.read<Command>("cricket") catch e { return cli.report(e) }
  run(command) catch e {
    return match e {
      Refusal(refusal) => io.report(1, "cricket: {system.unquoted_line(refusal.message)}")
      io.Error(reason) => io.report(3, "cricket: the output is incomplete: {reason}")
    }
  }

  0
}
