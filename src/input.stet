// What the command's CSV files have in common.
import csv

pub data BadInput { message: Text }

// This is worded like the csv library's own messages.
pub fn bad_line(line: Int, message: Str) -> BadInput {
  BadInput { message: "{message}, on line {line}" }
}

const leniency = csv.Leniency { trim_around_quotes: true }

// Passes each row to `handle`, with its line number. Spaces around a cell are ignored. A row is one
// line, since two ditto marks would otherwise quote all the rows between them.
pub fn each_row<T: csv.Csv + Owned>(text: Str, handle: fn(Int, T) fails BadInput) {
  var reader = csv.named_line_reader_with(csv.Options { leniency, max_row_bytes: Size.largest() })
  for at, line in text.lines() {
    if reader.names.is_empty() and not line.is_empty() {
      _ = read_line(edit reader, trim_heading(line) catch e { fail bad_csv(at + 1, e.kind) })
      check_columns<T>(reader.names)
    } else if read_line(edit reader, line) {
      row = reader.decode<T>(csv.RecordOptions { trim_cells: true }) catch e {
        fail BadInput { message: "{e}" }
      }

      handle(at + 1, row)
    }
  }

  check_columns<T>(reader.names)  // The file may be empty.
}

// Returns true if the line is a row, and not the heading or blank.
fn read_line(edit reader: csv.LineReader, line: Str) -> Bool {
  outcome = reader.add_line(line)
  if outcome is :invalid(kind) { fail bad_csv(reader.line, kind) }
  if reader.is_mid_row() { fail bad_csv(reader.line, :unclosed_quote) }
  outcome is :row
}

// The reader refuses a repeated name unless it's empty, so it has to be given them trimmed.
fn trim_heading(line: Str) -> Text {
  var heading = ""
  for names in csv.rows(csv.repair(line, ',', leniency), ',') {
    csv.add_exact_row(edit heading, names.map(name => "{name.trim()}"), ',')
  }

  heading
}

fn check_columns<T: csv.Csv>(names: [Text]) {
  for column in csv.column_names<T>() {
    if not names.has(column) { fail BadInput { message: "there's no {column} column" } }
  }
}

fn bad_csv(line: Size, kind: csv.ErrorKind) -> BadInput {
  BadInput { message: "{csv.ParseError { line, kind }}" }
}
