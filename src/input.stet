// What the command's CSV files have in common.
import csv

pub data BadInput { message: Text }

// This is worded like the csv library's own messages.
pub fn bad_line(line: Int, message: Str) -> BadInput {
  BadInput { message: "{message}, on line {line}" }
}

const leniency = csv.Leniency { trim_around_quotes: true }

// Passes each row to `handle`, with its line number. Spaces around a cell are ignored.
pub fn each_row<T: csv.Csv + Owned>(text: Str, handle: fn(Int, T) fails BadInput) {
  read_rows<T>(text.lines(), handle) catch e {
    match e {
      BadInput(mistake) => fail mistake
      csv.ParseError(_) | csv.RecordError(_) => fail BadInput { message: "{e}" }
    }
  }
}

fn read_rows<T: csv.Csv + Owned>(lines: [Str], handle: fn(Int, T) fails BadInput) {
  var reader = csv.named_line_reader_with(csv.Options { leniency, max_row_bytes: Size.largest() })

  // The reader is given the blank lines above the heading too, since `decode` numbers its errors by
  // the lines that it has seen.
  heading_at = lines.find_where(line => not line.is_empty()) else lines.size
  for blank in lines[..heading_at] { _ = reader.add_line(blank) }

  if lines.get(heading_at) is some(heading) { read_heading(edit reader, heading_at + 1, heading) }
  check_columns<T>(reader.names)

  for at in heading_at + 1..lines.size {
    if read_line(edit reader, at + 1, lines[at]) {
      handle(at + 1, reader.decode<T>(csv.RecordOptions { trim_cells: true }))
    }
  }
}

// The reader can't trim its names, and would take two unnamed columns that each hold a space for a
// repeat. It only gets names from a line of CSV, so the trimmed ones are written out again for it.
fn read_heading(edit reader: csv.LineReader, number: Size, line: Str) {
  names = split_heading(number, line).map(name => "{name.trim()}")
  var trimmed = ""
  csv.add_exact_row(edit trimmed, names, ',')
  _ = read_line(edit reader, number, trimmed)
}

// `csv.rows` takes no options, so `repair` first drops any spaces around quotes. A LineReader would
// need no repair, but it reports an open quote ahead of an earlier mistake in the line.
fn split_heading(number: Size, line: Str) -> List<Text> {
  rows = csv.rows(csv.repair(line, ',', leniency), ',') catch e {
    fail csv.ParseError { line: number, kind: e.kind }
  }

  rows.first() else []  // A byte-order mark by itself makes no row.
}

fn check_columns<T: csv.Csv>(names: [Text]) {
  for column in csv.column_names<T>() {
    if not names.has(column) { fail BadInput { message: "there's no {column} column" } }
  }
}

// Returns true if the line is a row, and not the heading or blank. A quote has to close on its own
// line, since two ditto marks would otherwise quote all the rows between them.
fn read_line(edit reader: csv.LineReader, number: Size, line: Str) -> Bool {
  outcome = reader.add_line(line)
  if outcome is :invalid(kind) { fail csv.ParseError { line: number, kind } }
  if reader.is_mid_row() { fail csv.ParseError { line: number, kind: :unclosed_quote } }
  outcome is :row
}
