// What the command's CSV files have in common.
import csv

pub data BadInput { message: Text }

// This is worded like the csv library's own messages.
pub fn bad_line(line: Int, message: Str) -> BadInput {
  BadInput { message: "{message}, on line {line}" }
}

// Passes each row to `handle`, with its line number. Spaces around a cell are ignored.
pub fn each_row<T: csv.Csv + Owned>(text: Str, handle: fn(Int, T) fails BadInput) {
  strict = csv.repair(text, ',', csv.Leniency { trim_around_quotes: true })
  var reader = csv.named_reader(strict, ',') catch e { fail BadInput { message: "{e}" } }
  reader.rename_columns(name => name.trim()) catch e { fail BadInput { message: "{e}" } }
  for column in csv.column_names<T>() {
    if not reader.names.has(column) { fail BadInput { message: "there's no {column} column" } }
  }

  while (reader.next() catch e { fail BadInput { message: "{e}" } }) {
    row = reader.decode<T>(csv.RecordOptions { trim_cells: true }) catch e {
      fail BadInput { message: "{e}" }
    }

    handle(reader.line, row)
  }
}
