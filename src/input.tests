import random

data Entry { name: Text, runs: Int }

Entry is csv.Csv

// Each row's line and cells, and then the refusal if there is one.
fn rows_read(text: Str) -> List<Text> {
  var rows = List<Text>()
  each_row<Entry>(text, (line, entry) => rows.push("{line}: {entry.name} {entry.runs}")) catch e {
    rows.push(e.message)
  }

  rows
}

const whole_notes: [Str] = ["", "drive", `""`, `"a, b"`, ` "a ""thick"" edge" `, `""""`]
const open_notes: [Str] = [`"`, ` "`, `"drive`, `"a, b`, `"""`, `"a ""thick""`]

test "every line is a row, until one leaves a quote open and is refused" (seed: Int) {
  var rng = random.new(seed), text = "", expected = List<Text>(), is_refused = false, line = 0
  ending = each("\n", "\r\n")
  for row in 0..rng.between(1, 8) {
    while rng.chance(0.2) {
      text.add(ending)
      line += 1
    }

    notes = if rng.chance(0.2) { open_notes } else { whole_notes }
    note = notes[rng.below(notes.size)]
    text.add(if row == 0 { "name,runs,{note}{ending}" } else { "Ann,{row},{note}{ending}" })
    line += 1
    if is_refused { continue }

    is_refused = open_notes.has(note)
    if is_refused {
      expected.push("a quote isn't closed, on line {line}")
    } else if row > 0 {
      expected.push("{line}: Ann {row}")
    }
  }

  expect rows_read(text) == expected
  expect rows_read(text.trim_suffix(ending)) == expected
}

test "no quotes, commas or line breaks can hide a row" (seed: Int) {
  var rng = random.new(seed), text = "name,runs,note\n"
  for _ in 0..4 {
    text.add("Ann,4,")
    for _ in 0..rng.below(3) {
      text.add([`"`, `"`, `""`, ",", " ", "x", "\n"][rng.below(7)])
    }

    text.add("\n")
  }

  var count = 0
  each_row<Entry>(text, (_, _) => count += 1) catch _ { return }
  expect count == 4
}

test "a row may be of any length" {
  expect rows_read("name,runs,note\nAnn,4,\"{"x".repeat(2 << 20)}\"\n") == ["2: Ann 4"]
}

fn any_padding(edit rng: random.Rng) -> Str { ["", "", " ", "  ", "\t", " \t"][rng.below(6)] }

// Writes a cell in any of the ways that should read alike.
fn any_layout(edit rng: random.Rng, cell: Str) -> Text {
  padded = "{any_padding(edit rng)}{cell}{any_padding(edit rng)}"
  if rng.chance(0.7) { return padded }
  "{any_padding(edit rng)}\"{padded}\"{any_padding(edit rng)}"
}

test "however a heading is laid out, it's refused only if a name is repeated" (seed: Int) {
  var rng = random.new(seed)
  var columns: List<(Str, Str)> = [("name", "Ann"), ("runs", "4"), ("note", "drive")]
  repeated = if rng.chance(0.3) { columns[rng.below(3)] } else { none }
  if repeated is some(column) { columns.push(column) }
  for _ in 0..rng.below(6) { columns.push(("", ["", "Bob", "6"][rng.below(3)])) }
  rng.shuffle(edit columns)

  heading = columns.map(column => any_layout(edit rng, column.0)).join(",")
  row = columns.map(column => any_layout(edit rng, column.1)).join(",")
  (start, line) = each(("", 1), ("\u{feff}", 1), ("\n\r\n", 3))
  expected = if repeated is none {
    "{line + 1}: Ann 4"
  } else {
    "two columns have the same name, on line {line}"
  }

  expect rows_read("{start}{heading}\n{row}\n") == [expected]
}

test "the heading is the first line that isn't blank, and may start with a byte-order mark" {
  expect rows_read("\n\u{feff}name,runs\nAnn,4\n") == ["3: Ann 4"]
  expect rows_read(each("", "\n\n", " \nname,runs\n", "\n\u{feff}\nname,runs\n"))
    == ["there's no name column"]
}

test "a mistake's line counts the blank lines above the heading" {
  expect rows_read("\n\nname,ru\"ns\n")[0].contains(", on line 3")
  expect rows_read("\n\nname,runs\nAnn,4,\n")[0].ends_with(", on line 4")
  expect rows_read("\n\nname,runs\nAnn,four\n")[0].ends_with(", on line 4")
}

test "a heading is refused for its first mistake, even if it leaves a quote open too" {
  expect rows_read("name,ru\"ns,\"note\n")[0].starts_with("an unquoted cell contains a quote")
}
