import random
import unicode
import ./generator
import ./samples { log_header, standard_table }

fn refusal(rows: Str) -> Text {
  _ = parse(log_header + rows, standard_table()) catch e { return e.message }
  "accepted"
}

test "rows are grouped into innings, and keep their line numbers" {
  rows = "1,Zed,Ann,wide,4,,\n\n1,Zed,Ann,fair,1,run_out,Bob\nfinal,Ann,Zed,fair,0,lbw,\n"
  [first, second] = parse(log_header + rows, standard_table()) else panic("expected two innings")
  expect first.name == "1" and second.name == "final"
  expect first.deliveries.map(delivery => delivery.line) == [2, 4]
  expect first.deliveries[0]
    == Delivery { line: 2, bowler: "Zed", batter: "Ann", kind: :wide, runs: 4 }
  expect first.deliveries[1].wicket == Wicket { how: :run_out, player: "Bob" }
  expect second.deliveries[0].wicket == Wicket { how: :lbw, player: "Zed" }
}

test "spaces around a cell don't matter, even in the heading or outside quotes" {
  text = "{log_header}1,Zed,\"Smith\",fair,1,,\n\"semi\",Zed,Ann,wide,0,run_out,\"Smith\"\n"
  spaced = text.replace(",", each(", ", " ,", "\t,\t")).replace("\n", each("\n", " \n"))
  expect parse(spaced, standard_table()) == parse(text, standard_table())
}

test "a file may have no deliveries" { expect parse(log_header, standard_table()).is_empty() }

test "a delivery that couldn't have happened is refused" {
  expect refusal("1,Zed,Ann,no_ball,0,bowled,")
    == "the table doesn't allow bowled for no_ball, on line 2"

  expect refusal("1,Zed,Ann,fair,0,lbw,Bob")
    == "only the batter on strike can be out lbw, on line 2"
  expect refusal("1,Zed,Ann,fair,0,,Ann") == "a player is out, but there's no dismissal, on line 2"
  expect refusal("1,Zed,Zed,fair,0,,") == "Zed is on the bowling side, on line 2"
  expect refusal("1,Zed,Ann,fair,0,run_out,Zed") == "Zed is on the bowling side, on line 2"
  expect refusal("1,Zed,Ann,fair,0,,\n1,Ann,Bob,fair,0,,")
    == "Ann is on the batting side, on line 3"
  expect refusal("1,Zed,Ann,fair,0,lbw,\n1,Zed,Ann,fair,0,,") == "Ann is already out, on line 3"
  expect refusal("1,Zed,Ann,fair,0,lbw,\n1,Zed,Bob,fair,0,run_out,Ann")
    == "Ann is already out, on line 3"
}

test "a non-striker can be run out or obstruct the field, and be out in no other way" {
  how = each(Dismissal.all)
  expect refusal("1,Zed,Ann,fair,0,{how.name},Ann") == "accepted"
  expect refusal("1,Zed,Ann,fair,0,{how.name},Bob")
    == if how is :run_out | :obstructing {
      "accepted"
    } else {
      "only the batter on strike can be out {how.name}, on line 2"
    }
}

test "an innings can't be resumed" {
  expect refusal("1,Zed,Ann,fair,0,,\n2,Ann,Zed,fair,0,,\n1,Zed,Ann,fair,0,,")
    == "innings 1 has already ended, on line 4"
}

test "runs and names are checked" {
  expect refusal("1,Zed,Ann,fair,255,,") == "accepted"
  expect refusal("1,Zed,Ann,fair,{each(-1, 256)},,") == "runs: must be 0 to 255, on line 2"
  expect refusal("1,Zed,{each(" ", "A\x1bnn")},fair,0,,")
    == "batter: must be a name, with no control characters, on line 2"
}

test "a player is one player, even if their name is spelled with other code points" {
  again = each("José Li\u{a0}", "José\u{a0}Li", "Jose\u{301} Li", "José\u{200b} Li")
  expect refusal("1,Zed,José Li,fair,0,lbw,\n1,Zed,{again},fair,4,,")
    == "José Li is already out, on line 3"
}

const spaces: [Str] = [" ", "\u{a0}", "\u{2009}", "\u{3000}"]
const invisibles: [Str] = ["\u{ad}", "\u{200b}", "\u{200d}", "\u{2060}", "\u{feff}"]

// Writes a cell in any way that a reader couldn't tell from the first.
fn respell(edit rng: random.Rng, cell: Str) -> Text {
  spelling = if rng.chance(0.5) { unicode.nfd(cell) } else { unicode.nfc(cell) }
  var text = ""
  for char in " {spelling} ".chars {
    if char == ' ' { text.add(spaces[rng.below(spaces.size)]) } else { text.push_char(char) }
    if rng.chance(0.2) { text.add(invisibles[rng.below(invisibles.size)]) }
  }

  text
}

test "a file reads the same, however its names are spelled after the first time" (seed: Int) {
  var rng = random.new(seed), seen = Set<Text>()
  var plain: Text = log_header, respelled: Text = log_header
  made_up = to_csv(generator.generate(standard_table(), seed, 2, 5))
  for row in csv.rows(made_up, ',')[1..] {
    for column, original in row {
      is_name = column is 0 | 1 | 2 | 6
      cell = if is_name and not original.is_empty() { "Zoë {original}" } else { original }
      is_known = is_name and not seen.add(cell)
      end = if column == 6 { "\n" } else { "," }
      plain.add(cell + end)
      respelled.add((if is_known { respell(edit rng, cell) } else { cell }) + end)
    }
  }

  expect parse(respelled, standard_table()) == parse(plain, standard_table())
}

test "names that look different are different players, and each is kept as it's written" {
  written = ["Jose Li", "José Li", "josé li", "JoséLi", "Zoe\u{308}", "ප්\u{200d}රසාද්"]
  rows = written.map(name => "1,Zed,{name},fair,0,lbw,\n").join("")
  expect parse(log_header + rows, standard_table())[0].deliveries.map(ball => ball.batter)
    == written.map(name => "{name}")
}

test "a cell that only looks empty names nobody" {
  blank = each("\u{a0}", "\u{200b}")
  expect refusal("1,Zed,{blank},fair,0,,")
    == "batter: must be a name, with no control characters, on line 2"

  all_innings = parse("{log_header}1,Zed,Ann,fair,0,run_out,{blank}", standard_table())
  expect all_innings[0].deliveries[0].wicket == Wicket { how: :run_out, player: "Ann" }
}

test "no name that's printed can control a terminal" {
  (column, row) = each(
    ("innings", "\x1b1,Zed,Ann,fair,0,,"),
    ("bowler", "1,Z\x1bed,Ann,fair,0,,"),
    ("out", "1,Zed,Ann,fair,0,run_out,B\x1bob"),
  )

  expect refusal(row) == "{column}: must be a name, with no control characters, on line 2"
}
