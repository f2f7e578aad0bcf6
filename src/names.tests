import random
import ./ball_log
import ./fixtures
import ./input
import ./samples { log_header, matches_header, standard_table }

// Each <…> is a name, or a cell that could hold one.
const deliveries = "<دن 1>,<زارا>,<Ann>,fair,4,,<>\n<دن 1>,<زارا>,<דוד לוי>,fair,0,run_out,<Ann>\n"
const matches = "<final>,1,2,<لاہور>,<دن 1>,<Zoe\u{308}>,<>\n<plate>,1,2,<Zoë>,<>,<لاہور>,<>\n"

const paddings: [Str] = ["", "", " ", "\t", "\u{a0}"]
const bad_names: [Str] = ["", "\u{200b}", "A\u{202e}nn", "\u{2067}Ann", "Ann\x0c", "A\tnn"]
const marks: [Str] = ["\u{200e}", "\u{200f}", "\u{61c}"]

// Returns the rows without any marks, and then with them. A few of the names are spoiled.
fn fill_in(edit rng: random.Rng, rows: Str) -> (Text, Text) {
  var plain = "", marked = ""
  for part in rows.split('>') {
    (before, name) = part.cut('<')
    plain.add(before)
    marked.add(before)
    written = name else continue
    spelling = if rng.chance(0.03) { bad_names[rng.below(bad_names.size)] } else { written }
    cell = paddings[rng.below(paddings.size)] + spelling + paddings[rng.below(paddings.size)]
    plain.add(cell)
    for char in cell.chars {
      marked.add(any_marks(edit rng))
      marked.push_char(char)
    }

    marked.add(any_marks(edit rng))
  }

  (plain, marked)
}

fn any_marks(edit rng: random.Rng) -> Text {
  var text = ""
  while rng.chance(0.3) { text.add(marks[rng.below(marks.size)]) }
  text
}

// All that's read from the two files, or else why they're refused.
fn reading(balls: Str, games: Str) -> Text {
  all_innings = ball_log.parse(log_header + balls, standard_table()) catch e { return e.message }
  listed = fixtures.parse(matches_header + games, all_innings) catch e { return e.message }
  names = listed.flat_map(fixture => [fixture.name, fixture.first_side, fixture.second_side])
  "{ball_log.to_csv(all_innings)}{names.join(",")} {listed.map(fixture => fixture.innings)}"
}

test "files are read or refused alike, whatever direction marks are in their names" (seed: Int) {
  var rng = random.new(seed)
  (plain_balls, marked_balls) = fill_in(edit rng, deliveries)
  (plain_games, marked_games) = fill_in(edit rng, matches)
  expect reading(marked_balls, marked_games) == reading(plain_balls, plain_games)
}

test "any other character that could control a terminal or turn text around is refused" {
  code = each(0, 9, 0xc, 0x1b, 0x7f, 0x85, 0x2028, 0x202a, 0x202e, 0x2066, 0x2069)
  char = Char.of(u32(code)) else panic("it's a character")
  var names = Names.new()
  expect names.read(2, "batter", "A\u{200f}{char}nn") fails input.BadInput {
    message: "batter: must be a name, with no control characters, on line 2",
  }
}
