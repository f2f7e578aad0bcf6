// The file of matches, which has a row for each, and names its innings in the deliveries.
import csv
import ./delivery { Innings }
import ./input { BadInput, bad_line, each_row }
import ./names { Names, looks_empty, plain_form }

pub type Limit = Int where 1 <= it <= 999

// An innings has this many overs, and this many wickets put a side all out.
pub data Format { overs: Limit, wickets: Limit }

pub data Fixture {
  name: Text,
  format: Format,
  first_side: Text,
  second_side: Text,
  innings: List<Size>,  // those that were played, as positions in the deliveries' list of innings
} where first_side != second_side and innings.size <= 2

data Row {
  name: Text,
  overs: Limit,
  wickets: Limit,
  first_side: Text,
  first_innings: Text,
  second_side: Text,
  second_innings: Text,
}

Row is csv.Csv { name as "match" }

// Each of the innings has to be in exactly one match.
pub fn parse(text: Str, all_innings: [Innings]) -> List<Fixture> {
  var fixtures = List<Fixture>(), names = Names.new(), listed = Set<Text>()
  var pool = Pool.of(all_innings)
  each_row<Row>(text, (line, row) => {
    name = names.read(line, "match", row.name)
    if not listed.add(name) { fail bad_line(line, "match {name} already has a row") }

    first_side = names.read(line, "first_side", row.first_side)
    second_side = names.read(line, "second_side", row.second_side)
    if first_side == second_side { fail bad_line(line, "{first_side} can't play itself") }

    if looks_empty(row.first_innings) and not looks_empty(row.second_innings) {
      fail bad_line(line, "there's a second innings, but no first")
    }

    var innings = List<Size>()
    for (column, cell) in [
      ("first_innings", row.first_innings[..]),
      ("second_innings", row.second_innings[..]),
    ] {
      if not looks_empty(cell) {
        innings.push(pool.assign(line, names.read(line, column, cell)))
      }
    }

    format = Format { overs: row.overs, wickets: row.wickets }
    fixtures.push(Fixture { name, format, first_side, second_side, innings })
  })

  if pool.is_assigned.find(false) is some(at) {
    fail BadInput { message: "innings {all_innings[at].name} isn't in any match" }
  }

  fixtures
}

// The deliveries' innings, and which of them a match has named so far. The two files needn't spell
// a name alike, so it's looked up by its plain form.
type Pool { positions: Map<Text, Size>, is_assigned: List<Bool> }

fn Pool.of(all_innings: [Innings]) -> Pool {
  var positions = Map<Text, Size>()
  for at, innings in all_innings { positions[plain_form(innings.name)] = at }
  Pool { positions, is_assigned: List.filled(all_innings.size, false) }
}

fn Pool.assign(edit self, line: Int, name: Str) -> Size {
  at = @positions.get(plain_form(name))
    else fail bad_line(line, "innings {name} isn't in the deliveries")
  if @is_assigned[at] { fail bad_line(line, "innings {name} is named twice") }
  @is_assigned[at] = true
  at
}
