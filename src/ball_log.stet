// The file of deliveries, which has a row for each ball in the order that they were bowled.
import csv
import ./counting { Table }
import ./delivery { Delivery, Dismissal, Innings, Kind, Runs, Wicket }
import ./input { bad_line, each_row }
import ./names { Names, looks_empty }

data Row {
  innings: Text,
  bowler: Text,
  batter: Text,
  delivery: Kind,
  runs: Runs,
  dismissal: Dismissal?,
  out: Text,  // the batter, if it's left empty
}

Row is csv.Csv

pub fn to_csv(all_innings: [Innings]) -> Text {
  var writer = csv.Writer.for_programs(',', line_ending: :lf)
  writer.write_header<Row>()
  for innings in all_innings {
    for ball in innings.deliveries {
      dismissal = ball.wicket?.how.name else ""
      out = ball.wicket?.player else ""
      writer.write_row([
        innings.name,
        ball.bowler,
        ball.batter,
        ball.kind.name,
        "{ball.runs}",
        dismissal,
        out,
      ])
    }
  }

  writer.take_text()
}

pub fn parse(text: Str, counts: Table) -> List<Innings> {
  var all_innings = List<Innings>(), names = Names.new(), started = Set<Text>(), roles = Roles {}
  each_row<Row>(text, (line, row) => {
    name = names.read(line, "innings", row.innings)
    if all_innings.is_empty() or all_innings[all_innings.size - 1].name != name {
      if started.has(name) { fail bad_line(line, "innings {name} has already ended") }
      started.add(name)
      all_innings.push(Innings { name, deliveries: [] })
      roles = Roles {}
    }

    delivery = parse_delivery(edit names, line, row, counts)
    roles.admit(delivery)
    all_innings[all_innings.size - 1].deliveries.push(delivery)
  })

  all_innings
}

fn parse_delivery(edit names: Names, line: Int, row: Row, counts: Table) -> Delivery {
  bowler = names.read(line, "bowler", row.bowler)
  batter = names.read(line, "batter", row.batter)
  out = if looks_empty(row.out) { none } else { names.read(line, "out", row.out) }
  wicket = parse_wicket(line, row, batter, out, counts)
  Delivery { line, bowler, batter, kind: row.delivery, runs: row.runs, wicket }
}

fn parse_wicket(line: Int, row: Row, batter: Text, out: Text?, counts: Table) -> Wicket? {
  how = row.dismissal else {
    if out is not none {
      fail bad_line(line, "a player is out, but there's no dismissal")
    }

    return none
  }

  if not counts.rule(row.delivery).allows(how) {
    fail bad_line(line, "the table doesn't allow {how.name} for {row.delivery.name}")
  }

  player = out else batter
  if player != batter and not how.can_be_non_striker {
    fail bad_line(line, "only the batter on strike can be out {how.name}")
  }

  Wicket { how, player }
}

// What each player has done so far in one innings.
type Roles { by_player: Map<Text, Role> = Map() }

table Role | description: Str {
  bowling  | "is on the bowling side"
  batting  | "is on the batting side"
  out      | "is already out"
}

fn Roles.admit(edit self, delivery: Delivery) {
  @assign(delivery.line, delivery.bowler, :bowling)
  @assign(delivery.line, delivery.batter, :batting)
  if delivery.wicket is some(wicket) {
    @assign(delivery.line, wicket.player, :batting)
    @by_player[wicket.player] = :out
  }
}

fn Roles.assign(edit self, line: Int, player: Str, role: Role) {
  known = @by_player.get_or_insert(player, role)
  if known != role { fail bad_line(line, "{player} {known.description}") }
}
