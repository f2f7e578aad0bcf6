// The supplied table of how each kind of delivery counts.
import csv
import ./delivery { Dismissal, Kind, Runs }
import ./input { BadInput, bad_line, each_row }

pub type Recipient = batter | extras
pub type Charge = all | penalty | nothing

pub data Rule {
  is_bowled_again: Bool,
  is_faced: Bool,
  penalty: Runs,  // always goes to extras
  runs_to: Recipient,
  bowler_concedes: Charge,
  bowler_wickets: List<Dismissal>,
  other_wickets: List<Dismissal>,  // these can happen too, but aren't the bowler's
}

pub fn Rule.allows(self, dismissal: Dismissal) -> Bool {
  @bowler_wickets.has(dismissal) or @other_wickets.has(dismissal)
}

// The rules are in the order of Kind's cases.
pub data Table { rules: List<Rule> } where rules.size == Kind.all.size

pub fn Table.rule(self, kind: Kind) -> read Rule { @rules[Int(kind)] }

type Answer = yes | no

data Row {
  delivery: Kind,
  bowled_again: Answer,
  faced: Answer,
  penalty: Runs,
  runs_to: Recipient,
  bowler_concedes: Charge,
  bowler_wickets: Text,
  other_wickets: Text,
}

Row is csv.Csv

pub fn Table.parse(text: Str) -> Table {
  var by_kind = Map<Kind, Rule>()
  each_row<Row>(text, (line, row) => {
    if by_kind.has(row.delivery) { fail bad_line(line, "{row.delivery.name} already has a row") }
    by_kind[row.delivery] = parse_rule(line, row)
  })

  var rules = List<Rule>()
  for kind in Kind.all {
    rule = by_kind.get(kind) else fail BadInput { message: "there's no row for {kind.name}" }
    rules.push(rule)
  }

  if rules.all(rule => rule.is_bowled_again) {
    fail BadInput { message: "every delivery is bowled again, so no over could end" }
  }

  Table { rules }
}

fn parse_rule(line: Int, row: Row) -> Rule {
  bowler_wickets = parse_dismissals(line, row.bowler_wickets)
  other_wickets = parse_dismissals(line, row.other_wickets)
  if bowler_wickets.first_where(dismissal => other_wickets.has(dismissal)) is some(repeated) {
    fail bad_line(line, "{repeated.name} is in both bowler_wickets and other_wickets")
  }

  Rule {
    is_bowled_again: row.bowled_again == :yes,
    is_faced: row.faced == :yes,
    penalty: row.penalty,
    runs_to: row.runs_to,
    bowler_concedes: row.bowler_concedes,
    bowler_wickets,
    other_wickets,
  }
}

fn parse_dismissals(line: Int, cell: Str) -> List<Dismissal> {
  var dismissals = List<Dismissal>()
  for word in cell.words() {
    dismissal = Dismissal.from_name(word) else fail bad_line(line, "{word} isn't a dismissal")
    dismissals.push_unique(dismissal)
  }

  dismissals
}
