// The supplied table of how each kind of delivery counts.
import csv
import ./delivery { Dismissal, Kind, Runs }
import ./input { BadInput, bad_line, each_row }

pub type Recipient = batter | extras
pub type Charge = all | penalty | nothing

pub data Rule {
  kind: Kind,  // the row's own `delivery` cell
  is_bowled_again: Bool,
  is_faced: Bool,
  penalty: Runs,  // always goes to extras
  runs_to: Recipient,
  bowler_concedes: Charge,
  bowler_wickets: List<Dismissal>,
  other_wickets: List<Dismissal>,  // these can happen too, but aren't the bowler's
}

pub fn Rule.allows(self, dismissal: Dismissal) -> Bool {
  @bowler_wickets.has(dismissal) or @other_wickets.has(dismissal)
}

// The rules are in the order of Kind's cases.
pub data Table { rules: List<Rule> }
  where rules.size == Kind.all.size and every at, rule in rules { Int(rule.kind) == at }

pub fn Table.rule(self, kind: Kind) -> read Rule {
  // **A delivery is scored by the row that names its kind,** and no other row names it.
  claim result.kind == kind and @rules.has(result)
  claim every rule in @rules {
    if rule.kind == kind { rule == result }
  }

  @rules[Int(kind)]
}

type Answer = yes | no

data Row {
  delivery: Kind,
  bowled_again: Answer,
  faced: Answer,
  penalty: Runs,
  runs_to: Recipient,
  bowler_concedes: Charge,
  bowler_wickets: Text,
  other_wickets: Text,
}

Row is csv.Csv

pub fn Table.parse(text: Str) -> Table {
  var by_kind = Map<Kind, Rule>()
  each_row<Row>(text, (line, row) => {
    if by_kind.has(row.delivery) { fail bad_line(line, "{row.delivery.name} already has a row") }
    by_kind[row.delivery] = parse_rule(line, row)
  })

  var rules = List<Rule>()
  for kind in Kind.all {
    rule = by_kind.get(kind) else fail BadInput { message: "there's no row for {kind.name}" }
    rules.push(rule)
  }

  if rules.all(rule => rule.is_bowled_again) {
    fail BadInput { message: "every delivery is bowled again, so no over could end" }
  }

  Table { rules }
}

fn parse_rule(line: Int, row: Row) -> Rule {
  // A rule says what its own row does.
  claim if succeeds {
    result.kind == row.delivery
      and result.is_bowled_again == (row.bowled_again != :no)
      and result.is_faced == (row.faced != :no)
      and result.penalty == row.penalty
      and result.runs_to == row.runs_to
      and result.bowler_concedes == row.bowler_concedes
  }

  // A bowler can only be credited with a dismissal that's named in the bowler's column.
  claim if succeeds {
    every how: Dismissal {
      result.bowler_wickets.has(how) == names(row.bowler_wickets, how)
        and result.other_wickets.has(how) == names(row.other_wickets, how)
    }
  }

  bowler_wickets = parse_dismissals(line, row.bowler_wickets)
  other_wickets = parse_dismissals(line, row.other_wickets)
  if bowler_wickets.first_where(dismissal => other_wickets.has(dismissal)) is some(repeated) {
    fail bad_line(line, "{repeated.name} is in both bowler_wickets and other_wickets")
  }

  Rule {
    kind: row.delivery,
    is_bowled_again: row.bowled_again == :yes,
    is_faced: row.faced == :yes,
    penalty: row.penalty,
    runs_to: row.runs_to,
    bowler_concedes: row.bowler_concedes,
    bowler_wickets,
    other_wickets,
  }
}

spec fn names(cell: Str, how: Dismissal) -> Bool { cell.word_list().has(how.name) }

fn parse_dismissals(line: Int, cell: Str) -> List<Dismissal> {
  claim if succeeds {
    every how: Dismissal { result.has(how) == names(cell, how) }
  }

  var dismissals = List<Dismissal>()
  for word in cell.words() {
    dismissal = Dismissal.from_name(word) else fail bad_line(line, "{word} isn't a dismissal")
    dismissals.push_unique(dismissal)
  }

  dismissals
}
