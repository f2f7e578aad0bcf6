// Inputs that several modules' tests share.
import ./ball_log
import ./cause { Cause }
import ./counting { Table }
import ./delivery { Delivery, Innings }
import ./fixtures
import ./matches { Match }
import ./replay { Replay }
import ./scoring { Card, score }

pub const standard_csv: Str = embed "../tables/standard.csv"

pub fn standard_table() -> Table { Table.parse(standard_csv) }

pub const log_header = "innings,bowler,batter,delivery,runs,dismissal,out\n"

pub const matches_header =
  "match,overs,wickets,first_side,first_innings,second_side,second_innings\n"

// The lines of a file of deliveries, from rows such as "Zed,Ann,wide,1,," that have no innings.
pub fn in_innings(name: Str, rows: [Text]) -> Text { rows.map(row => "{name},{row}\n").join("") }

pub fn deliveries(rows: [Text]) -> List<Delivery> {
  ball_log.parse(log_header + in_innings("1", rows), standard_table())[0].deliveries
}

pub fn card_of(rows: [Text]) -> Card { score(deliveries(rows), standard_table()) }

// Rows for balls to Ann from which nothing happens.
pub fn dots(count: Size, bowler: Str = "Zed") -> List<Text> {
  List.filled(count, "{bowler},Ann,fair,0,,")
}

// Rows for spells such as "Z:w00 Y:4b", all to one batter. A digit is a fair ball's runs, w is a
// wide, n a no-ball and b a bye.
pub fn spells(text: Str, batter: Str = "Ann") -> List<Text> {
  var rows = List<Text>()
  for spell in text.words() {
    (bowler, some(balls)) = spell.cut(':') else panic("a spell begins with its bowler")
    for ball in balls.chars {
      cells = match ball {
        'w' => "wide,0"
        'n' => "no_ball,0"
        'b' => "bye,1"
        else => "fair,{ball}"
      }

      rows.push("{bowler},{batter},{cells},,")
    }
  }

  rows
}

pub fn replay_of(rows: [Text]) -> Replay {
  Replay.of(Innings { name: "1", deliveries: deliveries(rows) }, standard_table())
}

// Reads a match's innings, "1" and "2", from rows like those above. One with no rows wasn't played.
pub fn innings_of(first: [Text], second: [Text]) -> List<Innings> {
  ball_log.parse(log_header + in_innings("1", first) + in_innings("2", second), standard_table())
}

// A match between Reds and Blues, of one over and two wickets.
pub fn match_of(first: [Text], second: [Text]) -> Match {
  all_innings = innings_of(first, second)
  fixture = fixtures.Fixture {
    name: "final",
    format: fixtures.Format { overs: 1, wickets: 2 },
    first_side: "Reds",
    second_side: "Blues",
    innings: List.filled_by(all_innings.size, at => at),
  }

  Match.of(fixture, all_innings, standard_table())
}

// Writes each cause as its line and its reasons, as in "3 conceded counted".
pub fn outline(causes: [Cause]) -> List<Text> {
  causes.map(
    cause => "{cause.ball.delivery.line} {cause.reasons.map(reason => reason.name).join(" ")}"
  )
}
