// Inputs that several modules' tests share.
import ./ball_log
import ./cause { Cause }
import ./counting { Table }
import ./delivery { Delivery, Innings }
import ./replay { Replay }
import ./scoring { Card, score }

pub const standard_csv: Str = embed "../tables/standard.csv"

pub fn standard_table() -> Table { Table.parse(standard_csv) }

pub const log_header = "innings,bowler,batter,delivery,runs,dismissal,out\n"

// Reads one innings from rows such as "Zed,Ann,wide,1,,", which leave out the innings column.
pub fn deliveries(rows: [Text]) -> List<Delivery> {
  text = log_header + rows.map(row => "1,{row}\n").join("")
  ball_log.parse(text, standard_table())[0].deliveries
}

pub fn card_of(rows: [Text]) -> Card { score(deliveries(rows), standard_table()) }

// Rows for balls to Ann from which nothing happens.
pub fn dots(count: Size, bowler: Str = "Zed") -> List<Text> {
  List.filled(count, "{bowler},Ann,fair,0,,")
}

pub fn replay_of(rows: [Text]) -> Replay {
  Replay.of(Innings { name: "1", deliveries: deliveries(rows) }, standard_table())
}

// Writes each cause as its line and its reasons, as in "3 conceded counted".
pub fn outline(causes: [Cause]) -> List<Text> {
  causes.map(
    cause => "{cause.ball.delivery.line} {cause.reasons.map(reason => reason.name).join(" ")}"
  )
}
