// Compares the old figures with the new ones, and writes the report.
import unicode
import ./average_trace { AverageTracer, Measure }
import ./award_trace { AwardChange, award_change, match_award_change }
import ./cause { Cause, Reason }
import ./counting { Table }
import ./delivery { Delivery, Innings }
import ./figures { Average, overs_text }
import ./maiden_trace { MaidenTracer, maiden_changes }
import ./matches { Match }
import ./replay { Ball, Replay }

// Passes the report to `print` a piece at a time, and returns its summary. If that's all that's
// wanted, the maidens aren't traced.
pub fn compare<E>(
  all_innings: [Innings],
  all_matches: [Match]?,
  counts: Table,
  is_summary: Bool,
  print: fn(Str) fails E,
) -> Text {
  var averages = AverageTracer.new(), maidens = 0, awards = 0
  for innings in all_innings {
    replay = Replay.of(innings, counts)
    averages.add(replay)
    print(heading(replay))
    changed_maidens = maiden_changes(replay)
    maidens += changed_maidens.size
    if not is_summary {
      tracer = MaidenTracer.of(replay.balls)
      for change in changed_maidens {
        print("  Maidens by {change.player}: {change.before} -> {change.after}\n")
        print(causes_text(tracer.causes(change)))
      }
    }

    if award_change(replay) is some(change) {
      awards += 1
      print("  Best player: {change.before} -> {change.after}\n")
      print(causes_text(change.causes))
    }

    print("\n")
  }

  var match_awards = 0
  for played in all_matches else [] {
    change = player_change(played, all_innings, counts) else continue
    match_awards += 1
    print("Match {played.fixture.name}\n")
    print("  Player of the match: {change.before} -> {change.after}\n")
    print("{causes_text(change.causes)}\n")
  }

  average_changes = averages.changes()
  if not average_changes.is_empty() { print("All innings\n") }
  for change in average_changes {
    values = "{value_text(change.before)} -> {value_text(change.after)}"
    print("  {change.measure.title} of {change.player}: {values}\n")
    print(causes_text(change.causes))
  }

  if not average_changes.is_empty() { print("\n") }

  var rows: List<List<Text>> = [["  Maidens", "{maidens}"], ["  Best player", "{awards}"]]
  if all_matches is not none { rows.push(["  Player of the match", "{match_awards}"]) }
  for measure in Measure.all {
    rows.push(["  {measure.title}", "{average_changes.count(change => change.measure == measure)}"])
  }

  ball_count = all_innings.sum(innings => innings.deliveries.size)
  "Figures that changed in {all_innings.size} innings, of {ball_count.with_noun("delivery", "deliveries")}\n"
    + unicode.format_table(rows, [:left, :right])
}

// The innings are replayed again, since keeping each replay until its match would cost much memory.
fn player_change(played: Match, all_innings: [Innings], counts: Table) -> AwardChange? {
  if played.outcome is :no_result { return none }
  replays = played.fixture.innings.map(at => Replay.of(all_innings[at], counts))
  match_award_change(replays[0], replays[1])
}

fn heading(innings: Replay) -> Text {
  before = innings.before
  after = innings.after
  old_runs = before.players.values().sum(figures => figures.runs)
  new_runs = after.batters.values().sum(batting => batting.runs)
  old_overs = "{before.overs / 10}.{before.overs % 10}"
  "Innings {innings.name}\n"
    + "  Old: {before.total} in {old_overs} overs (batters {old_runs}, extras {before.extras})\n"
    + "  New: {after.total} in {overs_text(after.balls)} overs (batters {new_runs}, extras {after.extras})\n"
}

fn value_text(average: Average?) -> Text { average.map(known => known.text()) else "none" }

fn causes_text(causes: [Cause]) -> Text {
  var text = ""
  for cause in causes {
    ball = cause.ball
    place = "line {ball.delivery.line}, innings {ball.innings}, ball {ball.number()}"
    reasons = cause.reasons.map(reason => reason_text(reason, ball)).join("; ")
    text.add("    {place}, {delivery_text(ball.delivery)}: {reasons}\n")
  }

  text
}

fn delivery_text(delivery: Delivery) -> Text {
  var text = "{delivery.bowler} to {delivery.batter}, {delivery.kind.name} {delivery.runs}"
  if delivery.wicket is some(wicket) { text.add(", {wicket.player} {wicket.how.name}") }
  text
}

fn reason_text(reason: Reason, ball: Ball) -> Text {
  after = ball.after
  match reason {
    :runs => "batter's runs {ball.before.runs} -> {after.runs}"
    :faced => "{now_or_no_longer(after.is_faced)} a ball faced"
    :counted => "{now_or_no_longer(after.advances_over)} advances the over"
    :tenth => "was taken for a tenth of an over"
    :conceded => "runs conceded {ball.before.conceded} -> {after.conceded}"
    :credited => "{now_or_no_longer(after.is_credited)} the bowler's wicket"
    :shared_over => "in an over that bowlers shared"
    :maiden => "{now_or_no_longer(after.ends_maiden)} ends a maiden"
  }
}

fn now_or_no_longer(is_so_now: Bool) -> Str {
  if is_so_now { "now" } else { "no longer" }
}
