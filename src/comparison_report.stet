// What changed and why, laid out for people to read.
import ./average_trace { AverageChange }
import ./award_trace { AwardChange }
import ./cause { Cause, Reason }
import ./columns { layout }
import ./comparison { Section, Summary }
import ./delivery { Delivery }
import ./figures { average_text, overs_text }
import ./maiden_trace { MaidenChange, MaidenTracer }
import ./replay { Ball, Replay }

// A section can be very long, so it's passed to `print` a change at a time.
pub fn print_section<E>(section: Section, print: fn(Str) fails E) {
  match section {
    :innings(replay, maidens, award) => {
      print(innings_heading(replay))
      tracer = MaidenTracer.of(replay.balls)
      for change in maidens { print(maidens_text(change, tracer.causes(change))) }
      if award is some(change) { print(award_text("Best player", change)) }
    }
    :player_of_the_match(name, change) => {
      print("Match {name}\n")
      print(award_text("Player of the match", change))
    }
    :averages(changes) => {
      print("All innings\n")
      for change in changes { print(average_change_text(change)) }
    }
  }

  print("\n")
}

pub fn summary_text(summary: Summary) -> Text {
  var rows: List<List<Text>> = [
    ["  Maidens", "{summary.maidens}"],
    ["  Best player", "{summary.best_players}"],
  ]
  if summary.players_of_the_match is some(count) { rows.push(["  Player of the match", "{count}"]) }
  for measure, count in summary.averages { rows.push(["  {measure.title}", "{count}"]) }

  deliveries = summary.deliveries.with_noun("delivery", "deliveries")
  "Figures that changed in {summary.innings} innings, of {deliveries}\n" + layout(rows)
}

fn innings_heading(innings: Replay) -> Text {
  old_card = innings.old_card
  new_card = innings.new_card
  old_runs = old_card.players.values().sum(figures => figures.runs)
  new_runs = new_card.batters.values().sum(batting => batting.runs)
  old_overs = "{old_card.overs / 10}.{old_card.overs % 10}"
  "Innings {innings.name}\n"
    + "  Old: {old_card.total} in {old_overs} overs (batters {old_runs}, extras {old_card.extras})\n"
    + "  New: {new_card.total} in {overs_text(new_card.balls)} overs (batters {new_runs}, extras {new_card.extras})\n"
}

fn maidens_text(change: MaidenChange, causes: [Cause]) -> Text {
  change_text("Maidens by {change.player}", "{change.old_maidens}", "{change.new_maidens}", causes)
}

fn award_text(title: Str, change: AwardChange) -> Text {
  change_text(title, change.old_winner, change.new_winner, change.causes)
}

fn average_change_text(change: AverageChange) -> Text {
  title = "{change.measure.title} of {change.player}"
  old_value = average_text(change.old_average, if_missing: "none")
  new_value = average_text(change.new_average, if_missing: "none")
  change_text(title, old_value, new_value, change.causes)
}

fn change_text(title: Str, old_value: Str, new_value: Str, causes: [Cause]) -> Text {
  var text = "  {title}: {old_value} -> {new_value}\n"
  for cause in causes {
    ball = cause.ball
    place = "line {ball.delivery.line}, innings {ball.innings}, ball {ball.number()}"
    reasons = cause.reasons.map(reason => reason_text(reason, ball)).join("; ")
    text.add("    {place}, {delivery_text(ball.delivery)}: {reasons}\n")
  }

  text
}

fn delivery_text(delivery: Delivery) -> Text {
  var text = "{delivery.bowler} to {delivery.batter}, {delivery.kind.name} {delivery.runs}"
  if delivery.wicket is some(wicket) { text.add(", {wicket.player} {wicket.how.name}") }
  text
}

fn reason_text(reason: Reason, ball: Ball) -> Text {
  new_effect = ball.new_effect
  match reason {
    :runs => "batter's runs {ball.old_effect.runs} -> {new_effect.runs}"
    :faced => "{now_or_no_longer(new_effect.is_faced)} a ball faced"
    :counted => "{now_or_no_longer(new_effect.advances_over)} advances the over"
    :tenth => "was taken for a tenth of an over"
    :conceded => "runs conceded {ball.old_effect.conceded} -> {new_effect.conceded}"
    :credited => "{now_or_no_longer(new_effect.is_credited)} the bowler's wicket"
    :shared_over => "in an over that bowlers shared"
    :maiden => "{now_or_no_longer(new_effect.ends_maiden)} ends a maiden"
  }
}

fn now_or_no_longer(is_so_now: Bool) -> Str {
  if is_so_now { "now" } else { "no longer" }
}
