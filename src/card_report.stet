// The new figures, laid out for people to read.
import ./award { best_player }
import ./columns { layout }
import ./figures { average_text, overs_text }
import ./scoring { Card, HowOut }
import ./season { Season }

pub fn innings_text(name: Str, card: Card) -> Text {
  var batting_rows: List<List<Text>> = [["Batter", "Runs", "Balls"]]
  for player, batting in card.batters {
    status = status_text(card.dismissals.get(player))
    batting_rows.push([player, "{batting.runs}", "{batting.balls}", status])
  }

  batting_rows.push(["Extras", "{card.extras}"])
  batting_rows.push(["Total", "{card.total}"])

  var bowling_rows: List<List<Text>> = [["Bowler", "Overs", "Maidens", "Runs", "Wickets"]]
  for player, bowling in card.bowlers {
    overs = overs_text(bowling.balls)
    bowling_rows.push([
      player,
      overs,
      "{bowling.maidens}",
      "{bowling.conceded}",
      "{bowling.wickets}",
    ])
  }

  var text =
    "Innings {name}: {card.total} for {card.wickets()} in {overs_text(card.balls)} overs\n\n"
  text.add("{layout(batting_rows)}\n{layout(bowling_rows)}\n")
  if best_player(card) is some(best) {
    text.add("Best player: {best.player}, with {best.points.with_noun("point", "points")}\n\n")
  }

  text
}

// In a scorebook, "b Zara" gives Zara the wicket. So it's left off one that isn't hers.
fn status_text(dismissal: HowOut?) -> Text {
  out = dismissal else return "not out"
  credit = out.credited_to.map(bowler => " b {bowler}") else ""
  match out.how {
    :bowled => out.credited_to.map(bowler => "b {bowler}") else "bowled"
    :caught => "caught{credit}"
    :lbw => "lbw{credit}"
    :stumped => "stumped{credit}"
    :hit_wicket => "hit wicket{credit}"
    :hit_twice => "hit the ball twice"
    :run_out => "run out"
    :obstructing => "obstructing the field"
  }
}

pub fn season_text(season: Season) -> Text {
  var batting_rows: List<List<Text>> = [
    ["Batter", "Runs", "Balls", "Outs", "Average", "Strike rate"],
  ]
  for player, batting in season.batters {
    batting_rows.push([
      player,
      "{batting.runs}",
      "{batting.balls}",
      "{batting.outs}",
      average_text(batting.average()),
      average_text(batting.strike_rate()),
    ])
  }

  var bowling_rows: List<List<Text>> = [
    ["Bowler", "Overs", "Maidens", "Runs", "Wickets", "Average", "Economy"],
  ]
  for player, bowling in season.bowlers {
    bowling_rows.push([
      player,
      overs_text(bowling.balls),
      "{bowling.maidens}",
      "{bowling.conceded}",
      "{bowling.wickets}",
      average_text(bowling.average()),
      average_text(bowling.economy()),
    ])
  }

  "All innings\n\n{layout(batting_rows)}\n{layout(bowling_rows)}"
}
