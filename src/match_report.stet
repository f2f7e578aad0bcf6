// The results and the standings, laid out for people to read.
import ./columns { layout }
import ./figures { overs_text }
import ./matches { Match }
import ./run_rate { rate_text }
import ./standings { Standings }

pub fn match_text(played: Match) -> Text {
  fixture = played.fixture
  var text = "Match {fixture.name}: {outcome_text(played)}\n"
  for at, score in played.scores {
    side = if at == 0 { fixture.first_side } else { fixture.second_side }
    text.add("  {side} {score.runs} for {score.wickets} in {overs_text(score.balls)} overs\n")
  }

  if played.award is some(best) {
    text.add("  Player of the match: {best.player}, with {best.points.with_noun("point")}\n")
  }

  text + "\n"
}

fn outcome_text(played: Match) -> Text {
  match played.outcome {
    :no_result => "no result"
    :tied => "tied"
    :first_won(runs) => "{played.fixture.first_side} won by {runs.with_noun("run")}"
    :second_won(wickets) => "{played.fixture.second_side} won by {wickets.with_noun("wicket")}"
  }
}

pub fn standings_text(standings: Standings) -> Text {
  var rows: List<List<Text>> = [
    ["Side", "Played", "Won", "Lost", "Tied", "No result", "Points", "Net run rate"],
  ]
  for place in standings.ranked() {
    record = place.record
    rows.push([
      place.side,
      "{record.played()}",
      "{record.won}",
      "{record.lost}",
      "{record.tied}",
      "{record.no_results}",
      "{record.points()}",
      rate_text(place.rate),
    ])
  }

  "Standings\n\n{layout(rows)}"
}
