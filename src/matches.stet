// Puts a match together from its row in the matches and its innings in the deliveries.
import ./award { Award, player_of_the_match }
import ./counting { Table }
import ./delivery { Innings }
import ./fixtures { Fixture }
import ./input { BadInput }
import ./outcome { Outcome, Score }
import ./scoring { Card }

pub type Match {
  pub readonly fixture: Fixture,
  pub readonly scores: List<Score>,  // one for each innings that was played
  pub readonly outcome: Outcome,
  pub readonly award: Award?,  // the player of the match
}

// Fails if the deliveries couldn't have happened in this match.
pub fn Match.of(fixture: Fixture, all_innings: [Innings], counts: Table) -> Match {
  var scores = List<Score>()
  for at in fixture.innings {
    scores.push(Score.of(all_innings[at], counts, fixture.format, scores.first()?.runs))
  }

  cards = fixture.innings.map(at => scoring.score(all_innings[at].deliveries, counts))
  if cards is [first, second] { check_sides(fixture.name, first, second) }

  outcome = Outcome.of(scores, fixture.format)
  award = if outcome is :no_result { none } else { player_of_the_match(cards[0], cards[1]) }
  Match { fixture, scores, outcome, award }
}

fn check_sides(name: Str, first: Card, second: Card) {
  for player, _ in second.batters {
    if first.batters.has(player) {
      fail BadInput { message: "{player} bats in both innings of match {name}" }
    }
  }

  for player, _ in second.bowlers {
    if first.bowlers.has(player) {
      fail BadInput { message: "{player} bowls in both innings of match {name}" }
    }
  }
}
