// Puts a match together from its row in the matches and its innings in the deliveries.
import ./award { Award, player_of_the_match }
import ./counting { Table }
import ./delivery { Delivery, Innings }
import ./fixtures { Fixture, Format }
import ./input { BadInput }
import ./outcome {
  Outcome, Score, finishes_innings, has_late_delivery, is_score_of, runs_in, wickets_in,
}
import ./scoring { Card }

pub type Match {
  pub readonly fixture: Fixture,
  pub readonly scores: List<Score>,  // one for each innings that was played
  pub readonly outcome: Outcome,
  pub readonly award: Award?,  // the player of the match
}
  // **A side wins only with more runs than its opponent,** and a tie needs equal totals.
  claim match @outcome {
    :no_result => true
    :tied => @scores is [first, second] and first.runs == second.runs
    :first_won(_) => @scores is [first, second] and first.runs > second.runs
    :second_won(_) => @scores is [first, second] and second.runs > first.runs
  }

// Fails if the deliveries couldn't have happened in this match.
pub fn Match.of(fixture: Fixture, all_innings: [Innings], counts: Table) -> Match {
  require fixture.innings.all(at => at < all_innings.size)
  claim if succeeds {
    result.fixture == fixture and result.scores.size == fixture.innings.size
  }

  claim if succeeds {
    every turn, at in fixture.innings {
      is_score_of(result.scores[turn], all_innings[at].deliveries, counts)
    }
  }

  // The result is the one that the deliveries and the table give.
  claim if succeeds {
    if fixture.innings is [first, second] {
      is_outcome_of(
        result.outcome,
        all_innings[first].deliveries,
        all_innings[second].deliveries,
        counts,
        fixture.format,
      )
    } else {
      result.outcome is :no_result
    }
  }

  // No match is won by nothing, or by more wickets than a side has.
  claim if succeeds and result.outcome is :first_won(runs) { runs >= 1 }
  claim if succeeds and result.outcome is :second_won(wickets) {
    1 <= wickets <= fixture.format.wickets
  }

  claim if succeeds and result.outcome is :no_result { result.award is none }

  // A match is refused for a delivery too many or a player on both sides, and for nothing else.
  claim match fixture.innings {
    [only] => fails == has_late_delivery(all_innings[only].deliveries, counts, fixture.format, none)
    [first, second] => {
      opening = all_innings[first].deliveries
      reply = all_innings[second].deliveries
      fails
        == (has_late_delivery(opening, counts, fixture.format, none)
          or has_late_delivery(reply, counts, fixture.format, runs_in(opening, counts))
          or shares_a_role(scoring.score(opening, counts), scoring.score(reply, counts)))
    }
    else => succeeds
  }

  // Each innings is gone through twice. `Score.of` checks the running score before every delivery,
  // to refuse the first that's late. Scoring a card refuses nothing, but gives each player's
  // figures, which are needed to check the sides and to pick the player of the match.
  var scores = List<Score>()
  for at in fixture.innings {
    scores.push(Score.of(all_innings[at], counts, fixture.format, scores.first()?.runs))
  }

  cards = fixture.innings.map(at => scoring.score(all_innings[at].deliveries, counts))
  if cards is [first, second] { check_sides(fixture.name, first, second) }

  outcome = Outcome.of(scores, fixture.format)
  award = if outcome is :no_result { none } else { player_of_the_match(cards[0], cards[1]) }
  Match { fixture, scores, outcome, award }
}

spec fn is_outcome_of(
  outcome: Outcome,
  first: [Delivery],
  second: [Delivery],
  counts: Table,
  format: Format,
) -> Bool {
  lead = runs_in(first, counts) - runs_in(second, counts)
  is_decided = lead < 0 or finishes_innings(second, counts, format, none)
  match outcome {
    :no_result => not is_decided
    :tied => is_decided and lead == 0
    :first_won(runs) => is_decided and lead > 0 and runs == lead
    :second_won(wickets) => lead < 0
      and second.size > 0
      and wickets == format.wickets - wickets_in(second[..second.size - 1])
  }
}

spec fn shares_a_role(first: Card, second: Card) -> Bool {
  (any player, _ in second.batters { first.batters.has(player) })
    or (any player, _ in second.bowlers { first.bowlers.has(player) })
}

fn check_sides(name: Str, first: Card, second: Card) {
  claim fails == shares_a_role(first, second)

  for player, _ in second.batters {
    if first.batters.has(player) {
      fail BadInput { message: "{player} bats in both innings of match {name}" }
    }
  }

  for player, _ in second.bowlers {
    if first.bowlers.has(player) {
      fail BadInput { message: "{player} bowls in both innings of match {name}" }
    }
  }
}
