// The best player of an innings. The points are the game's own, from legacy/scorecard.c.
import ./scoring { Card }

pub data Award { player: Text, points: Int }

// A tie goes to a batter before a bowler, and then to whoever appeared first.
pub fn best_player(card: Card) -> Award? {
  claim (result is none) == (card.batters.is_empty() and card.bowlers.is_empty())
  claim if result is some(best) {
    (every _, batting in card.batters { batting.runs <= best.points })
      and (every _, bowling in card.bowlers {
        10 * bowling.maidens + 20 * bowling.wickets <= best.points
      })
  }

  claim if result is some(best) {
    (card.batters.get(best.player) is some(batting) and best.points == batting.runs)
      or (card.bowlers.get(best.player) is some(bowling)
        and best.points == 10 * bowling.maidens + 20 * bowling.wickets)
  }

  // Of those who tie, it's the first batter on the card, or if there's none the first bowler.
  claim if result is some(best) {
    batter = card.batters.entry_list().first_where(entry => entry.value.runs == best.points)
    bowler = card.bowlers.entry_list()
      .first_where(entry => 10 * entry.value.maidens + 20 * entry.value.wickets == best.points)
    if batter is some(first) {
      first.key == best.player
    } else {
      bowler is some(first) and first.key == best.player
    }
  }

  batters = card.batters.map((player, batting) => Award { player, points: batting.runs })
  bowlers = card.bowlers.map((player, bowling) => Award {
    player,
    points: 10 * bowling.maidens + 20 * bowling.wickets,
  })

  candidates = batters + bowlers
  candidates.max_by(candidate => candidate.points)
}
