// The best player of an innings or of a match. The points are the game's own, from
// legacy/scorecard.c.
import ./scoring { Card }

pub data Award { player: Text, points: Int }

// A tie goes to a batter before a bowler, and then to whoever appeared first.
pub fn best_player(card: Card) -> Award? {
  claim (result is none) == (card.batters.is_empty() and card.bowlers.is_empty())
  claim if result is some(best) {
    (every _, batting in card.batters { batting.runs <= best.points })
      and (every _, bowling in card.bowlers {
        10 * bowling.maidens + 20 * bowling.wickets <= best.points
      })
  }

  claim if result is some(best) {
    (card.batters.get(best.player) is some(batting) and best.points == batting.runs)
      or (card.bowlers.get(best.player) is some(bowling)
        and best.points == 10 * bowling.maidens + 20 * bowling.wickets)
  }

  // Of those who tie, it's the first batter on the card, or if there's none the first bowler.
  claim if result is some(best) {
    batter = card.batters.entry_list().first_where(entry => entry.value.runs == best.points)
    bowler = card.bowlers.entry_list()
      .first_where(entry => 10 * entry.value.maidens + 20 * entry.value.wickets == best.points)
    if batter is some(first) {
      first.key == best.player
    } else {
      bowler is some(first) and first.key == best.player
    }
  }

  card_points(card).max_by(candidate => candidate.points)
}

// A tie goes to whoever comes first, reading down the first innings' card and then the second's.
pub fn player_of_the_match(first: Card, second: Card) -> Award? {
  claim if result is some(best) {
    best.points == points_due(best.player, first) + points_due(best.player, second)
  }

  // Nobody on either card has more.
  claim every player: Text {
    if is_on(player, first) or is_on(player, second) {
      result is some(best) and points_due(player, first) + points_due(player, second) <= best.points
    }
  }

  best_in_total(card_points(first) + card_points(second))
}

spec fn is_on(player: Str, card: Card) -> Bool {
  card.batters.has(player) or card.bowlers.has(player)
}

spec fn points_due(player: Str, card: Card) -> Int {
  card.batting(player).runs + 10 * card.bowling(player).maidens + 20 * card.bowling(player).wickets
}

spec fn total_of(player: Str, entries: [Award]) -> Int {
  entries.sum(entry => if entry.player == player { entry.points } else { 0 })
}

// Adds up each player's entries. A tie goes to the player with the earliest entry.
pub fn best_in_total(entries: [Award]) -> Award? {
  claim if result is some(best) { best.points == total_of(best.player, entries) }
  claim every entry in entries {
    result is some(best) and total_of(entry.player, entries) <= best.points
  }

  var totals = Map<Text, Int>()
  for at, entry in entries {
    invariant every player: Text {
      (totals.get(player) else 0) == total_of(player, entries[..at])
    }

    invariant every earlier in entries[..at] { totals.has(earlier.player) }

    totals.get_or_insert(entry.player, 0) += entry.points
  }

  candidates = totals.map((player, points) => Award { player, points })
  candidates.max_by(candidate => candidate.points)
}

// There's an entry for each line of the card, in order.
fn card_points(card: Card) -> List<Award> {
  claim every player: Text { total_of(player, result) == points_due(player, card) }
  claim every player: Text {
    if is_on(player, card) {
      any entry in result { entry.player == player }
    }
  }

  batters = card.batters.map((player, batting) => Award { player, points: batting.runs })
  bowlers = card.bowlers.map((player, bowling) => Award {
    player,
    points: bowling_points(bowling.maidens, bowling.wickets),
  })

  batters + bowlers
}

pub fn bowling_points(maidens: Int, wickets: Int) -> Int { 10 * maidens + 20 * wickets }
