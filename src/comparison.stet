// Compares the old figures with the new ones, and counts those that changed.
import ./average_trace { AverageChange, AverageTracer, Measure }
import ./award_trace { AwardChange, award_change, match_award_change }
import ./counting { Table }
import ./delivery { Innings }
import ./maiden_trace { MaidenChange, maiden_changes }
import ./matches { Match }
import ./replay { Replay }

// Every innings has a section. A match or the averages only have one if something changed.
pub type Section =
  | innings(replay: Replay, maidens: List<MaidenChange>, award: AwardChange?)
  | player_of_the_match(match_name: Text, change: AwardChange)
  | averages(changes: List<AverageChange>)

// How much was compared, and how many figures of each kind changed.
pub data Summary {
  innings: Int,
  deliveries: Int,
  maidens: Int,
  best_players: Int,
  players_of_the_match: Int?,  // none without a file of matches
  averages: Map<Measure, Int>,
}

// Passes each section to `visit` in the report's order, so that they're never all in memory.
pub fn compare<E>(
  all_innings: [Innings],
  all_matches: [Match]?,
  counts: Table,
  visit: fn(Section) fails E,
) -> Summary {
  var tracer = AverageTracer.new(), maidens = 0, best_players = 0, players_of_the_match = 0
  for innings in all_innings {
    replay = Replay.of(innings, counts)
    tracer.add(replay)
    changes = maiden_changes(replay)
    award = award_change(replay)
    maidens += changes.size
    if award is not none { best_players += 1 }
    visit(:innings(replay, changes, award))
  }

  for played in all_matches else [] {
    change = player_change(played, all_innings, counts) else continue
    players_of_the_match += 1
    visit(:player_of_the_match(played.fixture.name, change))
  }

  changes = tracer.changes()
  averages =
    Map.of(Measure.all, measure => (measure, changes.count(change => change.measure == measure)))
  if not changes.is_empty() { visit(:averages(changes)) }

  Summary {
    innings: all_innings.size,
    deliveries: all_innings.sum(innings => innings.deliveries.size),
    maidens,
    best_players,
    players_of_the_match: if all_matches is none { none } else { players_of_the_match },
    averages,
  }
}

// The innings are replayed again, since keeping each replay until its match would cost much memory.
fn player_change(played: Match, all_innings: [Innings], counts: Table) -> AwardChange? {
  if played.outcome is :no_result { return none }
  replays = played.fixture.innings.map(at => Replay.of(all_innings[at], counts))
  match_award_change(replays[0], replays[1])
}
