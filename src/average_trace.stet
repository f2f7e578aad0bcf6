// Finds the season's averages that changed, and the balls that changed them.
import ./cause { Cause, Reason, any_applies }
import ./figures { Average }
import ./old_scorecard { OldFigures, OldScorecard }
import ./replay { Ball, Replay }
import ./season { Season }

// Both scorers count the same outs, so those are never a reason.
pub table Measure | title: Str        | reasons: [Reason] {
  batting_average | "Batting average" | [:runs]
  strike_rate     | "Strike rate"     | [:runs, :faced]
  bowling_average | "Bowling average" | [:conceded, :credited]
  economy         | "Economy"         | [:conceded, :counted, :tenth]
}

pub data AverageChange {
  player: Text,
  measure: Measure,
  old_average: Average?,
  new_average: Average?,
  causes: List<Cause>,
}

// One player's batting or bowling. Only the balls that might have to be listed are kept.
data History { old_figures: List<OldFigures> = [], balls: List<Ball> = [] }

pub type AverageTracer {
  season: Season,
  batters: Map<Text, History> = Map(),
  bowlers: Map<Text, History> = Map(),
}

pub fn AverageTracer.new() -> AverageTracer { AverageTracer { season: Season.new() } }

pub fn AverageTracer.add(edit self, innings: Replay) {
  @season.add(innings.new_card)
  for player, figures in innings.old_card.players {
    edit histories = if innings.new_card.batters.has(player) { @batters } else { @bowlers }
    histories.get_or_insert(player, History {}).old_figures.push(figures)
  }

  for ball in innings.balls {
    if affects([:batting_average, :strike_rate], ball) {
      @batters[ball.delivery.batter].balls.push(ball)
    }

    if affects([:bowling_average, :economy], ball) {
      @bowlers[ball.delivery.bowler].balls.push(ball)
    }
  }
}

fn affects(measures: [Measure], ball: Ball) -> Bool {
  measures.any(measure => any_applies(measure.reasons, ball))
}

pub fn AverageTracer.changes(self) -> List<AverageChange> {
  var changes = List<AverageChange?>()
  for player, history in @batters {
    old_season = OldScorecard.season(history.old_figures)
    batting = @season.batting(player)
    changes.push(
      history.change(player, :batting_average, old_season.batting_average, batting.average())
    )
    changes.push(
      history.change(player, :strike_rate, old_season.strike_rate, batting.strike_rate())
    )
  }

  for player, history in @bowlers {
    old_season = OldScorecard.season(history.old_figures)
    bowling = @season.bowling(player)
    changes.push(
      history.change(player, :bowling_average, old_season.bowling_average, bowling.average())
    )
    changes.push(history.change(player, :economy, old_season.economy, bowling.economy()))
  }

  changes.filter_map(change => change)
}

fn History.change(
  self,
  player: Str,
  measure: Measure,
  old_hundredths: Size?,
  new_average: Average?,
) -> AverageChange? {
  old_average = old_hundredths.map(hundredths => Average.units(hundredths))
  if old_average == new_average { return none }
  causes = @balls.filter_map(ball => Cause.of(ball, measure.reasons))
  AverageChange { player, measure, old_average, new_average, causes }
}
