import random
import ./drawn { any_innings, any_table }
import ./figures { Batting, Bowling, average_text }
import ./samples { dots, outline, replay_of }
import ./trace_checks { lists_each_ball_once, moves_figure, one_if, shift }

fn changes(all_innings: [List<Text>]) -> List<Text> {
  var tracer = AverageTracer.new()
  for rows in all_innings { tracer.add(replay_of(rows)) }
  tracer.changes().map(change => {
    averages = "{average_text(change.old_average)} to {average_text(change.new_average)}"
    "{change.player} {change.measure.name} {averages}: {outline(change.causes).join(", ")}"
  })
}

test "whole overs of fair balls change nothing" {
  expect changes([dots(4) + ["Zed,Ann,fair,4,,", "Zed,Ann,fair,0,lbw,"]]).is_empty()
}

test "a decimal over is traced to the balls after the point, in each innings" {
  first: List<Text> = ["Zed,Ann,fair,27,,"] + dots(26)
  expect changes([first]) == ["Zed economy 6.27 to 6.00: 26 tenth, 27 tenth, 28 tenth"]
  expect changes([first, dots(1)])
    == ["Zed economy 6.13 to 5.78: 26 tenth, 27 tenth, 28 tenth, 2 tenth"]
}

test "a wide is traced in the batter's averages and the bowler's economy" {
  expect changes([dots(3) + ["Zed,Ann,wide,4,,", "Zed,Ann,fair,1,,", "Zed,Ann,fair,0,bowled,"]])
    == [
      "Ann batting_average 6.00 to 1.00: 5 runs",
      "Ann strike_rate 100.00 to 20.00: 5 runs faced",
      "Zed economy 6.00 to 7.20: 5 counted",
    ]
}

test "byes and a run-out are traced in the bowler's average" {
  expect changes([dots(4) + ["Zed,Ann,bye,4,,", "Zed,Ann,fair,0,run_out,"]]) == [
    "Zed bowling_average 4.00 to -: 6 conceded, 7 credited",
    "Zed economy 4.00 to 0.00: 6 conceded",
  ]
}

// Works out a new average from nothing but the old figures and the listed balls.
fn corrected(measure: Measure, old_figures: OldFigures, causes: [Cause]) -> Average? {
  batting = Batting {
    runs: old_figures.runs + shift(causes, :runs),
    balls: old_figures.balls_faced + shift(causes, :faced),
    outs: old_figures.outs,
  }

  // In sixtieths of an over, a tenth is 6 and a ball is 10.
  sixtieths = 6 * old_figures.overs + 4 * shift(causes, :tenth) + 10 * shift(causes, :counted)
  expect measure != :economy or sixtieths % 10 == 0
  bowling = Bowling {
    balls: sixtieths / 10,
    conceded: old_figures.conceded + shift(causes, :conceded),
    wickets: old_figures.wickets + shift(causes, :credited),
  }

  match measure {
    :batting_average => batting.average()
    :strike_rate => batting.strike_rate()
    :bowling_average => bowling.average()
    :economy => bowling.economy()
  }
}

test "every changed average is listed, and its balls explain all of the change" (seed: Int) {
  var rng = random.new(seed), tracer = AverageTracer.new(), totals = Season.new()
  counts = any_table(edit rng)
  replays = ["1", "2", "3"].map(name => Replay.of(any_innings(edit rng, name), counts))
  for replay in replays {
    tracer.add(replay)
    totals.add(replay.new_card)
  }

  changes = tracer.changes()
  for player in totals.batters.keys() + totals.bowlers.keys() {
    old_season =
      OldScorecard.season(replays.filter_map(replay => replay.old_card.players.get(player)))

    for (measure, old_hundredths, new_average) in [
      (Measure.batting_average, old_season.batting_average, totals.batting(player).average()),
      (Measure.strike_rate, old_season.strike_rate, totals.batting(player).strike_rate()),
      (Measure.bowling_average, old_season.bowling_average, totals.bowling(player).average()),
      (Measure.economy, old_season.economy, totals.bowling(player).economy()),
    ] {
      listed = changes.filter(change => change.player == player and change.measure == measure)
      expect listed.size == one_if(old_hundredths != new_average?.units)
      for change in listed {
        expect change.old_average?.units == old_hundredths and change.new_average == new_average
        expect not change.causes.is_empty()
        expect corrected(measure, old_season.figures, change.causes) == new_average
      }
    }
  }
}

table figures_behind(measure: Measure) -> List<Reason> {
  :batting_average => [:runs]
  :strike_rate     => [:runs, :faced]
  :bowling_average => [:conceded, :credited]
  :economy         => [:conceded, :counted, :tenth]
}

test "an average only blames balls that moved a figure that it's worked out from" (seed: Int) {
  var rng = random.new(seed), tracer = AverageTracer.new()
  counts = any_table(edit rng)
  for name in ["1", "2", "3"] { tracer.add(Replay.of(any_innings(edit rng, name), counts)) }
  for change in tracer.changes() {
    expect lists_each_ball_once(change.causes)
    for cause in change.causes {
      expect cause.reasons.all(reason => figures_behind(change.measure).has(reason))
      expect cause.reasons.all(reason => moves_figure(change.player, cause, reason))
    }
  }
}
