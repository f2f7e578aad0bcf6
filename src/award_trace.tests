import random
import ./delivery { Delivery, Innings, Wicket }
import ./drawn { any_innings, any_recorded_innings, any_table }
import ./maiden_model { model_takeover_lines }
import ./maiden_trace { traced_maidens }
import ./samples { dots, innings_of, outline, replay_of, spells, standard_table }
import ./trace_checks { lists_each_ball_once, moves_figure, shift }

fn award(rows: [Text]) -> Text? {
  award_change(replay_of(rows)).map(
    change => "{change.old_winner} to {change.new_winner}: {outline(change.causes).join(", ")}"
  )
}

test "an award that a run-out won is traced to it" {
  expect award(["Zed,Ann,fair,6,,", "Zed,Bob,wide,0,,", "Zed,Ann,fair,0,run_out,"])
    == "Zed to Ann: 4 credited"
}

test "an award that wides won is traced to them" {
  expect award(["Zed,Ann,fair,4,,", "Zed,Bob,wide,4,,"]) == "Bob to Ann: 3 runs"
}

test "an award that a maiden wins is traced to the ball that had spoiled it" {
  expect award(["Zed,Ann,bye,1,,"] + dots(5) + ["Yan,Ann,fair,4,,"])
    == "Ann to Zed: 2 conceded, 7 maiden"
}

test "a ball that changes both winners' points is listed once" {
  expect award(["Zed,Ann,fair,6,,", "Zed,Ann,wide,0,run_out,"]) == "Zed to Ann: 3 credited runs"
}

test "a wide that's behind both winners' maidens is listed once, and so is its reason" {
  change =
    award_change(replay_of(spells("X:w00001 Z:000000 Y:0b0000b00000b"))) else panic("it moves")
  expect change.old_winner == "Z" and change.new_winner == "Y"
  expect outline(change.causes[..2]) == ["2 counted", "8 shared_over"]
}

test "both scorers break a tie for best player alike" {
  expect award(dots(6) + ["Yan,Bob,fair,10,,", "Yan,Ann,fair,10,,"]) is none
}

test "every changed award is listed, and its balls explain both winners' points" (seed: Int) {
  var rng = random.new(seed)
  counts = any_table(edit rng)
  replay = Replay.of(any_innings(edit rng, "1"), counts)
  change = award_change(replay) else {
    expect replay.old_card.best_player == best_player(replay.new_card)?.player
    return
  }

  expect not change.causes.is_empty()
  for player in [change.old_winner, change.new_winner] {
    old_figures = replay.old_card.players[player]
    batted = change.causes.filter(cause => cause.ball.delivery.batter == player)
    bowled = change.causes.filter(cause => cause.ball.delivery.bowler == player)
    expect old_figures.runs + shift(batted, :runs) == replay.new_card.batting(player).runs
    expect old_figures.wickets + shift(bowled, :credited) == replay.new_card.bowling(player).wickets
    expect old_figures.maidens + shift(bowled, :maiden) == replay.new_card.bowling(player).maidens
  }
}

fn takeover_lines(replays: [Replay], players: [Text]) -> Set<Int> {
  var lines = Set<Int>()
  for replay in replays {
    for player in players { lines.add_all(model_takeover_lines(replay, player)) }
  }

  lines
}

fn counted_lines(causes: [Cause]) -> Set<Int> {
  Set.of(causes.filter(cause => cause.reasons.has(:counted)).map(cause => cause.ball.delivery.line))
}

test "an award only blames balls that moved the old winner's points or the new one's" (seed: Int) {
  var rng = random.new(seed)
  counts = any_table(edit rng)
  for _ in 0..10 {
    replay = Replay.of(any_recorded_innings(edit rng, "1"), counts)
    change = award_change(replay) else continue
    winners = [change.old_winner, change.new_winner]
    maiden_causes = traced_maidens(replay)
      .filter(((maidens, _)) => winners.has(maidens.player))
      .flat_map(((_, causes)) => causes)

    added = takeover_lines([replay], winners)
    expect lists_each_ball_once(change.causes) and counted_lines(change.causes).has_all(added)
    for cause in change.causes {
      for reason in cause.reasons {
        expect winners.any(player => moves_figure(player, cause, reason))
          or (reason == :counted and added.has(cause.ball.delivery.line))
        expect reason is :runs | :credited
          or maiden_causes.any(other => other.ball == cause.ball and other.reasons.has(reason))
      }
    }
  }
}

fn match_award(first: [Text], second: [Text]) -> Text? {
  replays = innings_of(first, second).map(innings => Replay.of(innings, standard_table()))
  match_award_change(replays[0], replays[1]).map(
    change => "{change.old_winner} to {change.new_winner}: {outline(change.causes).join(", ")}"
  )
}

test "a player of the match is traced to both players' balls in both innings, and nobody else's" {
  first: List<Text> = [
    "Zed,Ann,fair,6,,", "Zed,Bob,wide,0,,", "Zed,Ann,wide,0,,", "Zed,Bob,fair,0,run_out,",
  ]
  second: List<Text> = List.filled(5, "Ann,Zed,fair,0,,") + ["Ann,Zed,bye,1,,", "Cy,Zed,wide,0,,"]
  expect match_award(first, second) == "Zed to Ann: 4 runs, 5 credited, 11 conceded maiden, 12 runs"
}

test "both scorers break a tie for the match alike" {
  expect match_award(dots(6), ["Bob,Yan,fair,10,,"]) is none
  expect match_award(dots(1), ["Bob,Yan,fair,5,,", "Bob,Zed,fair,5,,"]) is none
}

// The same deliveries with the sides changed over, and with lines of their own.
fn as_reply(innings: Innings, first_line: Int) -> Innings {
  batters = Map.of_pairs([("Ann", "Zed"), ("Bob", "Yan"), ("Cy", "Xi")])
  bowlers = Map.of(batters.entry_list(), entry => (entry.value, entry.key))
  deliveries = innings.deliveries.map(ball => Delivery {
    ..ball,
    line: first_line + ball.line,
    bowler: bowlers[ball.bowler],
    batter: batters[ball.batter],
    wicket: ball.wicket.map(wicket => Wicket { ..wicket, player: batters[wicket.player] }),
  })

  Innings { name: innings.name, deliveries }
}

fn old_match_points(replays: [Replay], player: Str) -> Int {
  replays
    .filter_map(replay => replay.old_card.players.get(player))
    .sum(figures => figures.runs + 10 * figures.maidens + 20 * figures.wickets)
}

fn new_match_points(replays: [Replay], player: Str) -> Int {
  replays.sum(replay => {
    bowling = replay.new_card.bowling(player)
    replay.new_card.batting(player).runs + 10 * bowling.maidens + 20 * bowling.wickets
  })
}

test "every changed player of the match is listed, and its balls explain both players' points" (
  seed: Int,
) {
  var rng = random.new(seed)
  counts = any_table(edit rng)
  first = Replay.of(any_innings(edit rng, "1"), counts)
  second = Replay.of(as_reply(any_innings(edit rng, "2"), each(-100, 100)), counts)
  replays = [first, second]
  players =
    replays.flat_map(replay => replay.new_card.batters.keys() + replay.new_card.bowlers.keys())
  old_winner = players.max_by(player => old_match_points(replays, player))
  new_winner = players.max_by(player => new_match_points(replays, player))
  expect player_of_the_match(first.new_card, second.new_card)?.player == new_winner

  change = match_award_change(first, second) else {
    expect old_winner == new_winner
    return
  }

  expect change.old_winner == old_winner
    and change.new_winner == new_winner
    and old_winner != new_winner
  lines = change.causes.map(cause => cause.ball.delivery.line)
  expect not lines.is_empty() and lines.is_sorted() and Set.of(lines).size == lines.size

  winners = [change.old_winner, change.new_winner]
  for player in winners {
    batted = change.causes.filter(cause => cause.ball.delivery.batter == player)
    bowled = change.causes.filter(cause => cause.ball.delivery.bowler == player)
    gain = shift(batted, :runs) + 10 * shift(bowled, :maiden) + 20 * shift(bowled, :credited)
    expect old_match_points(replays, player) + gain == new_match_points(replays, player)
  }

  added = takeover_lines(replays, winners)
  expect counted_lines(change.causes).has_all(added)
  for cause in change.causes {
    for reason in cause.reasons {
      expect winners.any(player => moves_figure(player, cause, reason))
        or (reason == :counted and added.has(cause.ball.delivery.line))
    }
  }
}
