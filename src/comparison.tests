// Tries the scoring and the traces on any table, and on innings that the generator would never
// make.
import random
import ./award { best_player, player_of_the_match }
import ./cause { Cause, Reason }
import ./counting { Rule }
import ./delivery { Delivery, Dismissal, Kind, Wicket }
import ./figures { Average, Batting, Bowling }
import ./maiden_trace { traced_maidens }
import ./old_scorecard { OldFigures, OldScorecard }
import ./replay { Ball }
import ./samples { any_table, outline, standard_table }
import ./scoring { score }
import ./season

// It's mostly dot balls, so that there are maidens, and the bowler can change at any time.
fn any_innings(edit rng: random.Rng, name: Str) -> Innings {
  var deliveries = List<Delivery>(), bowler = "Zed"
  for line in 0..rng.between(1, 60) {
    if rng.chance(0.06) { bowler = ["Zed", "Yan", "Xi"][rng.below(3)] }
    batter = ["Ann", "Bob"][rng.below(2)]
    kind = if rng.chance(0.8) { Kind.fair } else { Kind.all[rng.below(Kind.all.size)] }
    runs = if rng.chance(if kind == :fair { 0.9 } else { 0.5 }) { 0 } else { rng.between(1, 6) }
    how = Dismissal.all[rng.below(Dismissal.all.size)]
    player = if rng.chance(0.8) { batter } else { "Cy" }
    wicket = if rng.chance(0.04) { Wicket { how, player } } else { none }
    deliveries.push(Delivery { line, bowler, batter, kind, runs, wicket })
  }

  Innings { name, deliveries }
}

// The same deliveries as the old game would record them, with a new bowler after every six that
// aren't no-balls.
fn by_old_count(edit rng: random.Rng, innings: Innings) -> Innings {
  var deliveries = List<Delivery>(), counted = 0, turn = 0
  for ball in innings.deliveries {
    deliveries.push(Delivery { ..ball, bowler: ["Zed", "Yan", "Xi"][turn % 3] })
    if ball.kind is :no_ball | :no_ball_bye { continue }
    counted += 1
    if counted % 6 == 0 { turn += rng.between(1, 2) }
  }

  Innings { name: innings.name, deliveries }
}

// Its bowlers change either at any time or by the old count.
fn any_recorded_innings(edit rng: random.Rng, name: Str) -> Innings {
  innings = any_innings(edit rng, name)
  if rng.chance(0.5) { innings } else { by_old_count(edit rng, innings) }
}

// Cuts the innings into overs, and looks at each whole one.
fn model_maidens(player: Str, deliveries: [Delivery], counts: Table) -> Int {
  var maidens = 0, over = List<Delivery>()
  for ball in deliveries {
    over.push(ball)
    if over.count(each => not counts.rule(each.kind).is_bowled_again) < 6 { continue }
    if over.all(each => each.bowler == player and is_free(each, counts.rule(each.kind))) {
      maidens += 1
    }

    over.clear()
  }

  maidens
}

fn is_free(ball: Delivery, rule: Rule) -> Bool {
  rule.bowler_concedes == :nothing
    or (rule.penalty == 0 and (rule.bowler_concedes == :penalty or ball.runs == 0))
}

test "maidens, balls faced and outs match a plain count" (seed: Int) {
  var rng = random.new(seed)
  counts = any_table(edit rng)
  deliveries = any_innings(edit rng, "1").deliveries
  card = score(deliveries, counts)
  for player in ["Zed", "Yan", "Xi"] {
    expect card.bowling(player).maidens == model_maidens(player, deliveries, counts)
  }

  for player in ["Ann", "Bob", "Cy"] {
    faced = deliveries.count(ball => ball.batter == player and counts.rule(ball.kind).is_faced)
    expect card.batting(player).balls == faced
    expect card.batting(player).outs == deliveries.count(ball => ball.wicket?.player == player)
  }
}

fn one_if(condition: Bool) -> Int {
  if condition { 1 } else { 0 }
}

// How much the balls that are listed for this reason add to the old figure.
fn shift(causes: [Cause], reason: Reason) -> Int {
  causes.filter(cause => cause.reasons.has(reason)).sum(cause => {
    old_effect = cause.ball.old_effect
    new_effect = cause.ball.new_effect
    match reason {
      :runs => new_effect.runs - old_effect.runs
      :conceded => new_effect.conceded - old_effect.conceded
      :faced => one_if(new_effect.is_faced) - one_if(old_effect.is_faced)
      :counted => one_if(new_effect.advances_over) - one_if(old_effect.advances_over)
      :credited => one_if(new_effect.is_credited) - one_if(old_effect.is_credited)
      :maiden => one_if(new_effect.ends_maiden) - one_if(old_effect.ends_maiden)
      :tenth => 1
      :shared_over => 0
    }
  })
}

// Works out a new average from nothing but the old figures and the listed balls.
fn corrected(measure: Measure, old_figures: OldFigures, causes: [Cause]) -> Average? {
  batting = Batting {
    runs: old_figures.runs + shift(causes, :runs),
    balls: old_figures.balls_faced + shift(causes, :faced),
    outs: old_figures.outs,
  }

  // In sixtieths of an over, a tenth is 6 and a ball is 10.
  sixtieths = 6 * old_figures.overs + 4 * shift(causes, :tenth) + 10 * shift(causes, :counted)
  expect measure != :economy or sixtieths % 10 == 0
  bowling = Bowling {
    balls: sixtieths / 10,
    conceded: old_figures.conceded + shift(causes, :conceded),
    wickets: old_figures.wickets + shift(causes, :credited),
  }

  match measure {
    :batting_average => batting.average()
    :strike_rate => batting.strike_rate()
    :bowling_average => bowling.average()
    :economy => bowling.economy()
  }
}

test "every changed average is listed, and its balls explain all of the change" (seed: Int) {
  var rng = random.new(seed), tracer = AverageTracer.new(), totals = season.Season.new()
  counts = any_table(edit rng)
  replays = ["1", "2", "3"].map(name => Replay.of(any_innings(edit rng, name), counts))
  for replay in replays {
    tracer.add(replay)
    totals.add(replay.new_card)
  }

  changes = tracer.changes()
  for player in totals.batters.keys() + totals.bowlers.keys() {
    old_season =
      OldScorecard.season(replays.filter_map(replay => replay.old_card.players.get(player)))

    for (measure, old_hundredths, new_average) in [
      (Measure.batting_average, old_season.batting_average, totals.batting(player).average()),
      (Measure.strike_rate, old_season.strike_rate, totals.batting(player).strike_rate()),
      (Measure.bowling_average, old_season.bowling_average, totals.bowling(player).average()),
      (Measure.economy, old_season.economy, totals.bowling(player).economy()),
    ] {
      listed = changes.filter(change => change.player == player and change.measure == measure)
      expect listed.size == one_if(old_hundredths != new_average?.units)
      for change in listed {
        expect change.old_average?.units == old_hundredths and change.new_average == new_average
        expect not change.causes.is_empty()
        expect corrected(measure, old_season.figures, change.causes) == new_average
      }
    }
  }
}

test "every changed count of maidens is listed, with a reason for each maiden" (seed: Int) {
  var rng = random.new(seed)
  counts = any_table(edit rng)
  replay = Replay.of(any_innings(edit rng, "1"), counts)
  for player, bowling in replay.new_card.bowlers {
    gain = bowling.maidens - replay.old_card.players[player].maidens
    listed = traced_maidens(replay).filter(((change, _)) => change.player == player)
    expect listed.size == one_if(gain != 0)
    for (_, causes) in listed {
      expect shift(causes, :maiden) == gain

      // A maiden can't be its own reason.
      expect causes[0].reasons != [:maiden]
    }
  }
}

test "every changed award is listed, and its balls explain both winners' points" (seed: Int) {
  var rng = random.new(seed)
  counts = any_table(edit rng)
  replay = Replay.of(any_innings(edit rng, "1"), counts)
  change = award_change(replay) else {
    expect replay.old_card.best_player == best_player(replay.new_card)?.player
    return
  }

  expect not change.causes.is_empty()
  for player in [change.old_winner, change.new_winner] {
    old_figures = replay.old_card.players[player]
    batted = change.causes.filter(cause => cause.ball.delivery.batter == player)
    bowled = change.causes.filter(cause => cause.ball.delivery.bowler == player)
    expect old_figures.runs + shift(batted, :runs) == replay.new_card.batting(player).runs
    expect old_figures.wickets + shift(bowled, :credited) == replay.new_card.bowling(player).wickets
    expect old_figures.maidens + shift(bowled, :maiden) == replay.new_card.bowling(player).maidens
  }
}

fn cut_after(balls: [Ball], is_last: fn(Ball) -> Bool) -> List<List<Ball>> {
  var parts: List<List<Ball>> = [[]]
  for ball in balls {
    parts[parts.size - 1].push(ball)
    if is_last(ball) { parts.push([]) }
  }

  parts
}

// Each line of one bowler's that NOTES.md says to list for a change in their maidens, and why.
fn model_own_causes(balls: [Ball]) -> Map<Int, Text> {
  var in_maidens = cut_after(balls, ball => ball.ends_old_bowler_over())
    .filter(over => over.any(ball => ball.old_effect.ends_maiden))
    .flat_map(over => over)

  for _, over in balls.group_by(ball => ball.balls_before / 6) {
    if over.any(ball => ball.new_effect.ends_maiden) { in_maidens.extend(over) }
  }

  var listed = Map<Int, Text>()
  last_balls = balls.chunks_by(ball => ball.balls_before / 6).map(over => over[over.size - 1])
  for spell in cut_after(balls, ball => ball.ends_old_bowler_over() and last_balls.has(ball)) {
    last = spell.find_last_where(ball => ball.old_effect.ends_maiden != ball.new_effect.ends_maiden)
      else continue
    for ball in spell[..last + 1] {
      var reasons = ""
      if ball.old_effect.conceded != ball.new_effect.conceded and in_maidens.has(ball) {
        reasons.add(" conceded")
      }

      if ball.old_effect.advances_over != ball.new_effect.advances_over { reasons.add(" counted") }
      if ball.is_in_shared_over { reasons.add(" shared_over") }
      if ball.old_effect.ends_maiden != ball.new_effect.ends_maiden { reasons.add(" maiden") }
      if not reasons.is_empty() { listed[ball.delivery.line] = reasons }
    }
  }

  listed
}

fn is_miscounted(ball: Ball) -> Bool {
  ball.old_effect.advances_over != ball.new_effect.advances_over
}

// The lines that NOTES.md adds to those, for the takeovers in their overs.
fn model_takeover_lines(replay: Replay, player: Str) -> Set<Int> {
  if replay.old_card.players.get(player)?.maidens == replay.new_card.bowlers.get(player)?.maidens {
    return Set()
  }

  balls = replay.balls
  own = model_own_causes(balls.filter(ball => ball.delivery.bowler == player))
  overs = balls.filter(ball => own.has(ball.delivery.line)).map(ball => ball.balls_before / 6)
  old_ends =
    balls.filter(ball => ball.old_effect.advances_over).chunks(6).filter_map(six => six.get(5))
  var lines = Set<Int>()
  for at in 1..balls.size {
    over = balls[at].balls_before / 6
    is_takeover = balls[at].delivery.bowler != balls[at - 1].delivery.bowler
      and balls[at - 1].balls_before / 6 == over
    if not (is_takeover and overs.has(over) and old_ends.has(balls[at - 1])) { continue }
    for ball in reverse balls[..at] {
      if ball.new_effect.ends_over and old_ends.has(ball) { break }
      if is_miscounted(ball) { lines.add(ball.delivery.line) }
    }
  }

  lines
}

fn model_maiden_causes(replay: Replay, player: Str) -> List<Text> {
  own = model_own_causes(replay.balls.filter(ball => ball.delivery.bowler == player))
  added = model_takeover_lines(replay, player)
  replay.balls.map(ball => ball.delivery.line).filter_map(line => {
    if own.get(line) is some(reasons) { return "{line}{reasons}" }
    if added.has(line) { "{line} counted" } else { none }
  })
}

test "a change in maidens lists the balls that had a part in it, and no others" (seed: Int) {
  var rng = random.new(seed)
  counts = any_table(edit rng)
  for _ in 0..10 {
    replay = Replay.of(any_recorded_innings(edit rng, "1"), counts)
    for (change, causes) in traced_maidens(replay) {
      expect outline(causes) == model_maiden_causes(replay, change.player)
    }
  }
}

// These overs were whole when they were bowled, so only a miscount can make one shared. It takes
// six that err the same way, or two that err in opposite ways, to put the counts back in step.
test "a maiden that's lost to miscounted deliveries names each of them" (seed: Int) {
  var rng = random.new(seed)
  counts = any_table(edit rng)
  for _ in 0..10 {
    replay = Replay.of(by_old_count(edit rng, any_innings(edit rng, "1")), counts)
    for (change, causes) in traced_maidens(replay) {
      named = causes.filter(cause => cause.reasons.has(:counted)).map(cause => cause.ball)
      for at, ball in replay.balls {
        is_lost = ball.old_effect.ends_maiden and not ball.new_effect.ends_maiden
        if not is_lost or ball.delivery.bowler != change.player { continue }
        miscounted = replay.balls[..at + 1].filter(earlier => is_miscounted(earlier))
        ways = Set.of(miscounted.map(earlier => earlier.new_effect.advances_over))
        if miscounted.size < 6 and ways.size == 1 {
          expect miscounted.all(earlier => named.has(earlier))
        }
      }
    }
  }
}

// Overs that leave nothing over for either scorer, and hold no maiden. The bowlers share them in
// any way, and each bowls a multiple of six fair balls and of six wides.
fn any_settled_overs(edit rng: random.Rng) -> List<Delivery> {
  single = Delivery { line: -1, bowler: "Wu", batter: "Ann", kind: :fair, runs: 1 }
  var deliveries = List<Delivery>()
  for bowler in ["Zed", "Yan", "Xi"] {
    for kind in [Kind.fair, Kind.wide] {
      deliveries.grow_by(6 * rng.below(3), Delivery { ..single, bowler, kind })
    }
  }

  rng.shuffle(edit deliveries)
  deliveries + List.filled(6, single)  // This over takes in any wides at the end.
}

fn maiden_traces(deliveries: [Delivery]) -> Map<Text, List<Text>> {
  replay = Replay.of(Innings { name: "1", deliveries }, standard_table())
  Map.of(traced_maidens(replay), ((change, causes)) => (change.player, outline(causes)))
}

test "earlier overs that are settled make no difference to a maiden's trace" (seed: Int) {
  var rng = random.new(seed)
  for _ in 0..5 {
    deliveries = any_innings(edit rng, "1").deliveries
    expect maiden_traces(any_settled_overs(edit rng) + deliveries) == maiden_traces(deliveries)
  }
}

// Whether the reason is a real difference, in a figure of this player's.
fn moves_figure(player: Str, cause: Cause, reason: Reason) -> Bool {
  ball = cause.ball
  owner = if reason is :runs | :faced { ball.delivery.batter } else { ball.delivery.bowler }
  owner == player
    and (shift([cause], reason) != 0 or (reason == :shared_over and ball.is_in_shared_over))
}

table figures_behind(measure: Measure) -> List<Reason> {
  :batting_average => [:runs]
  :strike_rate     => [:runs, :faced]
  :bowling_average => [:conceded, :credited]
  :economy         => [:conceded, :counted, :tenth]
}

fn lists_each_ball_once(causes: [Cause]) -> Bool {
  places = causes.map(cause => (cause.ball.innings, cause.ball.delivery.line))
  places.is_sorted()
    and Set.of(places).size == places.size
    and causes.all(cause => not cause.reasons.is_empty())
    and causes.all(
      cause => Set.of(cause.reasons.map(reason => reason.name)).size == cause.reasons.size
    )
}

test "an average only blames balls that moved a figure that it's worked out from" (seed: Int) {
  var rng = random.new(seed), tracer = AverageTracer.new()
  counts = any_table(edit rng)
  for name in ["1", "2", "3"] { tracer.add(Replay.of(any_innings(edit rng, name), counts)) }
  for change in tracer.changes() {
    expect lists_each_ball_once(change.causes)
    for cause in change.causes {
      expect cause.reasons.all(reason => figures_behind(change.measure).has(reason))
      expect cause.reasons.all(reason => moves_figure(change.player, cause, reason))
    }
  }
}

fn takeover_lines(replays: [Replay], players: [Text]) -> Set<Int> {
  var lines = Set<Int>()
  for replay in replays {
    for player in players { lines.add_all(model_takeover_lines(replay, player)) }
  }

  lines
}

fn counted_lines(causes: [Cause]) -> Set<Int> {
  Set.of(causes.filter(cause => cause.reasons.has(:counted)).map(cause => cause.ball.delivery.line))
}

test "an award only blames balls that moved the old winner's points or the new one's" (seed: Int) {
  var rng = random.new(seed)
  counts = any_table(edit rng)
  for _ in 0..10 {
    replay = Replay.of(any_recorded_innings(edit rng, "1"), counts)
    change = award_change(replay) else continue
    winners = [change.old_winner, change.new_winner]
    maiden_causes = traced_maidens(replay)
      .filter(((maidens, _)) => winners.has(maidens.player))
      .flat_map(((_, causes)) => causes)

    added = takeover_lines([replay], winners)
    expect lists_each_ball_once(change.causes) and counted_lines(change.causes).has_all(added)
    for cause in change.causes {
      for reason in cause.reasons {
        expect winners.any(player => moves_figure(player, cause, reason))
          or (reason == :counted and added.has(cause.ball.delivery.line))
        expect reason is :runs | :credited
          or maiden_causes.any(other => other.ball == cause.ball and other.reasons.has(reason))
      }
    }
  }
}

// The same deliveries with the sides changed over, and with lines of their own.
fn as_reply(innings: Innings, first_line: Int) -> Innings {
  batters = Map.of_pairs([("Ann", "Zed"), ("Bob", "Yan"), ("Cy", "Xi")])
  bowlers = Map.of(batters.entry_list(), entry => (entry.value, entry.key))
  deliveries = innings.deliveries.map(ball => Delivery {
    ..ball,
    line: first_line + ball.line,
    bowler: bowlers[ball.bowler],
    batter: batters[ball.batter],
    wicket: ball.wicket.map(wicket => Wicket { ..wicket, player: batters[wicket.player] }),
  })

  Innings { name: innings.name, deliveries }
}

fn old_match_points(replays: [Replay], player: Str) -> Int {
  replays
    .filter_map(replay => replay.old_card.players.get(player))
    .sum(figures => figures.runs + 10 * figures.maidens + 20 * figures.wickets)
}

fn new_match_points(replays: [Replay], player: Str) -> Int {
  replays.sum(replay => {
    bowling = replay.new_card.bowling(player)
    replay.new_card.batting(player).runs + 10 * bowling.maidens + 20 * bowling.wickets
  })
}

test "every changed player of the match is listed, and its balls explain both players' points" (
  seed: Int,
) {
  var rng = random.new(seed)
  counts = any_table(edit rng)
  first = Replay.of(any_innings(edit rng, "1"), counts)
  second = Replay.of(as_reply(any_innings(edit rng, "2"), each(-100, 100)), counts)
  replays = [first, second]
  players =
    replays.flat_map(replay => replay.new_card.batters.keys() + replay.new_card.bowlers.keys())
  old_winner = players.max_by(player => old_match_points(replays, player))
  new_winner = players.max_by(player => new_match_points(replays, player))
  expect player_of_the_match(first.new_card, second.new_card)?.player == new_winner

  change = match_award_change(first, second) else {
    expect old_winner == new_winner
    return
  }

  expect change.old_winner == old_winner
    and change.new_winner == new_winner
    and old_winner != new_winner
  lines = change.causes.map(cause => cause.ball.delivery.line)
  expect not lines.is_empty() and lines.is_sorted() and Set.of(lines).size == lines.size

  winners = [change.old_winner, change.new_winner]
  for player in winners {
    batted = change.causes.filter(cause => cause.ball.delivery.batter == player)
    bowled = change.causes.filter(cause => cause.ball.delivery.bowler == player)
    gain = shift(batted, :runs) + 10 * shift(bowled, :maiden) + 20 * shift(bowled, :credited)
    expect old_match_points(replays, player) + gain == new_match_points(replays, player)
  }

  added = takeover_lines(replays, winners)
  expect counted_lines(change.causes).has_all(added)
  for cause in change.causes {
    for reason in cause.reasons {
      expect winners.any(player => moves_figure(player, cause, reason))
        or (reason == :counted and added.has(cause.ball.delivery.line))
    }
  }
}
