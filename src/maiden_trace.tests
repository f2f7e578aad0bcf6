import random
import ./delivery { Delivery, Innings, Kind }
import ./drawn { any_innings, any_recorded_innings, any_table, by_old_count }
import ./maiden_model { is_miscounted, model_maiden_causes }
import ./samples { dots, outline, replay_of, spells, standard_table }
import ./trace_checks { one_if, shift }

pub fn traced_maidens(replay: Replay) -> List<(MaidenChange, List<Cause>)> {
  tracer = MaidenTracer.of(replay.balls)
  maiden_changes(replay).map(change => (change, tracer.causes(change)))
}

fn maidens(rows: [Text]) -> List<Text> {
  traced_maidens(replay_of(rows)).map(
    ((
      change,
      causes,
    )) => "{change.player} {change.old_maidens} to {change.new_maidens}: {outline(causes).join(", ")}"
  )
}

const wide: List<Text> = ["Zed,Ann,wide,0,,"]
const bye: List<Text> = ["Zed,Ann,bye,1,,"]
const single: List<Text> = ["Zed,Ann,fair,1,,"]

test "a maiden that a bye spoiled is traced to that bye, and not to one in another over" {
  expect maidens(bye + single + dots(4) + bye + dots(5)) == ["Zed 0 to 1: 8 conceded, 13 maiden"]
}

test "a maiden that the old code missed is traced to a wide in an earlier over" {
  expect maidens(wide + dots(5) + single + dots(6)) == ["Zed 0 to 1: 2 counted, 14 maiden"]
}

test "while the overs are out of step, byes are only blamed if they're in the maiden" {
  spoiled_over = bye + single + dots(4)
  expect maidens(wide + spoiled_over + bye + dots(5))
    == ["Zed 0 to 1: 2 counted, 9 conceded, 14 maiden"]

  expect maidens(wide + spoiled_over + dots(11) + single)
    == ["Zed 2 to 1: 2 counted, 13 maiden, 14 maiden, 19 maiden"]
}

test "a maiden that never was is traced to the wide that put the overs out of step" {
  expect maidens(wide + dots(11) + single) == ["Zed 1 to 0: 2 counted, 13 maiden"]
}

test "wides aren't blamed once the overs are back in step" {
  six_wides = wide + wide + wide + wide + wide + wide
  expect maidens(six_wides + single + dots(5) + bye + dots(5))
    == ["Zed 0 to 1: 14 conceded, 19 maiden"]
}

test "a maiden made from parts of two overs is traced to those parts" {
  expect maidens(dots(1) + dots(5, "Yan") + dots(5) + single)
    == ["Zed 1 to 0: 2 shared_over, 12 maiden"]
}

test "shared overs aren't blamed once the bowler's parts of them make a whole over" {
  shared_over = single + single + single + dots(2, "Yan") + ["Yan,Ann,fair,1,,"]
  expect maidens(shared_over + shared_over + bye + dots(5))
    == ["Zed 0 to 1: 14 conceded, 19 maiden"]
}

// The lines that the first changed count of maidens blames for advancing the over, or not.
fn miscounts(text: Str) -> List<Int> {
  (_, causes) = traced_maidens(replay_of(spells(text)))[0]
  causes.filter(cause => cause.reasons.has(:counted)).map(cause => cause.ball.delivery.line)
}

test "a takeover adds a wide only if it comes straight after the old count ends an over" {
  expect miscounts("X:w44444 Z:000000") == [2]
  expect miscounts("X:ww4444n Z:000000").is_empty()
  expect miscounts("X:www4444 Z:000000").is_empty()
}

test "a takeover that comes after the maiden adds the wides before it, and no later ones" {
  expect miscounts("X:44 Z:000000 X:4w44 Y:w4") == [11]
}

test "a wide that's behind several takeovers is listed once" {
  expect miscounts("X:w44444 Z:000000 X:4w4444 Z:000000 X:444444") == [2, 15]
}

test "a maiden that only ends on another ball isn't a change" {
  expect maidens(wide + dots(12)).is_empty()
}

test "every changed count of maidens is listed, with a reason for each maiden" (seed: Int) {
  var rng = random.new(seed)
  counts = any_table(edit rng)
  replay = Replay.of(any_innings(edit rng, "1"), counts)
  for player, bowling in replay.new_card.bowlers {
    gain = bowling.maidens - replay.old_card.players[player].maidens
    listed = traced_maidens(replay).filter(((change, _)) => change.player == player)
    expect listed.size == one_if(gain != 0)
    for (_, causes) in listed {
      expect shift(causes, :maiden) == gain

      // A maiden can't be its own reason.
      expect causes[0].reasons != [:maiden]
    }
  }
}

test "a change in maidens lists the balls that had a part in it, and no others" (seed: Int) {
  var rng = random.new(seed)
  counts = any_table(edit rng)
  for _ in 0..10 {
    replay = Replay.of(any_recorded_innings(edit rng, "1"), counts)
    for (change, causes) in traced_maidens(replay) {
      expect outline(causes) == model_maiden_causes(replay, change.player)
    }
  }
}

// These overs were whole when they were bowled, so only a miscount can make one shared. It takes
// six that err the same way, or two that err in opposite ways, to put the counts back in step.
test "a maiden that's lost to miscounted deliveries names each of them" (seed: Int) {
  var rng = random.new(seed)
  counts = any_table(edit rng)
  for _ in 0..10 {
    replay = Replay.of(by_old_count(edit rng, any_innings(edit rng, "1")), counts)
    for (change, causes) in traced_maidens(replay) {
      named = causes.filter(cause => cause.reasons.has(:counted)).map(cause => cause.ball)
      for at, ball in replay.balls {
        is_lost = ball.old_effect.ends_maiden and not ball.new_effect.ends_maiden
        if not is_lost or ball.delivery.bowler != change.player { continue }
        miscounted = replay.balls[..at + 1].filter(earlier => is_miscounted(earlier))
        ways = Set.of(miscounted.map(earlier => earlier.new_effect.advances_over))
        if miscounted.size < 6 and ways.size == 1 {
          expect miscounted.all(earlier => named.has(earlier))
        }
      }
    }
  }
}

// Overs that leave nothing over for either scorer, and hold no maiden. The bowlers share them in
// any way, and each bowls a multiple of six fair balls and of six wides.
fn any_settled_overs(edit rng: random.Rng) -> List<Delivery> {
  one_run = Delivery { line: -1, bowler: "Wu", batter: "Ann", kind: :fair, runs: 1 }
  var deliveries = List<Delivery>()
  for bowler in ["Zed", "Yan", "Xi"] {
    for kind in [Kind.fair, Kind.wide] {
      deliveries.grow_by(6 * rng.below(3), Delivery { ..one_run, bowler, kind })
    }
  }

  rng.shuffle(edit deliveries)
  deliveries + List.filled(6, one_run)  // This over takes in any wides at the end.
}

fn maiden_traces(deliveries: [Delivery]) -> Map<Text, List<Text>> {
  replay = Replay.of(Innings { name: "1", deliveries }, standard_table())
  Map.of(traced_maidens(replay), ((change, causes)) => (change.player, outline(causes)))
}

test "earlier overs that are settled make no difference to a maiden's trace" (seed: Int) {
  var rng = random.new(seed)
  for _ in 0..5 {
    deliveries = any_innings(edit rng, "1").deliveries
    expect maiden_traces(any_settled_overs(edit rng) + deliveries) == maiden_traces(deliveries)
  }
}
