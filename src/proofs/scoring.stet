// The lemmas behind `score`'s claim about maidens.
part of scoring

// How the spec's overs and maidens change when `ball` takes the innings from `before` to `after`.
spec fn maidens_follow(
  player: Str,
  before: [Delivery],
  after: [Delivery],
  ball: Delivery,
  counts: Table,
) -> Bool {
  rule = counts.rule(ball.kind)
  balls = balls_in(before, counts)
  stays_clean = is_clean(player, balls / 6, before, counts) and is_free(player, ball, rule)
  ends_over = not rule.is_bowled_again and balls % 6 == 5
  is_clean(player, balls_in(after, counts) / 6, after, counts) == (ends_over or stays_clean)
    and maidens_due(player, after, counts)
      == maidens_due(player, before, counts) + (if ends_over and stays_clean { 1 } else { 0 })
}

proof fn one_more_ball(
  player: Str,
  before: [Delivery],
  after: [Delivery],
  ball: Delivery,
  counts: Table,
) {
  require after == before + [ball]
  claim maidens_follow(player, before, after, ball, counts)

  rule = counts.rule(ball.kind)
  balls = balls_in(before, counts)
  prove balls_in(after, counts) == balls + if rule.is_bowled_again { 0 } else { 1 }
  prove every over: Int {
    is_clean(player, over, after, counts)
      == (is_clean(player, over, before, counts)
        and (over != balls / 6 or is_free(player, ball, rule)))
  } by {
    joins_its_over(player, over, before, after, ball, counts)
  }

  // Nothing has been bowled yet in the next over, and the finished ones stay as they were.
  prove every at in 0..before.size { balls_in(before[..at], counts) <= balls }
  prove is_clean(player, balls / 6 + 1, before, counts)
  prove range_list(0, balls / 6).count(over => is_clean(player, over, after, counts))
    == maidens_due(player, before, counts)
}

// A delivery can only spoil the over that it's in.
proof fn joins_its_over(
  player: Str,
  over: Int,
  before: [Delivery],
  after: [Delivery],
  ball: Delivery,
  counts: Table,
) {
  require after == before + [ball]
  claim is_clean(player, over, after, counts)
    == (is_clean(player, over, before, counts)
      and (over != balls_in(before, counts) / 6 or is_free(player, ball, counts.rule(ball.kind))))
}
