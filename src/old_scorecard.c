// The C side of old_scorecard.stet. All the scoring is in legacy/.
// files: legacy
// cc: -Ilegacy legacy/scorecard.c
#include <stdlib.h>
#include "scorecard.h"
#include "stet.h"

static const enum sc_kind old_kinds[] = {
  [Kind_fair] = SC_FAIR,
  [Kind_wide] = SC_WIDE,
  [Kind_no_ball] = SC_NO_BALL,
  [Kind_no_ball_bye] = SC_NO_BALL_BYE,
  [Kind_bye] = SC_BYE,
  [Kind_leg_bye] = SC_LEG_BYE,
};

static IntOrNone unless_equal(long long value, long long missing) {
  return (IntOrNone){.is_some = value != missing, .value = value};
}

static struct sc_ball to_old_ball(NumberedBall ball) {
  return (struct sc_ball){
    .bowler = ball.bowler,
    .batter = ball.batter,
    .out = ball.out.is_some ? ball.out.value : SC_NOBODY,
    .kind = old_kinds[ball.kind_],
    .runs = (unsigned char)ball.runs,
  };
}

static struct sc_figures to_old_figures(OldFigures figures) {
  return (struct sc_figures){
    .runs = figures.runs,
    .balls_faced = figures.balls_faced,
    .outs = figures.outs,
    .overs = figures.overs,
    .conceded = figures.conceded,
    .wickets = figures.wickets,
    .maidens = figures.maidens,
  };
}

static OldFigures from_old_figures(struct sc_figures figures) {
  return (OldFigures){
    .runs = figures.runs,
    .balls_faced = figures.balls_faced,
    .outs = figures.outs,
    .overs = figures.overs,
    .conceded = figures.conceded,
    .wickets = figures.wickets,
    .maidens = figures.maidens,
  };
}

// The effect is read off the card, so that a trace shows what the old code really did.
static Effect record_and_watch(struct sc_card *card, struct sc_ball ball) {
  const struct sc_figures *batter = &card->players[ball.batter].figures;
  const struct sc_figures *bowler = &card->players[ball.bowler].figures;
  struct sc_figures batter_before = *batter, bowler_before = *bowler;
  long long extras_before = card->extras;

  sc_record(card, &ball);

  return (Effect){
    .runs = batter->runs - batter_before.runs,
    .extras = card->extras - extras_before,
    .is_faced = batter->balls_faced != batter_before.balls_faced,
    .advances_over = bowler->overs != bowler_before.overs,
    .conceded = bowler->conceded - bowler_before.conceded,
    .is_credited = bowler->wickets != bowler_before.wickets,
    .ends_over = bowler->overs / 10 != bowler_before.overs / 10,
    .ends_maiden = bowler->maidens != bowler_before.maidens,
  };
}

static NumberedCard old_scorecard_score(int64_t player_count, NumberedBallList balls) {
  struct sc_card card = {
    .players = stet_allocate(player_count * sizeof(struct sc_player)),
    .player_count = player_count,
  };

  EffectList effects = {0};
  for (size_t i = 0; i < balls.size; i++) {
    stet_push(&effects, record_and_watch(&card, to_old_ball(balls.data[i])));
  }

  OldFiguresList players = {0};
  for (int64_t i = 0; i < player_count; i++) {
    stet_push(&players, from_old_figures(card.players[i].figures));
  }

  return (NumberedCard){
    .total = card.total,
    .extras = card.extras,
    .overs = card.overs,
    .players = players,
    .best_player = unless_equal(sc_best_player(&card), SC_NOBODY),
    .effects = effects,
  };
}

static OldSeason old_scorecard_season(OldFiguresList innings) {
  struct sc_figures season = {0};
  for (size_t i = 0; i < innings.size; i++) {
    struct sc_figures figures = to_old_figures(innings.data[i]);
    sc_add_to_season(&season, &figures);
  }

  return (OldSeason){
    .figures = from_old_figures(season),
    .batting_average = unless_equal(sc_batting_average(&season), SC_NO_AVERAGE),
    .strike_rate = unless_equal(sc_strike_rate(&season), SC_NO_AVERAGE),
    .bowling_average = unless_equal(sc_bowling_average(&season), SC_NO_AVERAGE),
    .economy = unless_equal(sc_economy(&season), SC_NO_AVERAGE),
  };
}
