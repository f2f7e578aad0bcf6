#include "scorecard.h"

/* Returns 1 if this ball ends the over, as when 4.5 becomes 5.0. */
static int advance_over(long long *overs) {
  *overs += 1;
  if (*overs % 10 < 6) return 0;
  *overs += 4;
  return 1;
}

void sc_record(struct sc_card *card, const struct sc_ball *ball) {
  struct sc_player *bowler = &card->players[ball->bowler];
  struct sc_player *batter = &card->players[ball->batter];
  int is_no_ball = ball->kind == SC_NO_BALL || ball->kind == SC_NO_BALL_BYE;
  int runs = ball->runs + (is_no_ball || ball->kind == SC_WIDE);

  card->total += runs;
  switch (ball->kind) {
  case SC_WIDE:
    card->extras += runs;
    /* FAULT: there's no break, so the batter is given the wide's runs as well. */
    /* fall through */
  case SC_FAIR:
    batter->figures.runs += runs;
    break;
  case SC_NO_BALL:
    card->extras += 1;
    batter->figures.runs += ball->runs;
    break;
  case SC_NO_BALL_BYE:
  case SC_BYE:
  case SC_LEG_BYE:
    card->extras += runs;
    break;
  }

  /* FAULT: a wide counts as a ball faced. */
  batter->figures.balls_faced += 1;

  /* FAULT: the bowler is charged with byes and leg byes. */
  bowler->figures.conceded += runs;
  bowler->conceded_this_over += runs;

  if (ball->out != SC_NOBODY) {
    card->players[ball->out].figures.outs += 1;
    /* FAULT: the bowler is credited with every wicket, even a run-out. */
    bowler->figures.wickets += 1;
  }

  /* FAULT: a wide has to be bowled again too, but here it advances the over. */
  if (is_no_ball) return;

  advance_over(&card->overs);
  /* FAULT: any six of a bowler's balls make an over, even if they're parts of two. */
  if (advance_over(&bowler->figures.overs)) {
    if (bowler->conceded_this_over == 0) bowler->figures.maidens += 1;
    bowler->conceded_this_over = 0;
  }
}

static long long points(const struct sc_figures *figures) {
  return figures->runs + 10 * figures->maidens + 20 * figures->wickets;
}

long long sc_best_player(const struct sc_card *card) {
  long long best = SC_NOBODY, most = -1;
  size_t i;

  for (i = 0; i < card->player_count; i++) {
    if (points(&card->players[i].figures) > most) {
      most = points(&card->players[i].figures);
      best = (long long)i;
    }
  }
  return best;
}

void sc_add_to_season(struct sc_figures *season, const struct sc_figures *innings) {
  season->runs += innings->runs;
  season->balls_faced += innings->balls_faced;
  season->outs += innings->outs;
  /* FAULT: overs are added as decimals, so 4.3 and 2.4 make 6.7 and not 7.1. */
  season->overs += innings->overs;
  season->conceded += innings->conceded;
  season->wickets += innings->wickets;
  season->maidens += innings->maidens;
}

static long long hundredths(long long amount, long long divisor) {
  return divisor == 0 ? SC_NO_AVERAGE : amount * 100 / divisor;
}

long long sc_batting_average(const struct sc_figures *figures) {
  return hundredths(figures->runs, figures->outs);
}

long long sc_strike_rate(const struct sc_figures *figures) {
  return hundredths(figures->runs * 100, figures->balls_faced);
}

long long sc_bowling_average(const struct sc_figures *figures) {
  return hundredths(figures->conceded, figures->wickets);
}

long long sc_economy(const struct sc_figures *figures) {
  /* FAULT: this divides by 4.3 overs as a decimal, though they're four and a half. */
  return hundredths(figures->conceded * 10, figures->overs);
}
