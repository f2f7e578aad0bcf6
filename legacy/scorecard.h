/*
 * The game's original scorecard.
 *
 * It has faults, which are marked FAULT in scorecard.c. Don't mend them: the command compares its
 * own figures with this module's, to show what the game got wrong.
 */
#ifndef SCORECARD_H
#define SCORECARD_H

#include <stddef.h>

#define SC_NOBODY (-1)
#define SC_NO_AVERAGE (-1)

enum sc_kind { SC_FAIR, SC_WIDE, SC_NO_BALL, SC_NO_BALL_BYE, SC_BYE, SC_LEG_BYE };

/* Players are positions in the card's array. */
struct sc_ball {
  long long bowler;
  long long batter;
  long long out; /* SC_NOBODY if no wicket fell */
  enum sc_kind kind;
  unsigned char runs; /* not counting the penalty for a wide or a no-ball */
};

struct sc_figures {
  long long runs, balls_faced, outs;
  long long overs; /* without its point, so 4.3 overs is 43 */
  long long conceded, wickets, maidens;
};

struct sc_player {
  struct sc_figures figures;
  long long conceded_this_over;
};

/* One innings. The caller supplies the players, and starts every number at zero. */
struct sc_card {
  struct sc_player *players;
  size_t player_count;
  long long total, extras;
  long long overs; /* as in sc_figures */
};

void sc_record(struct sc_card *card, const struct sc_ball *ball);

/* The player with the most points, or the earliest of those who tie. SC_NOBODY if there's none. */
long long sc_best_player(const struct sc_card *card);

void sc_add_to_season(struct sc_figures *season, const struct sc_figures *innings);

/* These are in hundredths, rounded down, or SC_NO_AVERAGE if there's nothing to divide by. */
long long sc_batting_average(const struct sc_figures *figures);
long long sc_strike_rate(const struct sc_figures *figures);
long long sc_bowling_average(const struct sc_figures *figures);
long long sc_economy(const struct sc_figures *figures);

#endif
