# Notes

## Rules that must always hold
1. Batters' runs plus extras always equal the team's total.
2. A delivery that must be bowled again never advances the over.
3. A bowler is credited with a dismissal only when the supplied table says so.
4. Runs go to, and count against, the player that the table says, and nobody else.
5. 4.3 overs is 27 balls, in every sum, average and net run rate.
6. Every average, count of maidens, best player and player of the match that changed is listed with the balls that changed it, and those balls explain all of the change. That includes a miscounted delivery that made a bowler's over a shared one, and so changed their maidens. A ball is listed only for something that the two scorers count differently, in a figure of the player concerned or in the count of an over that they shared.
7. Each match shares out exactly two points, and a side wins only with more runs than its opponent.
8. Each wicket in an innings appears once on its card, beside the player who was out, and every other batter is `not out`.
9. Every row is read, or the file is refused.

## Other rules
### Cards and averages
- With Zara bowling, a dismissal is written on its own innings' card as `b Zara`, `caught b Zara`, `lbw b Zara`, `stumped b Zara`, `hit wicket b Zara`, `hit the ball twice`, `run out` or `obstructing the field`. The bowler is whoever bowled that delivery, even in a shared over. No fielder is named.
- If the table doesn't give the bowler the wicket on that kind of delivery, the first five are just `bowled`, `caught`, `lbw`, `stumped` and `hit wicket`. The last three never name a bowler, even one whom the table credits.
- A dismissal's words, or `not out`, start two spaces after the balls faced, in a column with no heading. No line ends in a space.
- A player gets 1 point for a run, 10 for a maiden and 20 for a wicket, in both the old figures and the new. A card lists its batters, and then its bowlers, in the order that they first appeared.
- An average with nothing to divide by is `-` in the figures, and `none` in a comparison.

### Traces
- Totals of runs and wickets aren't traced. The averages that are compared are the batting average, strike rate, bowling average and economy rate. One is listed only if its two places change.
- Maidens are listed only if a bowler's count for an innings changes, so not if they lose one and gain another. The balls given are each that ends a maiden for only one scorer, and those before it, back to where both scorers last started an over of that bowler's on the same ball, that only one counts or that are in a shared over. All of those are given, even if fewer would have been enough to change the maiden. A ball is blamed for its runs only if its own over is a maiden for one of the scorers.
- If one of those balls is in a shared over, and a bowler took over during that over straight after the old count for the whole innings ended one, the trace also has each delivery before that takeover that only one scorer counts toward the over, whoever bowled it. They go back to where both counts last ended an over on the same ball, or to the start of the innings, and are listed only as `no longer advances the over` or `now advances the over`. Any other takeover adds nothing, even one with just a no-ball in between.
- An award that changes is listed with the balls that changed the old winner's points or the new one's, which include all those in the traces of their maidens.
- A trace is in line order, with each ball once and each of its reasons once.
- A ball is named as in a commentary, so the first over runs from 0.1 to 0.6. One that's bowled again shares its number with the next, and the line number tells them apart. For made-up innings, that's the line in what `generate` prints.
- The old scorecard never reads the table, so it always gives one run for a wide or a no-ball. Both scorers get the same deliveries, and made-up overs end when the table says.

### Files
- A line ends with LF or CR LF, and blank ones are skipped. A CR by itself is part of a quoted cell, and is a mistake anywhere else.
- Spaces and tabs around a cell are ignored, in the heading too. Any number of columns may have an empty heading, and they're ignored. Any other heading that's repeated is a mistake, even in a column that isn't used.
- A name is one player or innings throughout a file, and its case and accents matter. Spellings that differ only in the kind or number of spaces, in invisible characters or in how an accent was typed are one name, which is printed as it was first written. A name can't look empty or have control characters, and an `out` that looks empty is empty.
- The direction marks U+200E, U+200F and U+061C in a name are treated as if they weren't there, and aren't printed. Other characters that change the direction of text, such as U+202E, count as control characters. Outside a name, as in `runs` or before a cell's opening quote, a mark is an ordinary character.
- Nothing is printed for a file with a mistake in it. These are mistakes: a dismissal that the table doesn't list for that delivery, a non-striker who's out other than by `run_out` or `obstructing`, a batter who plays on after being out, a player on both sides of one innings, and an innings that resumes after another has begun.
- No other law of cricket is enforced. Runs on a ball that was `caught` or `bowled` are scored as written, any name in `out` is taken for the non-striker, and a bye may have no runs.
- Only deliveries are recorded, so there's no way to write penalty runs, a retirement, a timed-out batter, or a non-striker run out before the ball is bowled.
- An innings may have any number of players, and without `--matches` any number of wickets and overs. A batter who neither received a delivery nor was out isn't on the card.
- A table is refused if it has a missing or repeated row, lists a dismissal in both columns of a row, or has every delivery bowled again.

### Made-up innings
- Made-up innings come in pairs, between two sides of eleven, and the second ends once it passes the first's total. The defaults are seed 1, two innings and 20 overs.
- In made-up innings, five bowlers take an over each in turn, so nobody bowls two running or shares one. The batters change ends after odd runs and after each over.

### Matches
- An innings is finished when its overs are bowled, as the table counts them, or the side is all out, or the second side's total passes the first's. A first innings that stops early stands as it is.
- A side that bats first wins by runs, and one that bats second by the wickets that were left.
- A wicket on the ball that wins a chase stays in the score and in the bowler's points, but is ignored in the margin and in net run rate.
- A tie for player of the match goes to whoever comes first, reading down the first innings' card and then the second's.
- Net run rate is the runs that a side scored per over faced, less those that it conceded per over bowled, from its totals over its matches. When a side that's all out counts its full overs, its opponents count as having bowled them.
- Net run rate is rounded to three places, with halves away from zero, and has a sign unless it rounds to `0.000`. It's `-` if either part has nothing to divide by.
- Sides are ordered by points, then by exact net run rate (`-` counts as zero), then by first mention in the matches.
- Matches are printed in their file's order. Their innings may be in any order in the deliveries.
- A margin of 1,000 or more has commas, as a player's points do.
- The matches' cells and names are read as the deliveries' are. So an innings may be spelled either way in the two files, an innings cell that looks empty is empty, and a side or a match is printed as it was first written in the matches.
- Besides the mistakes that README.md gives, `--matches` refuses an innings that isn't in the deliveries, a repeated match, a side playing itself, a second innings with no first, and a bad cell. A non-striker who's out counts as having batted in that innings. The message names the line, or else the player or innings.
- `compare --matches` lists each match whose player differs, in the matches' order, after the last innings and before the averages. It gives the balls of both innings that changed either player's points, in line order. The new figures alone decide whether a match has a result. The summary only has a row for these changes with `--matches`.
