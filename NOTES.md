# Notes

## Open questions
- **Is this the table that the owner has in mind?** The spec supplies none and gives no format. It's taken to be a CSV file that the user names, with a row for each kind of delivery.
- **How does the game choose its best player?** The spec doesn't say. There's one award for each innings, by points: 1 for a run, 10 for a maiden and 20 for a wicket. The old and the new figures use the same points, so an award changes only if the figures do.
- **Should "replaces the figures" change a file of the game's?** No such file is described, so the new figures are printed, and nothing is overwritten.
- **Has a maiden changed if the bowler's count hasn't?** It's taken not to have, so nothing is listed when a bowler loses a false maiden and gains a true one in the same innings. That happens about once in 1,000 made-up innings. The alternative is to list maidens over by over, which would also list those that only end on another ball, about 60 in 1,000 innings.
- **Should a maiden's trace give only the balls that were needed?** It gives every wide that had the overs out of step. In about one changed count in 13, in made-up innings, correcting the byes alone would have given the new count. The alternative is a smallest set of balls, but there's often more than one.
- **Should a file be held to more of the laws of cricket?** Only the mistakes under Other rules are refused. Runs on a ball that was `caught` or `bowled` are scored as written. Any name in `out` is taken for the non-striker, so a misspelling there makes a new batter. A bye may have no runs, as a made-up one does when a wicket falls. The alternative is to refuse these, though the game may record them.
- **Does the game record anything that isn't a delivery?** There's no way to write penalty runs, a retirement, a timed-out batter, or a non-striker run out before the ball is bowled. Each would need a new kind of row in both files.

## Rules that must always hold
1. Batters' runs plus extras always equal the team's total.
2. A delivery that must be bowled again never advances the over.
3. A bowler is credited with a dismissal only when the supplied table says so.
4. Runs go to, and count against, the player that the table says, and nobody else.
5. 4.3 overs is 27 balls, in every sum and every average.
6. Every figure that changed is listed with the balls that changed it, and those balls explain all of the change. A ball is listed only for something that the two scorers count differently, in a figure of the player concerned.

## Other rules
- An over is six balls that count. A maiden is a whole over by one bowler who concedes nothing in it, so byes don't spoil one, and an over that bowlers share is nobody's.
- A tie for the award goes to a batter before a bowler, and then to whoever appeared first.
- Averages cover all the innings in a file, and are cut to two places and not rounded. One with nothing to divide by is `-` in the figures, and `none` in a comparison.
- The averages that are compared are the batting average, strike rate, bowling average and economy rate. One is listed only if its two places change.
- Maidens are listed only if a bowler's count for an innings changes. The balls given are each that ends a maiden for only one scorer, and those before it, back to where both scorers last started an over of that bowler's on the same ball, that only one counts or that are in a shared over. All of those are given, even if fewer would have been enough to change the maiden. A ball is blamed for its runs only if its own over is a maiden for one of the scorers.
- An award that changes is listed with the balls that changed the old winner's points or the new one's.
- A ball is named as in a commentary, so the first over runs from 0.1 to 0.6. One that's bowled again shares its number with the next, and the line number tells them apart. For made-up innings, that's the line in what `generate` prints.
- The old scorecard never reads the table, so it always gives one run for a wide or a no-ball. Both scorers get the same deliveries, and made-up overs end when the table says.
- Spaces and tabs around a cell are ignored, in the heading too.
- A name is one player or innings throughout a file, and its case and accents matter. Spellings that differ only in the kind or number of spaces, in invisible characters or in how an accent was typed are one name, which is printed as it was first written. A name can't look empty or have control characters, and an `out` that looks empty is empty.
- Nothing is printed for a file with a mistake in it. These are mistakes: a dismissal that the table doesn't list for that delivery, a non-striker who's out other than by `run_out` or `obstructing`, a batter who plays on after being out, a player on both sides of one innings, and an innings that resumes after another has begun.
- A file may have any number of players, wickets and overs in an innings. A batter who neither received a delivery nor was out isn't on the card.
- A table is refused if it has a missing or repeated row, lists a dismissal in both columns of a row, or has every delivery bowled again.
- Made-up innings come in pairs, between two sides of eleven, and the second ends once it passes the first's total. The defaults are seed 1, two innings and 20 overs.
- In made-up innings, five bowlers take an over each in turn, so nobody bowls two running or shares one. The batters change ends after odd runs and after each over.
