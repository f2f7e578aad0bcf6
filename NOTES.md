# Notes

## Open questions
- **Is this the table that the owner has in mind?** The spec supplies none and gives no format. It's taken to be a CSV file that the user names, with a row for each kind of delivery.
- **How does the game choose its best player?** The spec doesn't say. There's one award for each innings, by points: 1 for a run, 10 for a maiden and 20 for a wicket. The old and the new figures use the same points, so an award changes only if the figures do.
- **Should "replaces the figures" change a file of the game's?** No such file is described, so the new figures are printed, and nothing is overwritten.

## Rules that must always hold
1. Batters' runs plus extras always equal the team's total.
2. A delivery that must be bowled again never advances the over.
3. A bowler is credited with a dismissal only when the supplied table says so.
4. Runs go to, and count against, the player that the table says, and nobody else.
5. 4.3 overs is 27 balls, in every sum and every average.
6. Every figure that changed is listed with the balls that changed it, and those balls explain all of the change.
