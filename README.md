# Cricket figures, ball by ball

Rewrites a cricket game's batting and bowling figures from its deliveries, using a table of how each delivery counts. It also runs the game's old C scorecard (legacy/) on the same deliveries, and traces each changed average, maiden (a scoreless over) and best-player award to the balls that changed it.

The old scorecard treats 4.3 overs as a decimal, counts a wide as a ball and gives its runs to the batter, charges byes to the bowler, and credits the bowler with every wicket.

## Running it
Building needs a C compiler. Keep the folder cricket.foreign beside the program.

    stet build -o tmp/cricket

    # The new scorecards and averages
    tmp/cricket figures examples/short.csv --table tables/standard.csv

    # What changed, and why
    tmp/cricket compare examples/short.csv --table tables/standard.csv

    # The same for made-up innings, and those innings as a file of deliveries
    tmp/cricket compare --table tables/standard.csv --seed 7 --innings 100 --overs 20
    tmp/cricket generate --table tables/standard.csv --seed 7 --innings 100 --overs 20

`compare --summary` only counts the changes. Without it, they look like this:

    Maidens by Zara: 0 -> 1
      line 4, innings 1, ball 0.3, Zara to Ann, leg_bye 1: runs conceded 1 -> 0
      line 7, innings 1, ball 0.6, Zara to Bob, fair 0: now ends a maiden

The exit code is 1 for a bad input file, 2 for a bad command line and 3 if the output couldn't be written. The deliveries are held in memory: comparing 2.4 million takes about 6 seconds and 800 MB.

## The table
It's CSV, like tables/standard.csv, with one row for each of `fair`, `wide`, `no_ball`, `no_ball_bye`, `bye` and `leg_bye`.

| Column | Meaning |
|-|-|
| `delivery` | The kind of delivery |
| `bowled_again` | `yes` if it doesn't count toward the over, or else `no` |
| `faced` | `yes` if it's a ball faced by the batter, or else `no` |
| `penalty` | Extras that it gives by itself, from 0 to 255 |
| `runs_to` | Who gets any other runs: `batter` or `extras` |
| `bowler_concedes` | `all`, just the `penalty`, or `nothing` |
| `bowler_wickets` | Dismissals that are credited to the bowler, with spaces between them |
| `other_wickets` | Dismissals that can happen, but aren't the bowler's |

The dismissals are `bowled`, `caught`, `lbw`, `stumped`, `hit_wicket`, `hit_twice`, `run_out` and `obstructing`.

## The deliveries
They're CSV too, like examples/short.csv, in the order that they were bowled. The columns are `innings` (any name), `bowler`, `batter`, `delivery`, `runs` (from 0 to 255, without the penalty), `dismissal` (usually empty) and `out` (who was dismissed, or empty for the batter on strike).

## What's proved
For the new scorecard of an innings, with any table and any deliveries:
- Batters' runs plus extras equal the team's total, which is all the runs and penalties.
- A delivery that must be bowled again adds no ball to the team's overs or the bowler's, and every other adds one.
- A bowler is credited with exactly the dismissals that the table gives the bowler.
- Each batter's runs, and the runs that each bowler concedes, are exactly those that the table gives them.
- Nobody has more points than the best player.

Across innings, a bowler's overs are added as balls, and an economy rate takes each ball as a sixth of an over.

## What's only tested
- Reading both files, finding a delivery's row in the table, generating innings, and all printing. A separate scorer checks every line that `figures` prints for 2,000 innings.
- Maidens, balls faced, outs, ties for the award, and the other totals and averages.
- The traces. On random tables and innings, each changed figure is listed, and the old figure corrected by just the listed balls gives the new one.
- The C scorecard, which runs in a sandbox. Its tests pin down its faults.
