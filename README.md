# Cricket figures, ball by ball

Rewrites a cricket game's batting and bowling figures from its deliveries, using a table of how each delivery counts. It also runs the game's old C scorecard (legacy/) on the same deliveries, and traces each changed average, maiden (a scoreless over) and best-player award to the balls that changed it. Given a file of matches, it works out their results, their players of the match and the standings.

The old scorecard treats 4.3 overs as a decimal, counts a wide as a ball and gives its runs to the batter, charges byes to the bowler, and credits the bowler with every wicket.

## Running it
Building needs a C compiler. Keep the folder cricket.foreign beside the program.

    stet build -o tmp/cricket

    # The new scorecards and averages
    tmp/cricket figures examples/short.csv --table tables/standard.csv

    # What changed, and why
    tmp/cricket compare examples/short.csv --table tables/standard.csv

    # The same for made-up innings, and those innings as a file of deliveries
    tmp/cricket compare --table tables/standard.csv --seed 7 --innings 100 --overs 20
    tmp/cricket generate --table tables/standard.csv --seed 7 --innings 100 --overs 20

    # Each match's result and player, and the standings
    tmp/cricket results examples/league.csv --table tables/standard.csv --matches examples/league.matches.csv

    # What changed, including the players of those matches. This works for made-up innings too.
    tmp/cricket compare examples/league.csv --table tables/standard.csv --matches examples/league.matches.csv

A card from `figures` says how each batter was out:

    Innings 1: 13 for 5 in 1.4 overs

    Batter  Runs  Balls
    Ann        4      2  b Zara
    Cat        1      2  lbw b Yusuf
    Bob        6      2  caught b Zara
    Dev        0      1  not out
    Eve        0      1  stumped b Yusuf
    Flo        2      2  hit wicket b Yusuf
    Extras     0
    Total     13

    Bowler  Overs  Maidens  Runs  Wickets
    Zara      1.0        0    11        2
    Yusuf     0.4        0     2        3

    Best player: Yusuf, with 60 points

The other dismissals are `hit the ball twice`, `run out` and `obstructing the field`. A bowler is named only for a wicket that the table gives them, so with a table that doesn't, Ann is just `bowled` and Bob `caught`.

`compare --summary` only counts the changes. Without it, they look like this:

    Maidens by Zara: 0 -> 1
      line 4, innings 1, ball 0.3, Zara to Ann, leg_bye 1: runs conceded 1 -> 0
      line 7, innings 1, ball 0.6, Zara to Bob, fair 0: now ends a maiden

If a wide made a bowler's over a shared one, and so cost them a maiden, it's in their trace, whoever bowled it.

The exit code is 1 for a bad input file, 2 for a bad command line or a missing cricket.foreign, and 3 if the output couldn't be written. A closed pipe, as with `| head`, ends it quietly with 141.

The deliveries are held in memory, even when they're made up. Comparing 2.4 million in 20-over innings takes about 4 seconds and 800 MB. The same number in one innings takes about three times as much of each. With `--matches`, comparing takes about half as long again, since each match's innings are scored again. A wide can be in many bowlers' traces, so an innings with thousands of both can give a very long report, which `--summary` doesn't work out.

## The files
All three are CSV, with a heading that names the columns. Any other columns are ignored.

A row is one line. A quoted cell that runs past the end of its line is refused, with "a quote isn't closed" and the line where its row starts. So a note can't have several lines, and a ditto mark has to be written as `""""`.

## The table
It's CSV, like tables/standard.csv, with one row for each of `fair`, `wide`, `no_ball`, `no_ball_bye`, `bye` and `leg_bye`.

| Column | Meaning |
|-|-|
| `delivery` | The kind of delivery |
| `bowled_again` | `yes` if it doesn't count toward the over, or else `no` |
| `faced` | `yes` if it's a ball faced by the batter, or else `no` |
| `penalty` | Extras that it gives by itself, from 0 to 255 |
| `runs_to` | Who gets any other runs: `batter` or `extras` |
| `bowler_concedes` | `all`, just the `penalty`, or `nothing` |
| `bowler_wickets` | Dismissals that are credited to the bowler, with spaces between them |
| `other_wickets` | Dismissals that can happen, but aren't the bowler's |

The dismissals are `bowled`, `caught`, `lbw`, `stumped`, `hit_wicket`, `hit_twice`, `run_out` and `obstructing`.

## The deliveries
They're CSV too, like examples/short.csv, in the order that they were bowled. The columns are `innings` (any name), `bowler`, `batter`, `delivery`, `runs` (from 0 to 255, without the penalty), `dismissal` (usually empty) and `out` (who was dismissed, or empty for the batter on strike).

**Overs end when the table says,** and not when the bowler changes. The old game counts a wide as a ball. So if a file's overs were ended by the old count, the overs after a wide are shared between bowlers, and are nobody's maidens. A chase that used all its overs by that count can be left with no result. The command doesn't warn of either.

## The matches
They're CSV as well, like examples/league.matches.csv, with a row for each limited-overs match. Every innings in the deliveries has to be in exactly one.

| Column | Meaning |
|-|-|
| `match` | Its name |
| `overs` | The overs in each innings, from 1 to 999 |
| `wickets` | How many put a side all out, from 1 to 999. The one number serves both sides, even if one is a player short. |
| `first_side`, `second_side` | The sides, in the order that they bat |
| `first_innings`, `second_innings` | Their innings, as named in the deliveries. The second, or both, may be empty if play stopped. Made-up innings are named 1, 2, 3 and so on. |

NOTES.md has the rules for results, the player of the match and the standings, and lists the mistakes that are refused.

## What's proved
The proofs cover working out the figures. Reading the files, passing each innings and match to the proved code once, and printing the answers are only tested. So is who is listed on a card, and in what order. The proofs don't rule out a crash, such as running out of memory.

For the new scorecard of an innings, with any table and any deliveries:
- Batters' runs plus extras equal the team's total, which is all the runs and penalties.
- A delivery that must be bowled again adds no ball to the team's overs or the bowler's, and every other adds one. An over ends on its sixth ball that counts, and on no other.
- A bowler is credited with exactly the dismissals that the table gives the bowler.
- Each batter's runs and balls faced, and the runs that each bowler concedes, are exactly those that the table gives them.
- A batter is out exactly when a delivery dismisses them. The card records how, and credits that delivery's bowler exactly when the table says so. The printed words, such as `b Zara`, are only tested, and so is refusing a file that has a batter out twice in an innings.
- A bowler's maidens are exactly the finished overs that they bowled alone and conceded nothing in. Nobody has more maidens than overs.
- No batter or bowler has more points than the best player. A tie goes to the first of them on the card, with batters before bowlers. That nobody both bats and bowls in an innings is only tested.

For the table, once its cells have been read:
- A delivery is scored by the row that names its kind. That there's one row for each kind is checked whenever a table is read.
- A row that's accepted is taken as its cells say, and a dismissal is the bowler's only if it's in `bowler_wickets`. Collecting the rows into the table is only tested.

Across innings:
- A season starts from nothing. Each innings adds exactly its own runs, balls faced, outs, balls bowled, runs conceded, wickets and maidens to each player's.
- All four new averages are the true ratio cut to two places, and are missing only when there's nothing to divide by. An economy rate takes each ball as a sixth of an over, and 27 balls are written as 4.3.

For a match, once its row has been read and its innings found:
- Its scores are those that the deliveries and the table give. It has a result exactly when its second innings is finished.
- A side wins only with more runs than its opponent, and a tie needs equal totals. The margin is the difference in runs, or the wickets that were left before the winning ball, and is at least 1.
- It's refused exactly when a delivery comes after its innings is finished, or a player is a batter on both cards, or a bowler on both.
- The player who's picked from two cards has the most points over both, and those points are exact. A match with no result has no player. That every other match has one, picked from its own two cards, is only tested, and so is who gets a tie.

For the standings:
- They start empty, and each match adds exactly two points, between its own two sides. A win is worth two, and a tie or no result one.
- A match with a result adds exactly its runs and balls to both sides' totals for net run rate, and one with no result adds none. A side that's all out counts its full overs, unless it won its chase on that ball.
- The formula for net run rate is exact, with each ball a sixth of an over. It gives no rate only when there are no balls faced, or none bowled. A rate is rounded to the nearest thousandth, with halves away from zero.
- One side ranks above another on points, and then on exact net run rate, with a missing one as zero.
- Putting the standings together from these is only tested: that each row has its own side's points and net run rate, and that the rows are in order.

For the traces in `compare`, there are just three things:
- What the new scorer records for each ball (its runs, whether it counts, whether it ends a maiden, and so on) is what the table says.
- In going back through a bowler's own balls, one is blamed for a change in maidens only if the two scorers disagree about a maiden there or later, before they next start an over together. Its runs are blamed only if its own over is a maiden for one of them.
- A ball is added to those for a takeover only if just one scorer counts it toward the over, and that's the only reason given. A change of bowler follows it, straight after a ball that ends an over by the old count and is in the same new over as a listed ball, and before the counts next end an over together.

That no ball is left out of a trace, that its parts are put together properly, that its reasons are worded right, and that the two scorers' balls and overs are lined up properly, are only tested. A listed ball may not have been needed for the change.

## What's only tested
- Reading the deliveries and the matches, which spellings are the same name, and which files are refused as they're read. With random quotes, commas and line breaks in a spare column, every row is read or the file is refused.
- All printing. A separate scorer checks every line that `figures` prints for 2,000 innings. On random tables, each wicket is printed once, beside the player who was out, and no bowler is named for more wickets than they're credited with. Another scorer checks every line that `compare` prints, for 200 made-up innings and for 300 random tables and files, half of them with overs ended by the old count. A third checks every line of `results` and `compare --matches`, for 100 made-up matches, 200 random tables and leagues, and a match of 999 overs.
- The rest of the traces. On random tables and innings, each changed figure is listed, the old figure corrected by just the listed balls gives the new one, and each listed ball made a difference to a figure of that player's, is in a shared over or was miscounted before a takeover in one. Where bowlers change by the old count, a lost maiden's trace names the miscounted deliveries behind it. Earlier overs that both scorers have finished with make no difference to a maiden's trace. Each changed player of the match is listed, and its balls account for all of the change in both players' points.
- Made-up innings. On random tables, they could have happened, they stop on the ball that ends them, the bowler changes with each over, and the batters change ends.
- The C scorecard, which runs in a sandbox. Its tests pin down its faults.
