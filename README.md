# Cricket figures, ball by ball

This command works out a cricket game's batting and bowling figures again from its deliveries, using a table that says how each kind of delivery counts. It can also show which figures the game's old scorecard got wrong, and which balls made them wrong. It prints its answers, and changes none of the game's files.

The old scorecard, which is the C code in legacy/, treats 4.3 overs as a decimal, though they're four overs of six balls and three balls more. It counts a wide as a ball and gives its runs to the batter, charges byes to the bowler, and credits the bowler with every wicket.

## An example
The file examples/short.csv has one row for each of ten deliveries:

    innings,bowler,batter,delivery,runs,dismissal,out
    1,Zara,Ann,fair,0,,
    1,Zara,Ann,fair,0,,
    1,Zara,Ann,leg_bye,1,,
    1,Zara,Bob,fair,0,,
    1,Zara,Bob,fair,0,,
    1,Zara,Bob,fair,0,,
    1,Yusuf,Ann,fair,4,,
    1,Yusuf,Ann,wide,0,,
    1,Yusuf,Ann,fair,2,,
    1,Yusuf,Ann,fair,0,run_out,

From the project's top folder, build the program and ask it for the figures. Building needs Stet and a C compiler.

    stet build -o tmp/cricket
    tmp/cricket figures examples/short.csv --table tables/standard.csv

It prints a card for each innings, and then each player's averages:

    Innings 1: 8 for 1 in 1.3 overs

    Batter  Runs  Balls
    Ann        6      6  run out
    Bob        0      3  not out
    Extras     2
    Total      8

    Bowler  Overs  Maidens  Runs  Wickets
    Zara      1.0        1     0        0
    Yusuf     0.3        0     7        0

    Best player: Zara, with 10 points

    All innings

    Batter  Runs  Balls  Outs  Average  Strike rate
    Ann        6      6     1     6.00       100.00
    Bob        0      3     0        -         0.00

    Bowler  Overs  Maidens  Runs  Wickets  Average  Economy
    Zara      1.0        1     0        0        -     0.00
    Yusuf     0.3        0     7        0        -    14.00

Zara's over is a maiden, which is a whole over by one bowler who concedes no runs, since the leg bye doesn't count against her. Yusuf's wide has to be bowled again, so he has bowled three balls, and the run-out isn't his wicket.

## Seeing what changed
`compare` runs the old scorecard on the same deliveries. It lists each maiden count, best player and average that changed, with the balls that changed it.

    tmp/cricket compare examples/short.csv --table tables/standard.csv

The report begins like this, and examples/short.compare.txt has all of it:

    Innings 1
      Old: 8 in 1.4 overs (batters 7, extras 2)
      New: 8 in 1.3 overs (batters 6, extras 2)
      Maidens by Zara: 0 -> 1
        line 4, innings 1, ball 0.3, Zara to Ann, leg_bye 1: runs conceded 1 -> 0
        line 7, innings 1, ball 0.6, Zara to Bob, fair 0: now ends a maiden
      Best player: Yusuf -> Zara
        line 4, innings 1, ball 0.3, Zara to Ann, leg_bye 1: runs conceded 1 -> 0
        line 7, innings 1, ball 0.6, Zara to Bob, fair 0: now ends a maiden
        line 11, innings 1, ball 1.3, Yusuf to Ann, fair 0, Ann run_out: no longer the bowler's wicket

With `--summary`, it only counts the changes.

## Matches and made-up innings
Given a file of matches, `results` prints each one's result and player of the match, and then the standings. Given the same file, `compare` also traces each player of the match who changed.

    tmp/cricket results examples/league.csv --table tables/standard.csv --matches examples/league.matches.csv
    tmp/cricket compare examples/league.csv --table tables/standard.csv --matches examples/league.matches.csv

`generate` makes up innings, and prints them as a file of deliveries. If you give `compare` no deliveries, it compares those same innings, with or without `--matches`.

    tmp/cricket generate --table tables/standard.csv --seed 7 --innings 100 --overs 20
    tmp/cricket compare --table tables/standard.csv --seed 7 --innings 100 --overs 20

## The input files
All three files are CSV, with a heading that names the columns. Any other columns are ignored. NOTES.md has the finer rules for cards, traces and matches, and for the mistakes that get a file refused.

### The deliveries
The rows are in the order that the balls were bowled. The columns are `innings` (any name), `bowler`, `batter`, `delivery` (its kind), `runs` (from 0 to 255, without the penalty), `dismissal` (usually empty) and `out` (who was dismissed, or empty for the batter on strike).

### The table
Like tables/standard.csv, it has one row for each kind of delivery. The kinds are `fair`, `wide`, `no_ball`, `no_ball_bye`, `bye` and `leg_bye`.

| Column | Meaning |
|-|-|
| `delivery` | The kind of delivery |
| `bowled_again` | `yes` if it doesn't count toward the over, or else `no` |
| `faced` | `yes` if it's a ball faced by the batter, or else `no` |
| `penalty` | Extras that it gives by itself, from 0 to 255 |
| `runs_to` | Who gets any other runs: `batter` or `extras` |
| `bowler_concedes` | `all`, just the `penalty`, or `nothing` |
| `bowler_wickets` | Dismissals that are credited to the bowler, with spaces between them |
| `other_wickets` | Dismissals that can happen, but aren't the bowler's |

The dismissals are `bowled`, `caught`, `lbw`, `stumped`, `hit_wicket`, `hit_twice`, `run_out` and `obstructing`.

### The matches
Like examples/league.matches.csv, this file has a row for each limited-overs match. Every innings in the deliveries has to be in exactly one.

| Column | Meaning |
|-|-|
| `match` | Its name |
| `overs` | The overs in each innings, from 1 to 999 |
| `wickets` | How many put a side all out, from 1 to 999. The one number serves both sides, even if one is a player short. |
| `first_side`, `second_side` | The sides, in the order that they bat |
| `first_innings`, `second_innings` | Their innings, as named in the deliveries. The second, or both, may be empty if play stopped. Made-up innings are named 1, 2, 3 and so on. |

## Warnings and limits
- **Overs end when the table says,** and not when the bowler changes. The old game counts a wide as a ball. So if a file's overs were ended by the old count, the overs after a wide are shared between bowlers, and are nobody's maidens. A chase that used all its overs by that count can be left with no result. The command doesn't warn of either.
- **A file that was cut short may be scored as it stands,** with no warning. If a chase's last row is lost, for example, the match has no result.
- **A row is one line.** A quoted cell that runs past the end of its line is refused, with "a quote isn't closed" and the line where its row starts. So a note can't have several lines, and a ditto mark has to be written as `""""`.
- **The deliveries are held in memory,** even when they're made up. Comparing 2.4 million in 20-over innings takes about 4 seconds and 800 MB, and the same number in one innings can take about three times as much of each. With `--matches`, comparing takes about half as long again.
- **A report can be very long.** One wide can be in many bowlers' traces, which matters in an innings with thousands of both. `--summary` doesn't work those traces out.
- **The program needs the folder cricket.foreign,** which the build puts beside it. If you move one, move both.

| Exit code | Meaning |
|-|-|
| 0 | It succeeded. |
| 1 | An input file can't be read, or has a mistake in it. |
| 2 | The command line is wrong, or cricket.foreign is missing. |
| 3 | The output couldn't be written. |
| 101 | The C module runs in a process of its own, and that process was killed. |
| 141 | The output's pipe was closed, as when it goes to `head`. There's no message. |

## What's proved, and what's only tested
A rule that's proved holds for any table and any deliveries, while a test only tries some. The proofs cover working out the figures. Reading the files, passing each innings and match to the proved code once, and printing the answers are only tested. The proofs don't rule out a crash, such as running out of memory.

### The figures
These rules are proved:
- **Batters' runs plus extras equal the team's total,** which is all the runs and penalties.
- **A delivery that must be bowled again never advances the over.** Every other delivery does, and an over ends on its sixth.
- **A bowler is credited with a dismissal only when the table says so,** and always then.
- **Runs go to, and count against, the player that the table says.** A batter faces the balls that the table says, and is out exactly when a delivery dismisses them.
- **4.3 overs is 27 balls.** A player's figures for all innings are the sum of those for each. Each average is the true ratio cut to two places, and is missing only when there's nothing to divide by.
- A bowler's maidens are the finished overs that they bowled alone, and conceded nothing in.
- No batter or bowler has more points than the best player. A tie goes to the first on the card, with batters before bowlers.

Who is listed on a card, their order, and the words for how they were out are only tested. So is refusing a file in which a batter is out twice in an innings, or a player both bats and bowls in one.

### The matches
These rules are proved:
- **A side wins only with more runs than its opponent,** and a tie needs equal totals. A match has a result exactly when its second innings is finished, and its scores and margin are those that the deliveries give.
- **Each match shares out exactly two points,** between its own two sides. A win is worth two, and a tie or no result is worth one to each.
- Net run rate is worked out exactly, from the runs and balls of the matches that had a result. A side that's all out counts its full overs, unless it won its chase on that ball.
- Once its row has been read, a match is refused only if a delivery comes after its innings is finished, or a player bats in both innings or bowls in both, and it's always refused then.
- The player who's picked from two cards has the most points over both. A match with no result has no player.

It's only tested that every other match has a player, picked from its own two cards, and that a tie goes to the right one. It's also only tested that each row of the standings has its own side's figures, and that the rows are in order.

### The traces
**That every changed average, maiden count and award is listed, with balls that explain all of the change, is only tested.** A listed ball may not have been needed for the change.

Two smaller things are proved. What the new scorer records for each ball is what the table says. The balls for a maiden's trace are picked only for reasons that are true of them, such as that just one scorer counts the ball toward the over. Lining up the two scorers' balls and overs, and putting a trace together, are only tested.

### The tests
Separate scorers, written in Python, check every line that `figures`, `compare` and `results` print, for hundreds of made-up innings. For `compare` and `results` they also try hundreds of random tables and files. Other tests check that every row of a file is read or the file is refused, that made-up innings could have happened, and that the old C scorecard still has its faults.

To check it all yourself, run `stet prove --thorough` and then `stet test --thorough --scripts`. A module's tests are beside it in src/, the tests of whole commands are in src/commands/, and the Python scorers are in test/.
