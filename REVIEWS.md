# Reviews
Each review describes the program as it was then. The ticket "Four faults in traces and in reading files" has since fixed both bugs and gaps 4 and 12, and settled gaps 7, 9, 10 and 11 as built, apart from adding the wide to the trace in 9.

## 2027-01-09, at 9ba8c52
**No bug was found.**

### What was tried
- **Cards:** 16,000 random innings, on the standard table and 200 random ones, with shared overs and non-strikers out. All 35,607 wickets were beside the right player, in the words that NOTES.md gives. The changed maidens in those innings were checked against their listed balls too.
- **Files:** a byte-order mark, CR LF, blank lines, stray quotes, cells of several lines, extra and repeated columns, a repeated heading, odd numbers, and accented, wide and invisible characters in names. Also links, pipes, `generate` piped into `figures`, a full disk and a missing cricket.foreign.
- **Matches:** the last wicket on the winning ball, a chase won with no ball that counts, innings cut short, a player on both sides, and overs out of range.
- **Size:** one innings of 2.4 million deliveries, one of 400,000 players, and 100,000 matches each took under 4 seconds. Comparing 11.9 million deliveries took 9 seconds and 4 GB.

### Gaps, for the owner to decide
None of these breaks NOTES.md, and most follow from a rule in it. But each could mislead or stop a user. They use tables/standard.csv, except for 7.
1. **A slip in `out` leaves the dismissed batter `not out`.** `1,Z,Ann,fair,1,run_out,ann` shows Ann `not out`, with no average, and a new batter `ann` as `run out`. Likewise `O'Brien` and `O’Brien` are two batters, and `Reds` and `reds` are two sides in the standings.
2. **A file that's cut short can be scored with no warning.** If the chase's last row is lost, the match is "no result" and each side gets a point. If a last row ending `run_out,Bob` is cut after the comma, the striker is out in place of Bob. A first innings of one ball for 4 stands, and gives a net run rate of +24.000 against a scoreless over.
3. **Runs on a catch can decide a match.** With the scores level and one wicket left, `fair,1,caught` is "won by 1 wicket". In cricket no run is scored off a catch, so it's a tie.
4. **Ditto marks in an extra column lose deliveries.** Extra columns are ignored. Take three rows of `fair,4`, with `drive`, `"` and `"` in a `note` column. The score is 8 in 0.2 overs, since in CSV those two quotes enclose the third row.
5. **A maiden can change without being listed.** Here `b` is a bye, `w` is a wide, and someone else bowls in between. Z's overs `b00000`, `w100000` and `000001` gain a true maiden and lose a false one, and `compare` says "Maidens 0".
6. **Putting right just the listed balls doesn't always mend the old count of maidens.** Z's overs `w100000`, `00000w0` and `000001` give "1 -> 0", and only the first wide is listed. Delete it, and it's still "1 -> 0", as the second wide now makes another false maiden.
7. **A card's words and its bowling figures can seem to disagree,** which bears on NOTES.md's open question. Take a table with `run_out` under `bowler_wickets` and `bowled` under `other_wickets`. The card shows `bowled` and `run out` and names no bowler, though Z has one wicket.
8. **Namesakes are one player.** If each side has a batter called Ann, `results` refuses the file, and `figures` adds them into one average.

## 2027-01-09, at 2fbdf1f
**Two bugs were found.** Neither puts a wrong number on a card.

### What was tried
- **Deliveries as the old game would record them,** with the bowler changing after six balls by the old count. Made-up innings never do this.
- **All three files rewritten,** with shuffled columns, padding and quotes, for 400 random tables and made-up leagues. No output changed, and `compare --seed` always matched `compare` on what `generate` printed. Also unnamed columns, files with only a heading, direction marks, and players called `Total` or `not out`.
- **Standings:** 100 leagues of up to 300 sides with many ties, against exact fractions.
- **The command and the C module's process:** extreme seeds and overs, closed standard streams, a linked or renamed program, a pause of 70 seconds, and the process killed part-way. That last says so and exits with 101, a code that README.md doesn't list.
- **Size:** `compare` on 400,000 players, 200,000 innings, 100,000 matches, and 100,000 overs out of step. Each took under 9 seconds.

### Bugs
Both use tables/standard.csv.
1. **A lost maiden's trace leaves out the wide that lost it.**
   - Input: `compare` on one innings, all to Ann, in which Z bowls `w00000`, Y `444444`, Z `000000` and Y `444444`. Here `w` is `wide,0`, on line 2, and a digit is a `fair` ball's runs. These are four whole overs to the old game, which counts a wide as a ball.
   - Right answer: line 2 is among the balls under "Maidens by Z: 1 -> 0". Rule 6 lists a figure "with the balls that changed it", and Z's own wide is the only ball that the two scorers count differently. Write `fair,1` there, or bowl it again, and no maiden changes. NOTES.md also traces back to where both scorers last started an over of that bowler's on the same ball. That's line 2, since the new scorer has line 14 as ball 1.6.
   - What it did: it listed only lines 14 to 19, Z's six dot balls, as "in an over that bowlers shared". In 1,000 made-up innings with the bowlers changed by the old count, 201 counts of maidens fell, and not one of those traces named a wide. Where the wide is another bowler's, see gap 9.
2. **Spaces in the heading get a good file refused, if it has two unnamed columns,** as a spreadsheet may leave.
   - Input: `figures` on the heading `innings, bowler, batter, delivery, runs, dismissal, out, , ` and the row `1, Z, Ann, fair, 4, , , , `. Each ends in a space.
   - Right answer: Ann's card, with 4 runs. NOTES.md says that spaces around a cell are ignored, "in the heading too", and the same file is scored once its spaces are removed.
   - What it did: it exited with 1 and "two columns have the same name, on line 1". The table and the matches are refused likewise.

### More gaps, for the owner to decide
Each follows from NOTES.md, but could mislead or stop a user.

9. **If the game's files end overs by the old count, one wide upsets the rest of the innings.** Every later change of bowler falls inside a new over, until the wides add up to six. So Z's `w00000` and then Y's `000000` cost Y a maiden, and rule 6 keeps Z's wide out of Y's trace. A chase that used all its overs is also left short: in a one-over match, `666666` against `w00000` is "no result", with a point each. Nothing warns of either. Does the game record its deliveries like this?
10. **`compare` can miss changed runs and wickets,** since it traces only averages, maidens and awards, though rule 6 says "every figure". If Z has one batter bowled and another run out, for no runs, Z's wickets go from 2 to 1 and every count in the summary is 0. With `1w11111`, Ann's runs go from 7 to 6, and nothing is listed for her.
11. **A side that's a player short can't be all out,** as `wickets` is the same for both sides. In a match of 2 overs and 10 wickets, a side of ten that's bowled out for 0, chasing 72, gets "no result" and a point.
12. **An invisible direction mark in a name gets the file refused,** as a control character, though other invisible characters are ignored. U+200E and U+200F often come with a pasted Arabic, Urdu or Hebrew name.
