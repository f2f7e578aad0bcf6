# Reviews

## 2027-01-09, at 9ba8c52
**No bug was found.**

### What was tried
- **Cards:** 16,000 random innings, on the standard table and 200 random ones, with shared overs and non-strikers out. All 35,607 wickets were beside the right player, in the words that NOTES.md gives. The changed maidens in those innings were checked against their listed balls too.
- **Files:** a byte-order mark, CR LF, blank lines, stray quotes, cells of several lines, extra and repeated columns, a repeated heading, odd numbers, and accented, wide and invisible characters in names. Also links, pipes, `generate` piped into `figures`, a full disk and a missing cricket.foreign.
- **Matches:** the last wicket on the winning ball, a chase won with no ball that counts, innings cut short, a player on both sides, and overs out of range.
- **Size:** one innings of 2.4 million deliveries, one of 400,000 players, and 100,000 matches each took under 4 seconds. Comparing 11.9 million deliveries took 9 seconds and 4 GB.

### Gaps, for the owner to decide
None of these breaks NOTES.md, and most follow from a rule in it. But each could mislead or stop a user. They use tables/standard.csv, except for 7.
1. **A slip in `out` leaves the dismissed batter `not out`.** `1,Z,Ann,fair,1,run_out,ann` shows Ann `not out`, with no average, and a new batter `ann` as `run out`. Likewise `O'Brien` and `O’Brien` are two batters, and `Reds` and `reds` are two sides in the standings.
2. **A file that's cut short can be scored with no warning.** If the chase's last row is lost, the match is "no result" and each side gets a point. If a last row ending `run_out,Bob` is cut after the comma, the striker is out in place of Bob. A first innings of one ball for 4 stands, and gives a net run rate of +24.000 against a scoreless over.
3. **Runs on a catch can decide a match.** With the scores level and one wicket left, `fair,1,caught` is "won by 1 wicket". In cricket no run is scored off a catch, so it's a tie.
4. **Ditto marks in an extra column lose deliveries.** Extra columns are ignored. Take three rows of `fair,4`, with `drive`, `"` and `"` in a `note` column. The score is 8 in 0.2 overs, since in CSV those two quotes enclose the third row.
5. **A maiden can change without being listed.** Here `b` is a bye, `w` is a wide, and someone else bowls in between. Z's overs `b00000`, `w100000` and `000001` gain a true maiden and lose a false one, and `compare` says "Maidens 0".
6. **Putting right just the listed balls doesn't always mend the old count of maidens.** Z's overs `w100000`, `00000w0` and `000001` give "1 -> 0", and only the first wide is listed. Delete it, and it's still "1 -> 0", as the second wide now makes another false maiden.
7. **A card's words and its bowling figures can seem to disagree,** which bears on NOTES.md's open question. Take a table with `run_out` under `bowler_wickets` and `bowled` under `other_wickets`. The card shows `bowled` and `run out` and names no bowler, though Z has one wicket.
8. **Namesakes are one player.** If each side has a batter called Ann, `results` refuses the file, and `figures` adds them into one average.
