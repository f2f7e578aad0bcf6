Innings 1: 8 for 1 in 1.3 overs

Batter  Runs  Balls
Ann        6      6  run out
Bob        0      3  not out
Extras     2
Total      8

Bowler  Overs  Maidens  Runs  Wickets
Zara      1.0        1     0        0
Yusuf     0.3        0     7        0

Best player: Zara, with 10 points

All innings

Batter  Runs  Balls  Outs  Average  Strike rate
Ann        6      6     1     6.00       100.00
Bob        0      3     0        -         0.00

Bowler  Overs  Maidens  Runs  Wickets  Average  Economy
Zara      1.0        1     0        0        -     0.00
Yusuf     0.3        0     7        0        -    14.00
