Match A: Blues won by 2 wickets
  Reds 10 for 2 in 0.4 overs
  Blues 11 for 0 in 1.1 overs
  Player of the match: Zara, with 24 points

Match B: tied
  Greens 6 for 2 in 0.3 overs
  Reds 6 for 0 in 1.0 overs
  Player of the match: Ann, with 44 points

Match C: no result
  Greens 7 for 0 in 1.0 overs
  Blues 6 for 0 in 0.2 overs

Match D: no result

Standings

Side    Played  Won  Lost  Tied  No result  Points  Net run rate
Blues        2    1     0     0          1       3        +4.429
Greens       2    0     0     1          1       2         0.000
Reds         3    0     1     1          1       2        -2.513
Whites       1    0     0     0          1       1             -
