Innings 1
  Old: 8 in 1.4 overs (batters 7, extras 2)
  New: 8 in 1.3 overs (batters 6, extras 2)
  Maidens by Zara: 0 -> 1
    line 4, innings 1, ball 0.3, Zara to Ann, leg_bye 1: runs conceded 1 -> 0
    line 7, innings 1, ball 0.6, Zara to Bob, fair 0: now ends a maiden
  Best player: Yusuf -> Zara
    line 4, innings 1, ball 0.3, Zara to Ann, leg_bye 1: runs conceded 1 -> 0
    line 7, innings 1, ball 0.6, Zara to Bob, fair 0: now ends a maiden
    line 11, innings 1, ball 1.3, Yusuf to Ann, fair 0, Ann run_out: no longer the bowler's wicket

All innings
  Batting average of Ann: 7.00 -> 6.00
    line 9, innings 1, ball 1.2, Yusuf to Ann, wide 0: batter's runs 1 -> 0
  Economy of Zara: 1.00 -> 0.00
    line 4, innings 1, ball 0.3, Zara to Ann, leg_bye 1: runs conceded 1 -> 0
  Bowling average of Yusuf: 7.00 -> none
    line 11, innings 1, ball 1.3, Yusuf to Ann, fair 0, Ann run_out: no longer the bowler's wicket
  Economy of Yusuf: 17.50 -> 14.00
    line 8, innings 1, ball 1.1, Yusuf to Ann, fair 4: was taken for a tenth of an over
    line 9, innings 1, ball 1.2, Yusuf to Ann, wide 0: no longer advances the over; was taken for a tenth of an over
    line 10, innings 1, ball 1.2, Yusuf to Ann, fair 2: was taken for a tenth of an over
    line 11, innings 1, ball 1.3, Yusuf to Ann, fair 0, Ann run_out: was taken for a tenth of an over

Figures that changed in 1 innings, of 10 deliveries
  Maidens          1
  Best player      1
  Batting average  1
  Strike rate      0
  Bowling average  1
  Economy          2
