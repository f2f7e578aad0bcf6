import ./figures { overs_text }
import ./samples { card_of, dots }

test "4.3 overs and 2.4 overs make 7.1" {
  var season = Season.new()
  season.add(card_of(dots(27)))
  season.add(card_of(dots(16)))
  expect overs_text(season.bowling("Zed").balls) == "7.1"
  expect season.bowling("Zed").maidens == 6
}

test "a player's batting and bowling are added up separately" {
  var season = Season.new()
  season.add(card_of(["Zed,Ann,fair,4,,", "Zed,Ann,fair,0,lbw,"]))
  season.add(card_of(["Ann,Zed,fair,1,,"]))
  season.add(card_of(["Zed,Ann,fair,2,,", "Zed,Ann,fair,0,caught,"]))
  expect season.batting("Ann") == Batting { runs: 6, balls: 4, outs: 2 }
  expect season.bowling("Ann") == Bowling { balls: 1, conceded: 1 }
  expect season.bowling("Zed") == Bowling { balls: 4, conceded: 6, wickets: 2 }
}
