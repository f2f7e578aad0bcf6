// What the game records about each ball. How a ball counts is up to whoever scores it.

// The game keeps a ball's runs in one byte.
pub type Runs = Int where 0 <= it <= 255

pub type Kind = fair | wide | no_ball | no_ball_bye | bye | leg_bye

pub table Dismissal | can_be_non_striker: Bool {
  bowled            | false
  caught            | false
  lbw               | false
  stumped           | false
  hit_wicket        | false
  hit_twice         | false
  run_out           | true
  obstructing       | true
}

pub data Wicket { how: Dismissal, player: Text }

pub data Delivery {
  line: Int,  // where it is in the file of deliveries
  bowler: Text,
  batter: Text,
  kind: Kind,
  runs: Runs = 0,  // not counting any penalty, as for a wide
  wicket: Wicket? = none,
}

pub data Innings { name: Text, deliveries: List<Delivery> }
