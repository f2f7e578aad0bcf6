// Each player's figures, added up over all the innings in a file.
import ./figures { Batting, Bowling }
import ./scoring { Card }

pub type Season {
  pub readonly batters: Map<Text, Batting> = Map(),
  pub readonly bowlers: Map<Text, Bowling> = Map(),
}

pub fn Season.new() -> Season {
  claim result.batters.is_empty() and result.bowlers.is_empty()
  claim every player: Text {
    result.batting(player) == Batting { runs: 0, balls: 0, outs: 0 }
      and result.bowling(player) == Bowling { balls: 0, conceded: 0, wickets: 0, maidens: 0 }
  }

  Season {}
}

pub fn Season.batting(self, player: Str) -> Batting { @batters.get(player) else Batting {} }
pub fn Season.bowling(self, player: Str) -> Bowling { @bowlers.get(player) else Bowling {} }

pub fn Season.add(edit self, card: Card) {
  // Overs are added as balls, so 4.3 and 2.4 make 7.1.
  claim every player: Text {
    @bowling(player).balls == (old self).bowling(player).balls + card.bowling(player).balls
  }

  // The innings adds to each player's other figures too, and to nobody else's.
  claim every player: Text {
    before = (old self).bowling(player)
    added = card.bowling(player)
    @bowling(player).conceded == before.conceded + added.conceded
      and @bowling(player).wickets == before.wickets + added.wickets
      and @bowling(player).maidens == before.maidens + added.maidens
  }

  claim every player: Text {
    before = (old self).batting(player)
    added = card.batting(player)
    @batting(player).runs == before.runs + added.runs
      and @batting(player).balls == before.balls + added.balls
      and @batting(player).outs == before.outs + added.outs
  }

  for player, batting in card.batters { @batters[player] = @batting(player).plus(batting) }
  for player, bowling in card.bowlers { @bowlers[player] = @bowling(player).plus(bowling) }
}
