// Each side's record over all the matches, and the order that they stand in.
import ./figures { balls_per_over }
import ./fixtures { Format }
import ./matches { Match }
import ./outcome { Score }
import ./run_rate { NetRate, Tally }

pub data Record {
  won: Size = 0,
  lost: Size = 0,
  tied: Size = 0,
  no_results: Size = 0,
  batting: Tally = Tally {},
  bowling: Tally = Tally {},
}

pub fn Record.played(self) -> Int { @won + @lost + @tied + @no_results }

pub fn Record.points(self) -> Int {
  claim result == points_due(self)

  2 * @won + @tied + @no_results
}

fn Record.plus(self, other: Record) -> Record {
  Record {
    won: @won + other.won,
    lost: @lost + other.lost,
    tied: @tied + other.tied,
    no_results: @no_results + other.no_results,
    batting: @batting.plus(other.batting),
    bowling: @bowling.plus(other.bowling),
  }
}

// What a match adds to the record of the side that batted first.
fn first_sides_record(played: Match) -> Record {
  outcome = played.outcome
  if outcome is :no_result { return Record { no_results: 1 } }

  // A side that won its chase isn't all out, even if its last wicket fell on the winning ball.
  format = played.fixture.format
  chase = played.scores[1]
  Record {
    won: if outcome is :first_won(_) { 1 } else { 0 },
    lost: if outcome is :second_won(_) { 1 } else { 0 },
    tied: if outcome is :tied { 1 } else { 0 },
    batting: tally(played.scores[0], format),
    bowling: if outcome is :second_won(_) {
      Tally { runs: chase.runs, balls: chase.balls }
    } else {
      tally(chase, format)
    },
  }
}

// A side that's all out counts as having faced its full overs.
fn tally(score: Score, format: Format) -> Tally {
  is_all_out = score.wickets >= format.wickets
  Tally {
    runs: score.runs,
    balls: if is_all_out { balls_per_over * format.overs } else { score.balls },
  }
}

fn Record.for_opponents(self) -> Record {
  Record { ..self, won: @lost, lost: @won, batting: @bowling, bowling: @batting }
}

// The sides are in the order that they were first mentioned.
pub type Standings { sides: Map<Text, Record> = Map() }

pub fn Standings.new() -> Standings {
  claim result.sides.is_empty()

  Standings {}
}

fn Standings.record(self, side: Str) -> Record { @sides.get(side) else Record {} }

pub fn Standings.add(edit self, played: Match) {
  // **Each match shares out exactly two points,** and only between its own two sides.
  claim @sides.values().sum(record => points_due(record))
    == (old @sides).values().sum(record => points_due(record)) + 2
  claim every side: Text {
    if side == played.fixture.first_side {
      has_added((old self).record(side), @record(side), played, 0)
    } else if side == played.fixture.second_side {
      has_added((old self).record(side), @record(side), played, 1)
    } else {
      @record(side) == (old self).record(side)
    }
  }

  fixture = played.fixture
  first = first_sides_record(played)
  @sides[fixture.first_side] = @record(fixture.first_side).plus(first)
  @sides[fixture.second_side] = @record(fixture.second_side).plus(first.for_opponents())
}

spec fn points_due(record: Record) -> Int { 2 * record.won + record.tied + record.no_results }

// The match is added to the record of the side whose turn to bat was `turn`, counting from 0.
spec fn has_added(before: Record, after: Record, played: Match, turn: Int) -> Bool {
  if played.outcome is :no_result {
    return after.no_results == before.no_results + 1
      and Record { ..after, no_results: before.no_results } == before
  }

  scored = played.scores[turn].runs
  conceded = played.scores[1 - turn].runs
  after.won == before.won + (if scored > conceded { 1 } else { 0 })
    and after.lost == before.lost + (if scored < conceded { 1 } else { 0 })
    and after.tied == before.tied + (if scored == conceded { 1 } else { 0 })
    and after.no_results == before.no_results
    and after.batting.runs == before.batting.runs + scored
    and after.bowling.runs == before.bowling.runs + conceded
    and after.batting.balls == before.batting.balls + balls_due(played, turn)
    and after.bowling.balls == before.bowling.balls + balls_due(played, 1 - turn)
}

spec fn balls_due(played: Match, turn: Int) -> Int {
  score = played.scores[turn]
  has_won_chase = turn == 1 and score.runs > played.scores[0].runs
  if score.wickets >= played.fixture.format.wickets and not has_won_chase {
    6 * played.fixture.format.overs
  } else {
    score.balls
  }
}

pub data Place { side: Text, record: Record, rate: NetRate? }

// The sort is stable, so sides that are level stay in the order that they were first mentioned.
pub fn Standings.ranked(self) -> List<Place> {
  claim result.size == @sides.size

  // No side is listed below one that it outranks. A proof would need every comparison to return,
  // and one that allocates isn't known to.
  tested claim every lower in 0..result.size {
    every higher in 0..lower { not outranks(result[lower], result[higher]) }
  }

  var places = @sides.map((side, record) => Place {
    side,
    record,
    rate: NetRate.of(record.batting, record.bowling),
  })

  places.sort_with((place, other) => place.is_above(other))
  places
}

fn Place.is_above(self, other: Place) -> Bool {
  claim result == outranks(self, other)

  if @record.points() != other.record.points() { return @record.points() > other.record.points() }
  (@rate else NetRate.zero()).is_above(other.rate else NetRate.zero())
}

spec fn outranks(place: Place, other: Place) -> Bool {
  if points_due(place.record) != points_due(other.record) {
    return points_due(place.record) > points_due(other.record)
  }

  (place.rate?.runs() else 0) * (other.rate?.overs() else 1)
    > (other.rate?.runs() else 0) * (place.rate?.overs() else 1)
}
