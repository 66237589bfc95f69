// What a substitution has changed so far. The two futures have the same turns in the same order, so
// a place in the wall is the number of the turn that filled it.
import ../afternoon/moves { Turn }
import ../replay/footage { Footage }
import ../replay/ticks { year_of }
import ../winters/tumbles { Tumble, has_fallen, year_of_fall }
import ./figures { toll_of }

pub table Fate | label: Str | is_gain: Bool {
  saved        | "Saved"    | true
  delayed      | "Delayed"  | true
  lost         | "Lost"     | false
  hastened     | "Hastened" | false
}

// The stone that has a place in one future, and the year in which it fell, if it has yet.
pub data Occupant { stone: Int, fell: Int? }

pub data Row { place: Int, built: Occupant, mine: Occupant, fate: Fate, gain: Int }

// A row for each place whose fate has differed by this tick, with the largest gain first.
pub fn rows_at(built: Footage, mine: Footage, tick: Int) -> List<Row> {
  claim is_report_on(occupants(built, tick), occupants(mine, tick), year_of(tick), result)

  // The rows account for the whole of the difference in the match statistics, which `figures_at`
  // shows to be these tolls.
  claim if fall_once(built.tumbles_by(tick), built.future.turns)
      and fall_once(mine.tumbles_by(tick), mine.future.turns) {
    result.sum(row => row.gain)
      == toll_of(built.tumbles_by(tick), year_of(tick))
        - toll_of(mine.tumbles_by(tick), year_of(tick))
  }

  (was, now) = (occupants(built, tick), occupants(mine, tick))

  // In each future, the places' costs come to the tumbles' toll.
  proof occupants_add_up(was, built.tumbles_by(tick), built.future.turns, year_of(tick))
  proof occupants_add_up(now, mine.tumbles_by(tick), mine.future.turns, year_of(tick))
  proof costs_add_up(built.tumbles_by(tick), built.future.turns, year_of(tick))
  proof costs_add_up(mine.tumbles_by(tick), mine.future.turns, year_of(tick))
  compare(was, now, year_of(tick))
}

pub fn total_gain(rows: [Row]) -> Int { rows.sum(row => row.gain) }

// The stones to mark on one screen, and whether each is a gain.
pub fn marks(rows: [Row], side: Int) -> Map<Int, Bool> {
  Map.of(rows, row => (if side == 0 { row.built.stone } else { row.mine.stone }, row.fate.is_gain))
}

// The stone that has this one's place in the other future, unless it's never laid in its own.
pub fn counterpart(own: Footage, other: Footage, stone: Int) -> Int? {
  place = try own.future.turns.find_where(turn => turn.move.stone == stone)
  other.future.turns[place].move.stone
}

fn occupants(feed: Footage, tick: Int) -> List<Occupant> {
  claim are_occupants(result, feed.tumbles_by(tick), feed.future.turns)

  tumbles = feed.tumbles_by(tick)
  feed.future.turns.map(turn => Occupant {
    stone: turn.move.stone,
    fell: year_of_fall(tumbles, turn.move.stone),
  })
}

fn compare(built: [Occupant], mine: [Occupant], year: Int) -> List<Row> {
  require built.size == mine.size
  claim is_report_on(built, mine, year, result)
  claim result.sum(row => row.gain) == cost_of_all(built, year) - cost_of_all(mine, year)

  var rows = List<Row>()
  for place, was in built {
    invariant every i, row in rows {
      row.is_true_of(built, mine, year)
        and row.place < place
        and every earlier in 0..i { rows[earlier].place < row.place }
    }

    invariant every done in 0..place {
      built[done].fell == mine[done].fell or any row in rows { row.place == done }
    }

    now = mine[place]
    fate = fate_of(was.fell, now.fell) else continue
    rows.push(Row { place, built: was, mine: now, fate, gain: was.cost(year) - now.cost(year) })
  }

  rows.sort_by(row => (-row.gain, row.place))
  rows
}

// Whether there's a true row for each place whose fall differs, and for no other, in order.
spec fn is_report_on(built: [Occupant], mine: [Occupant], year: Int, rows: [Row]) -> Bool {
  (every row in rows { row.is_true_of(built, mine, year) })
    and (every place, was in built {
      was.fell == mine.get(place)?.fell or any row in rows { row.place == place }
    })
    and every later, row in rows {
      every earlier in 0..later {
        rows[earlier].gain > row.gain
          or (rows[earlier].gain == row.gain and rows[earlier].place < row.place)
      }
    }
}

spec fn Row.is_true_of(self, built: [Occupant], mine: [Occupant], year: Int) -> Bool {
  built.get(@place) == @built and mine.get(@place) == @mine and match (@built.fell, @mine.fell) {
    (some(was), none) => @fate == :saved and @gain == year - was + 1
    (none, some(now)) => @fate == :lost and @gain == now - year - 1
    (some(was), some(now)) => @gain == now - was
      and ((now > was and @fate == :delayed) or (now < was and @fate == :hastened))
    (none, none) => false
  }
}

fn fate_of(fell_as_built: Int?, fell_in_mine: Int?) -> Fate? {
  if fell_as_built == fell_in_mine { return none }
  built = fell_as_built else return :lost
  mine = fell_in_mine else return :saved
  if mine > built { :delayed } else { :hastened }
}

// The stone-years that a place has cost by this year.
fn Occupant.cost(self, year: Int) -> Int {
  if @fell is some(fell) { year - fell + 1 } else { 0 }
}

// Whether each fall is of a stone that was laid just once, and no stone is in two tumbles.
spec fn fall_once(tumbles: [Tumble], turns: [Turn]) -> Bool {
  every i, tumble in tumbles {
    turns.count(turn => has_fallen(tumble.falls, turn.move.stone)) == tumble.falls.size
      and every earlier in 0..i {
        every fall in tumble.falls { not has_fallen(tumbles[earlier].falls, fall.stone) }
      }
  }
}

spec fn cost_of(tumbles: [Tumble], turn: Turn, year: Int) -> Int {
  if year_of_fall(tumbles, turn.move.stone) is some(fell) { year - fell + 1 } else { 0 }
}

spec fn cost_of_all(places: [Occupant], year: Int) -> Int {
  places.sum(occupant => if occupant.fell is some(fell) { year - fell + 1 } else { 0 })
}

spec fn are_occupants(places: [Occupant], tumbles: [Tumble], turns: [Turn]) -> Bool {
  places.size == turns.size and every place, turn in turns {
    places[place].stone == turn.move.stone
      and places[place].fell == year_of_fall(tumbles, turn.move.stone)
  }
}

proof fn occupants_add_up(places: [Occupant], tumbles: [Tumble], turns: [Turn], year: Int) {
  require are_occupants(places, tumbles, turns)
  claim cost_of_all(places, year) == turns.sum(turn => cost_of(tumbles, turn, year))

  if not turns.is_empty() {
    occupants_add_up(places[..places.size - 1], tumbles, turns[..turns.size - 1], year)
  }
}

// Stone-years come to the same, counted place by place or tumble by tumble.
proof fn costs_add_up(tumbles: [Tumble], turns: [Turn], year: Int) {
  claim if fall_once(tumbles, turns) {
    turns.sum(turn => cost_of(tumbles, turn, year)) == toll_of(tumbles, year)
  }

  if tumbles.is_empty() or not fall_once(tumbles, turns) { return }
  (earlier, last) = (tumbles[..tumbles.size - 1], tumbles[tumbles.size - 1])
  costs_add_up(earlier, turns, year)
  one_more_tumble(tumbles, turns, year)
}

proof fn one_more_tumble(tumbles: [Tumble], turns: [Turn], year: Int) {
  require not tumbles.is_empty()

  spec earlier = tumbles[..tumbles.size - 1]
  spec last = tumbles[tumbles.size - 1]

  require every tumble in earlier {
    every fall in last.falls { not has_fallen(tumble.falls, fall.stone) }
  }

  claim turns.sum(turn => cost_of(tumbles, turn, year))
    == turns.sum(turn => cost_of(earlier, turn, year))
      + turns.count(turn => has_fallen(last.falls, turn.move.stone)) * (year - last.year + 1)

  if not turns.is_empty() { one_more_tumble(tumbles, turns[..turns.size - 1], year) }
}
