// What a substitution has changed so far. The two futures have the same turns in the same order, so
// a place in the wall is the number of the turn that filled it.
import ../afternoon/moves { Turn }
import ../coverage { Role }
import ../replay/footage { Footage }
import ../replay/ticks { year_of }
import ../winters/tumbles { Tumble, has_fallen, year_of_fall }
import ./figures { toll_of }

pub table Fate | label: Str | is_gain: Bool {
  saved        | "Saved"    | true
  delayed      | "Delayed"  | true
  lost         | "Lost"     | false
  hastened     | "Hastened" | false
}

// The stone that has a place in one future, and the year in which it fell, if it has yet.
pub data Occupant { stone: Int, fell: Int? }

pub data Row { place: Int, original: Occupant, yours: Occupant, fate: Fate, gain: Int }

// A row for each place whose fate has differed by this tick, with the largest gain first.
pub fn rows_at(original: Footage, yours: Footage, tick: Int) -> List<Row> {
  claim is_report_on(occupants(original, tick), occupants(yours, tick), year_of(tick), result)

  // The rows account for the whole of the difference in the match statistics, which `figures_at`
  // shows to be these tolls.
  claim if fall_once(original.tumbles_by(tick), original.future.turns)
      and fall_once(yours.tumbles_by(tick), yours.future.turns) {
    result.sum(row => row.gain)
      == toll_of(original.tumbles_by(tick), year_of(tick))
        - toll_of(yours.tumbles_by(tick), year_of(tick))
  }

  (was, now) = (occupants(original, tick), occupants(yours, tick))

  // In each future, the places' costs come to the tumbles' toll.
  proof occupants_add_up(was, original.tumbles_by(tick), original.future.turns, year_of(tick))
  proof occupants_add_up(now, yours.tumbles_by(tick), yours.future.turns, year_of(tick))
  proof costs_add_up(original.tumbles_by(tick), original.future.turns, year_of(tick))
  proof costs_add_up(yours.tumbles_by(tick), yours.future.turns, year_of(tick))
  compare(was, now, year_of(tick))
}

pub fn total_gain(rows: [Row]) -> Int { rows.sum(row => row.gain) }

// The stones to mark on one screen, and whether each is a gain.
pub fn marks(rows: [Row], role: Role) -> Map<Int, Bool> {
  Map.of(
    rows,
    row => (if role == :yours { row.yours.stone } else { row.original.stone }, row.fate.is_gain),
  )
}

// The stone that has this one's place in the other future, unless it's never laid in its own.
pub fn counterpart(own: Footage, other: Footage, stone: Int) -> Int? {
  place = try own.future.turns.find_where(turn => turn.move.stone == stone)
  other.future.turns[place].move.stone
}

fn occupants(feed: Footage, tick: Int) -> List<Occupant> {
  claim are_occupants(result, feed.tumbles_by(tick), feed.future.turns)

  tumbles = feed.tumbles_by(tick)
  feed.future.turns.map(turn => Occupant {
    stone: turn.move.stone,
    fell: year_of_fall(tumbles, turn.move.stone),
  })
}

fn compare(original: [Occupant], yours: [Occupant], year: Int) -> List<Row> {
  require original.size == yours.size
  claim is_report_on(original, yours, year, result)
  claim result.sum(row => row.gain) == cost_of_all(original, year) - cost_of_all(yours, year)

  var rows = List<Row>()
  for place, was in original {
    invariant every i, row in rows {
      row.is_true_of(original, yours, year)
        and row.place < place
        and every earlier in 0..i { rows[earlier].place < row.place }
    }

    invariant every done in 0..place {
      original[done].fell == yours[done].fell or any row in rows { row.place == done }
    }

    now = yours[place]
    fate = fate_of(was.fell, now.fell) else continue
    rows.push(Row { place, original: was, yours: now, fate, gain: was.cost(year) - now.cost(year) })
  }

  rows.sort_by(row => (-row.gain, row.place))
  rows
}

// Whether there's a true row for each place whose fall differs, and for no other, in order.
spec fn is_report_on(original: [Occupant], yours: [Occupant], year: Int, rows: [Row]) -> Bool {
  (every row in rows { row.is_true_of(original, yours, year) })
    and (every place, was in original {
      was.fell == yours.get(place)?.fell or any row in rows { row.place == place }
    })
    and every later, row in rows {
      every earlier in 0..later {
        rows[earlier].gain > row.gain
          or (rows[earlier].gain == row.gain and rows[earlier].place < row.place)
      }
    }
}

spec fn Row.is_true_of(self, original: [Occupant], yours: [Occupant], year: Int) -> Bool {
  original.get(@place) == @original
    and yours.get(@place) == @yours
    and match (@original.fell, @yours.fell) {
      (some(was), none) => @fate == :saved and @gain == year - was + 1
      (none, some(now)) => @fate == :lost and @gain == now - year - 1
      (some(was), some(now)) => @gain == now - was
        and ((now > was and @fate == :delayed) or (now < was and @fate == :hastened))
      (none, none) => false
    }
}

fn fate_of(fell_in_original: Int?, fell_in_yours: Int?) -> Fate? {
  if fell_in_original == fell_in_yours { return none }
  original = fell_in_original else return :lost
  yours = fell_in_yours else return :saved
  if yours > original { :delayed } else { :hastened }
}

// The stone-years that a place has cost by this year.
fn Occupant.cost(self, year: Int) -> Int {
  if @fell is some(fell) { year - fell + 1 } else { 0 }
}

// Whether each fall is of a stone that was laid just once, and no stone is in two tumbles.
spec fn fall_once(tumbles: [Tumble], turns: [Turn]) -> Bool {
  every i, tumble in tumbles {
    turns.count(turn => has_fallen(tumble.falls, turn.move.stone)) == tumble.falls.size
      and every earlier in 0..i {
        every fall in tumble.falls { not has_fallen(tumbles[earlier].falls, fall.stone) }
      }
  }
}

spec fn cost_of(tumbles: [Tumble], turn: Turn, year: Int) -> Int {
  if year_of_fall(tumbles, turn.move.stone) is some(fell) { year - fell + 1 } else { 0 }
}

spec fn cost_of_all(places: [Occupant], year: Int) -> Int {
  places.sum(occupant => if occupant.fell is some(fell) { year - fell + 1 } else { 0 })
}

spec fn are_occupants(places: [Occupant], tumbles: [Tumble], turns: [Turn]) -> Bool {
  places.size == turns.size and every place, turn in turns {
    places[place].stone == turn.move.stone
      and places[place].fell == year_of_fall(tumbles, turn.move.stone)
  }
}

proof fn occupants_add_up(places: [Occupant], tumbles: [Tumble], turns: [Turn], year: Int) {
  require are_occupants(places, tumbles, turns)
  claim cost_of_all(places, year) == turns.sum(turn => cost_of(tumbles, turn, year))

  if not turns.is_empty() {
    occupants_add_up(places[..places.size - 1], tumbles, turns[..turns.size - 1], year)
  }
}

// Stone-years come to the same, counted place by place or tumble by tumble.
proof fn costs_add_up(tumbles: [Tumble], turns: [Turn], year: Int) {
  claim if fall_once(tumbles, turns) {
    turns.sum(turn => cost_of(tumbles, turn, year)) == toll_of(tumbles, year)
  }

  if tumbles.is_empty() or not fall_once(tumbles, turns) { return }
  (earlier, last) = (tumbles[..tumbles.size - 1], tumbles[tumbles.size - 1])
  costs_add_up(earlier, turns, year)
  one_more_tumble(tumbles, turns, year)
}

proof fn one_more_tumble(tumbles: [Tumble], turns: [Turn], year: Int) {
  require not tumbles.is_empty()

  spec earlier = tumbles[..tumbles.size - 1]
  spec last = tumbles[tumbles.size - 1]

  require every tumble in earlier {
    every fall in last.falls { not has_fallen(tumble.falls, fall.stone) }
  }

  claim turns.sum(turn => cost_of(tumbles, turn, year))
    == turns.sum(turn => cost_of(earlier, turn, year))
      + turns.count(turn => has_fallen(last.falls, turn.move.stone)) * (year - last.year + 1)

  if not turns.is_empty() { one_more_tumble(tumbles, turns[..turns.size - 1], year) }
}
