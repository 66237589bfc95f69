// What a substitution has changed so far. The two futures have the same turns in the same order, so
// a place in the wall is the number of the turn that filled it.
import ../replay/footage { Footage }
import ../replay/ticks { year_of }
import ../winters/tumbles { Tumble, has_fallen }

pub table Fate | label: Str | is_gain: Bool {
  saved        | "Saved"    | true
  delayed      | "Delayed"  | true
  lost         | "Lost"     | false
  hastened     | "Hastened" | false
}

// The stone that has a place in one future, and the year in which it fell, if it has yet.
pub data Occupant { stone: Int, fell: Int? }

pub data Row { place: Int, built: Occupant, mine: Occupant, fate: Fate, gain: Int }

// A row for each place whose fate has differed by this tick, with the largest gain first.
pub fn rows_at(built: Footage, mine: Footage, tick: Int) -> List<Row> {
  compare(occupants(built, tick), occupants(mine, tick), year_of(tick))
}

pub fn total_gain(rows: [Row]) -> Int { rows.sum(row => row.gain) }

// The stones to mark on one screen, and whether each is a gain.
pub fn marks(rows: [Row], side: Int) -> Map<Int, Bool> {
  Map.of(rows, row => (if side == 0 { row.built.stone } else { row.mine.stone }, row.fate.is_gain))
}

// The stone that has this one's place in the other future, unless it's never laid in its own.
pub fn counterpart(own: Footage, other: Footage, stone: Int) -> Int? {
  place = try own.future.turns.find_where(turn => turn.move.stone == stone)
  other.future.turns[place].move.stone
}

fn occupants(feed: Footage, tick: Int) -> List<Occupant> {
  tumbles = feed.tumbles_by(tick)
  feed.future.turns.map(turn => Occupant {
    stone: turn.move.stone,
    fell: year_of_fall(tumbles, turn.move.stone),
  })
}

pub fn year_of_fall(tumbles: [Tumble], stone: Int) -> Int? {
  tumbles.first_where(tumble => has_fallen(tumble.falls, stone))?.year
}

fn compare(built: [Occupant], mine: [Occupant], year: Int) -> List<Row> {
  require built.size == mine.size

  var rows = List<Row>()
  for place, was in built {
    now = mine[place]
    fate = fate_of(was.fell, now.fell) else continue
    rows.push(Row { place, built: was, mine: now, fate, gain: was.cost(year) - now.cost(year) })
  }

  rows.sort_by(row => (-row.gain, row.place))
  rows
}

fn fate_of(fell_as_built: Int?, fell_in_mine: Int?) -> Fate? {
  if fell_as_built == fell_in_mine { return none }
  built = fell_as_built else return :lost
  mine = fell_in_mine else return :saved
  if mine > built { :delayed } else { :hastened }
}

// The stone-years that a place has cost by this year.
fn Occupant.cost(self, year: Int) -> Int {
  if @fell is some(fell) { year - fell + 1 } else { 0 }
}
