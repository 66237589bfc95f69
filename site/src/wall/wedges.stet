// A wedge is a chip that's knapped to fill the gap beneath one end of a stone.
import ./outline { Outline }
import ./resting { Daylight, Rest, daylight_under, rest_on }

const thinnest_mm = 3
const thickest_mm = 95

// A wedge is driven in until it has lifted its stone this far, so that it takes some of the weight.
const driven_mm = 2

type End = left | right

// A stone as it would sit on a floor with no wedge.
pub type Seating { floor: [Int], rest: Rest, pub readonly daylight: Daylight }

pub fn Seating.new(floor: [Int], stone: Outline) -> Seating {
  rest = rest_on(floor, stone)
  Seating { floor, daylight: daylight_under(floor, rest.outline), rest }
}

// Whether both ends have too little daylight for the thinnest wedge.
pub fn Seating.is_tight(self) -> Bool { not End.all.any(end => @has_daylight_at(end)) }

// A waller tries only the end that has more daylight. This is none if no wedge would go in there.
pub fn Seating.usual_wedge(self) -> Outline? { @wedge_at(@looser_end()) }

// The viewer may use either end.
pub fn Seating.takes_a_wedge(self) -> Bool { End.all.any(end => @wedge_at(end) is not none) }

// The wedge for a stone that has to have one. A substitution lower down can close the gap that a
// wedge was meant for, or open a joint there. It's then driven in regardless, at the other end if
// need be, or failing that just where the stone bears.
pub fn Seating.wedge_regardless(self) -> Outline {
  looser = @looser_end()
  @forced_in_at(looser)
    else @forced_in_at(if looser == :left { :right } else { :left })
    else @knapped([@rest.left, @rest.left + 1])
}

fn Seating.looser_end(self) -> End {
  if @daylight.left > @daylight.right { :left } else { :right }
}

fn Seating.has_daylight_at(self, end: End) -> Bool {
  (if end == :left { @daylight.left } else { @daylight.right }) >= thinnest_mm
}

fn Seating.wedge_at(self, end: End) -> Outline? {
  if @has_daylight_at(end) { @forced_in_at(end) } else { none }
}

// This takes no notice of how tight the end is, so it's none only if the wedge would be lost.
fn Seating.forced_in_at(self, end: End) -> Outline? {
  stone = @rest.outline
  width = max(2, stone.width() / 4)
  from = if end == :left { stone.left + 1 } else { stone.right() - 1 - width }
  columns = List.filled_by(width, i => from + i)

  // An open joint beneath the stone would swallow the wedge, so it goes to one side of that.
  runs = columns.split_where(column => @gap_at(column) > thickest_mm)
  run = try runs.max_by(found => found.size)
  if run.size < 3 { none } else { @knapped(run) }
}

fn Seating.gap_at(self, column: Int) -> Int { @rest.outline.low_at(column) - @floor[column] }

fn Seating.knapped(self, columns: [Int]) -> Outline {
  Outline {
    left: columns[0],
    low: columns.map(column => @floor[column]),
    thickness: columns.map(column => Size(@gap_at(column) + driven_mm)),
  }
}
