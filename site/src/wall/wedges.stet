// A wedge is a chip that's knapped to fill the gap beneath one end of a stone.
import ./outline { Outline }
import ./resting { daylight_under, rest_on }

const thinnest_mm = 3
const thickest_mm = 95

// A wedge is driven in until it has lifted its stone this far, so that it takes some of the weight.
const driven_mm = 2

// The wedge for whichever end of a stone has more daylight, or none if no wedge would go in.
pub fn wedge_for(floor: [Int], stone: Outline) -> Outline? {
  seated = rest_on(floor, stone).outline
  daylight = daylight_under(floor, seated)
  if max(daylight.left, daylight.right) < thinnest_mm { return none }

  wedge_at_end(floor, seated, daylight.left > daylight.right)
}

// Whether a wedge would go in at either end, and not just at the one that a waller would try.
pub fn takes_a_wedge(floor: [Int], stone: Outline) -> Bool {
  seated = rest_on(floor, stone).outline
  daylight = daylight_under(floor, seated)
  (daylight.left >= thinnest_mm and wedge_at_end(floor, seated, true) is not none)
    or (daylight.right >= thinnest_mm and wedge_at_end(floor, seated, false) is not none)
}

// Whether both ends have too little daylight for the thinnest wedge.
pub fn sits_tight(floor: [Int], stone: Outline) -> Bool {
  daylight = daylight_under(floor, rest_on(floor, stone).outline)
  max(daylight.left, daylight.right) < thinnest_mm
}

// The wedge for a stone that has to have one. A substitution lower down can close the gap that a
// wedge was meant for, or open a joint there. It's then driven in regardless, at the other end if
// need be, or failing that just where the stone bears.
pub fn wedge_regardless(floor: [Int], stone: Outline) -> Outline {
  rest = rest_on(floor, stone)
  daylight = daylight_under(floor, rest.outline)
  is_left = daylight.left > daylight.right
  wedge_at_end(floor, rest.outline, is_left)
    else wedge_at_end(floor, rest.outline, not is_left)
    else knapped(floor, rest.outline, [rest.left, rest.left + 1])
}

fn wedge_at_end(floor: [Int], seated: Outline, is_left: Bool) -> Outline? {
  width = max(2, seated.width() / 4)
  from = if is_left { seated.left + 1 } else { seated.right() - 1 - width }
  columns = List.filled_by(width, i => from + i)

  // An open joint beneath the stone would swallow the wedge, so it goes to one side of that.
  runs = columns.split_where(column => seated.low_at(column) - floor[column] > thickest_mm)
  run = try runs.max_by(found => found.size)
  if run.size < 3 { none } else { knapped(floor, seated, run) }
}

fn knapped(floor: [Int], seated: Outline, columns: [Int]) -> Outline {
  Outline {
    left: columns[0],
    low: columns.map(column => floor[column]),
    thickness: columns.map(column => Size(seated.low_at(column) - floor[column] + driven_mm)),
  }
}
