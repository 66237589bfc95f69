// A wedge is a chip that's knapped to fill the gap beneath one end of a stone.
import ./outline { Outline }
import ./resting { daylight_under, rest_on }

const thinnest_mm = 3
const thickest_mm = 95

// A wedge is driven in until it has lifted its stone this far, so that it takes some of the weight.
const driven_mm = 2

// The wedge for whichever end of a stone has more daylight, or none if no wedge would go in.
pub fn wedge_for(floor: [Int], stone: Outline) -> Outline? {
  seated = rest_on(floor, stone).outline
  daylight = daylight_under(floor, seated)
  if max(daylight.left, daylight.right) < thinnest_mm { return none }

  width = max(2, stone.width() / 4)
  from = if daylight.left > daylight.right { stone.left + 1 } else { stone.right() - 1 - width }
  columns = List.filled_by(width, i => from + i)

  // An open joint beneath the stone would swallow the wedge, so it goes to one side of that.
  runs = columns.split_where(column => seated.low_at(column) - floor[column] > thickest_mm)
  run = try runs.max_by(found => found.size)
  if run.size < 3 { return none }

  Outline {
    left: run[0],
    low: run.map(column => floor[column]),
    thickness: run.map(column => Size(seated.low_at(column) - floor[column] + driven_mm)),
  }
}
