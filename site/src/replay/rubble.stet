// Where fallen stones come to rest, and how they get there.
import ../wall/outline { Outline, depth_mm }
import ../wall/resting { rest_on }
import ../wall/stack { Part, Piece, Stack, field_columns, level_ground }
import ../winters/century { Century, has_fallen }
import ./scene { Solid }
import ./ticks { ease, mix, ramp }

// Rubble lies in rows on the grass, each of which is a stack.
const rows = 5
const first_row_mm = 900

// A stone has to be this far out to have cleared the worst of bellies.
const clear_of_wall_mm = 620

pub data Landing { year: Int, part: Part, outline: Outline, out: Int, degrees: F64 }

pub fn landings(century: Century) -> List<Landing> {
  var grass = List.filled(rows, Stack(level_ground())), landed = List<Landing>()
  for year in 1..century.walls.size {
    falls = century.tumbles.filter(tumble => tumble.year == year).flat_map(tumble => tumble.falls)
    fallers = century.walls[year - 1].pieces.filter(piece => has_fallen(falls, piece.part.stone))
    centre = fallers.sum(piece => piece.outline.middle()) / max(1, fallers.size)
    for piece in fallers { landed.push(land(edit grass, piece, centre, year)) }
  }

  landed
}

// Stones fan out from the centre of the gap, and those from higher up go further. Each comes down
// on a broad side, and rolls to the easiest place nearby.
fn land(edit grass: List<Stack>, piece: Piece, centre: Int, year: Int) -> Landing {
  is_upright = piece.outline.middle_thickness() > piece.outline.width() * outline.column_mm
  away = piece.outline.middle() - centre
  degrees = (if is_upright { 90.0 } else { 180.0 }) * (if away < 0 { 1.0 } else { -1.0 })
  shape = piece.outline.turned(degrees)
  thrown_to = (piece.outline.middle_height() - 600) / 220

  var places = List<(Int, Outline, Int)>()
  for row in 0..rows {
    for roll in -40..=40 by 5 {
      place =
        shape.at_column((shape.left + away / 2 + roll).clamp(4, field_columns - 4 - shape.width()))
      seated = rest_on(grass[row].skyline, place).outline
      effort = 2 * seated.middle_height()
        + 4 * seated.slope().abs()
        + 3 * roll.abs()
        + 60 * (row - thrown_to).abs()
      places.push((row, place, effort))
    }
  }

  (row, place, _) = places.min_by(tried => tried.2) else panic("there are places")
  grass[row].lay(piece.part, place)
  rested = grass[row].pieces[grass[row].pieces.size - 1].outline
  Landing { year, part: piece.part, outline: rested, out: first_row_mm + row * depth_mm, degrees }
}

pub fn Landing.at_rest(self) -> Solid {
  Solid { part: @part, outline: @outline, out: @out, whereabouts: :grass }
}

// A stone is shoved clear of the wall, and only then starts to spin and drop.
pub fn Landing.in_flight(self, from: Solid, progress: F64) -> Solid {
  if progress == 1.0 { return @at_rest() }

  (shove, flight) = (ramp(progress, 0.0, 0.4), ramp(progress, 0.4, 1.0))
  out = mix(mix(from.out, clear_of_wall_mm, shove * shove), @out, 1.0 - (1.0 - flight).powi(3))
  column = mix(from.outline.middle(), @outline.middle(), flight)
  height = mix(from.outline.middle_height(), @outline.middle_height(), flight * flight)
  spun = from.outline.turned(@degrees * ease(flight, 0.1, 1.0))
  Solid { part: @part, outline: spun.centred_on(column, height), out, whereabouts: :air }
}
