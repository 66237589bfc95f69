// Where fallen stones come to rest, and how they get there.
import ../wall/outline { Outline, depth_mm }
import ../wall/resting { rest_on }
import ../wall/stack { Part, Piece, Stack, field_columns, level_ground }
import ../winters/century { Century }
import ../winters/tumbles { has_fallen }
import ./scene { Scene, Solid }
import ./ticks { ease, mix, ramp }

// Rubble lies in rows on the grass, each of which is a stack.
const rows = 5
const first_row_mm = 900
const row_mm = depth_mm + 80

// A stone has to be this far out to have cleared the worst of bellies.
const clear_of_wall_mm = 620

const flight_steps = 32

// A stone goes from its place in the wall to `outline` and `out`. On the way it turns through
// `degrees`, fans out by some columns, and bounces by some millimetres at each step of its flight.
pub data Landing {
  year: Int,
  part: Part,
  from: Solid,
  outline: Outline,
  out: Int,
  degrees: F64,
  fan: Int,
  bounce: List<Int>,
}

pub fn landings(century: Century) -> List<Landing> {
  var grass = List.filled(rows, Stack(level_ground())), landed = List<Landing>()
  for year in 1..century.walls.size {
    falls = century.tumbles.filter(tumble => tumble.year == year).flat_map(tumble => tumble.falls)
    fallers = century.walls[year - 1].pieces.filter(piece => has_fallen(falls, piece.part.stone))
    centre = fallers.sum(piece => piece.outline.middle()) / max(1, fallers.size)
    var air = List.filled(flight_steps + 1, Scene())
    for piece in fallers {
      out = century.tallies[year][piece.part.stone].moved() / 1000
      from = Solid { part: piece.part, outline: piece.outline, out, whereabouts: :wall }
      var landing = land(edit grass, from, centre, year)
      landing.plan_bounce(edit air)
      landed.push(landing)
    }
  }

  landed
}

// Stones fan out from the centre of the gap, and those from higher up go further. Each comes down
// on a broad side, and rolls to the easiest place nearby.
fn land(edit grass: List<Stack>, piece: Solid, centre: Int, year: Int) -> Landing {
  is_upright = piece.outline.middle_thickness() > piece.outline.width() * outline.column_mm
  away = piece.outline.middle() - centre
  degrees = (if is_upright { 90.0 } else { 180.0 }) * (if away < 0 { 1.0 } else { -1.0 })
  shape = piece.outline.turned(degrees)
  thrown_to = (piece.outline.middle_height() - 600) / 220

  var places = List<(Int, Outline, Int)>()
  for row in 0..rows {
    for roll in -40..=40 by 5 {
      place =
        shape.at_column((shape.left + away / 2 + roll).clamp(4, field_columns - 4 - shape.width()))
      seated = rest_on(grass[row].skyline, place).outline
      effort = 2 * seated.middle_height()
        + 4 * seated.slope().abs()
        + 3 * roll.abs()
        + 60 * (row - thrown_to).abs()
      places.push((row, place, effort))
    }
  }

  (row, place, _) = places.min_by(tried => tried.2) else panic("there are places")
  grass[row].lay(piece.part, place)
  rested = grass[row].pieces[grass[row].pieces.size - 1].outline
  Landing {
    year,
    part: piece.part,
    from: piece,
    outline: rested,
    out: first_row_mm + row * row_mm,
    degrees,
    fan: away / 2,
    bounce: List.filled(flight_steps + 1, 0),
  }
}

pub fn Landing.at_rest(self) -> Solid {
  Solid { part: @part, outline: @outline, out: @out, whereabouts: :grass }
}

// A stone is shoved clear of the wall, and only then starts to spin and drop.
pub fn Landing.falling(self, progress: F64) -> Solid {
  if progress == 1.0 { return @at_rest() }
  if progress > 0.35 { return @in_flight(ramp(progress, 0.35, 1.0)) }

  shove = ramp(progress, 0.0, 0.35)
  Solid { ..@from, out: mix(@from.out, clear_of_wall_mm, shove * shove), whereabouts: :air }
}

// The stones spread apart before they turn, which gives them room to do it.
fn Landing.in_flight(self, flight: F64) -> Solid {
  start = @from.outline
  fanned = start.middle() + mix(0, @fan, ramp(flight, 0.0, 0.5))
  column = mix(fanned, @outline.middle(), ease(flight, 0.3, 0.85))
  height =
    mix(start.middle_height(), @outline.middle_height(), flight * flight) + @bounce_at(flight)
  Solid {
    part: @part,
    outline: start.turned(@degrees * ease(flight, 0.15, 0.95)).centred_on(column, height),
    out: mix(clear_of_wall_mm, @out, 1.0 - ramp(flight, 0.6, 0.0).powi(2)),
    whereabouts: :air,
  }
}

fn Landing.bounce_at(self, flight: F64) -> Int {
  along = flight * F64(flight_steps)
  step = along.to_int_clamped(0, flight_steps - 1)
  mix(@bounce[step], @bounce[step + 1], along - F64(step))
}

// A scene would jerk a stone up over any other that it met. So this looks ahead through the stones
// that are already in the air, and has the new one rise to clear them in good time.
fn Landing.plan_bounce(edit self, edit air: List<Scene>) {
  needed = List.filled_by(
    air.size,
    step => air[step].lift_to_clear(@in_flight(F64(step) / F64(flight_steps))),
  )
  for step in 1..flight_steps {
    for other, lift in needed {
      @bounce[step] = max(@bounce[step], lift - 5 * (other - step).pow(2))
    }
  }

  for step in 0..air.size { air[step].add(@in_flight(F64(step) / F64(flight_steps))) }
}
