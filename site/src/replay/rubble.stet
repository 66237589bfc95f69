// Where fallen stones come to rest, and how they get there.
import ../wall/outline { Outline, depth_mm }
import ../wall/resting { rest_on }
import ../wall/stack { Part, Stack, field_columns, level_ground }
import ../winters/century { Century }
import ../winters/tumbles { has_fallen }
import ./easing { ease, mix, ramp }
import ./scene { Scene, Solid, is_clear_of }

// No stone is shown further out than this while it's in the wall. The furthest that any gets in
// these matches, just before it falls, is about 200 mm.
pub const worst_belly_mm = 260

// A stone has to be this far out to have cleared the worst of bellies.
pub const clear_of_wall_mm = worst_belly_mm + depth_mm

// Rubble lies in rows on the grass, each of which is a stack. It's out of the way of any stone
// that's still being shoved from the wall.
const rows = 5
pub const first_row_mm = clear_of_wall_mm + depth_mm
const row_mm = depth_mm + 60

// A tumble's stones are shoved until they're clear of the wall, and then fly a step at each tick.
pub const ticks_to_fall = 200
const flight_steps = 130
const shoving_part = F64(ticks_to_fall - flight_steps) / F64(ticks_to_fall)

// A stone goes from its place in the wall to `outline` and `out`. On the way it turns through
// `degrees`, fans out by some columns, and bounces by some millimetres at each step of its flight.
pub data Landing {
  year: Int,
  part: Part,
  from: Solid,
  outline: Outline,
  out: Int,
  degrees: F64,
  fan: Int,
  bounce: List<Int>,
}

// The fallen stones, and the rows that they lie in.
type Rubble { grass: List<Stack>, landed: List<Landing> }
  claim @grass.size == rows and every row in @grass {
    every height in row.ground { height == 0 }
  }
  claim every landing in @landed {
    any row in 0..rows {
      landing.out == first_row_mm + row * row_mm and landing.at_rest().is_one_of(@grass[row].pieces)
    }
  }
  claim every row in 0..rows {
    every piece in @grass[row].pieces {
      any landing in @landed {
        landing.out == first_row_mm + row * row_mm and landing.outline == piece.outline
      }
    }
  }
  claim lie_at_rest(@landed)

// Whether each stone is clear of those that fell before it, and touches one of them or the grass on
// both sides of its centre of gravity.
pub spec fn lie_at_rest(landed: [Landing]) -> Bool {
  every later, landing in landed {
    outline = landing.outline
    landing.out >= first_row_mm
      and outline.is_above_turf()
      and (every earlier in 0..later { is_clear_of(landing.at_rest(), landed[earlier].at_rest()) })
      and (any column in outline.left..=outline.balance() {
        landing.is_held_at(column, landed[..later])
      })
      and (any column in outline.balance() + 1..outline.right() {
        landing.is_held_at(column, landed[..later])
      })
  }
}

spec fn Landing.is_held_at(self, column: Int, earlier: [Landing]) -> Bool {
  if not @outline.covers(column) { return false }
  @outline.low_at(column) == 0 or any other in earlier {
    other.out == @out
      and other.outline.covers(column)
      and other.outline.high_at(column) == @outline.low_at(column)
  }
}

pub fn landings(century: Century) -> List<Landing> {
  claim lie_at_rest(result)

  var rubble = Rubble { grass: List.filled(rows, Stack(level_ground())), landed: [] }
  for year in 1..century.walls.size {
    falls = century.tumbles.filter(tumble => tumble.year == year).flat_map(tumble => tumble.falls)
    fallers = century.walls[year - 1].pieces.filter(piece => has_fallen(falls, piece.part.stone))
    if fallers.is_empty() { continue }

    centre = fallers.sum(piece => piece.outline.middle()) / fallers.size
    var air = List.filled(flight_steps + 1, lying_by(rubble.landed, year))
    for piece in fallers {
      out = century.tallies[year][piece.part.stone].moved_mm()
      from = Solid { part: piece.part, outline: piece.outline, out, whereabouts: :wall }
      rubble.land(from, centre, year, edit air)
    }
  }

  rubble.landed
}

// The rubble that's on the grass at the end of a year.
pub fn lying_by(landed: [Landing], last_year: Int) -> Scene {
  proved require lie_at_rest(landed)
  claim every solid in result.solids {
    any landing in landed { landing.at_rest() == solid }
  }

  var scene = Scene()
  for landing in landed {
    if landing.year <= last_year { scene.add(landing.at_rest()) }
  }

  scene
}

// Stones fan out from the centre of the gap, and those from higher up go further. Each comes down
// on a broad side, and rolls to the easiest place nearby.
fn Rubble.land(edit self, piece: Solid, centre: Int, year: Int, edit air: List<Scene>) {
  is_upright = piece.outline.middle_thickness() > piece.outline.width() * outline.column_mm
  away = piece.outline.middle() - centre
  degrees = (if is_upright { 90.0 } else { 180.0 }) * (if away < 0 { 1.0 } else { -1.0 })
  shape = piece.outline.turned(degrees)
  thrown_to = (piece.outline.middle_height() - 600) / 220

  var places = List<(Int, Outline, Int)>()
  for row in 0..rows {
    for roll in -40..=40 by 5 {
      place =
        shape.at_column((shape.left + away / 2 + roll).clamp(4, field_columns - 4 - shape.width()))
      seated = rest_on(@grass[row].skyline, place).outline
      effort = 2 * seated.middle_height()
        + 4 * seated.slope().abs()
        + 3 * roll.abs()
        + 60 * (row - thrown_to).abs()
      places.push((row, place, effort))
    }
  }

  (row, place, _) = places.min_by(tried => tried.2) else panic("there are places")
  @grass[row].lay(piece.part, place)
  rested = @grass[row].pieces[@grass[row].pieces.size - 1].outline
  var landing = Landing {
    year,
    part: piece.part,
    from: piece,
    outline: rested,
    out: first_row_mm + row * row_mm,
    degrees,
    fan: away / 2,
    bounce: List.filled(flight_steps + 1, 0),
  }

  landing.plan_bounce(edit air)
  @landed.push(landing)
}

pub fn Landing.at_rest(self) -> Solid {
  Solid { part: @part, outline: @outline, out: @out, whereabouts: :grass }
}

pub fn is_in_flight(progress: F64) -> Bool { progress > shoving_part }

// A stone is shoved clear of the wall, and only then starts to spin and drop.
pub fn Landing.falling(self, standing: Solid, progress: F64) -> Solid {
  claim result.whereabouts == :air and result.part == @part
  claim if is_in_flight(progress) {
    result.out >= clear_of_wall_mm
  } else {
    result.out <= clear_of_wall_mm and result.outline == standing.outline
  }

  if is_in_flight(progress) {
    return @in_flight(mix(0, flight_steps, ramp(progress, shoving_part, 1.0)))
  }

  shove = ramp(progress, 0.0, shoving_part)
  Solid {
    part: @part,
    outline: standing.outline,
    out: min(clear_of_wall_mm, mix(standing.out, clear_of_wall_mm, shove * shove)),
    whereabouts: :air,
  }
}

// The stones spread apart before they turn, which gives them room to do it.
fn Landing.in_flight(self, step: Int) -> Solid {
  (start, flight) = (@from.outline, F64(step) / F64(flight_steps))
  fanned = start.middle() + mix(0, @fan, ramp(flight, 0.0, 0.5))
  column = mix(fanned, @outline.middle(), ease(flight, 0.3, 0.85))
  height = mix(start.middle_height(), @outline.middle_height(), flight * flight) + @bounce[step]
  Solid {
    part: @part,
    outline: @shape_at(flight).centred_on(column, height),
    out: max(clear_of_wall_mm, mix(clear_of_wall_mm, @out, 1.0 - ramp(flight, 0.6, 0.0).powi(2))),
    whereabouts: :air,
  }
}

// Once a stone has turned, it tips to just the slope at which it's going to lie.
fn Landing.shape_at(self, flight: F64) -> Outline {
  turned_by = 0.95
  turned = @from.outline.turned(@degrees * ease(flight, 0.15, turned_by))
  if flight < turned_by { return turned }

  tipped = ramp(flight, turned_by, 1.0)
  Outline {
    ..turned,
    low: List.filled_by(turned.width(), i => mix(turned.low[i], @outline.low[i], tipped)),
  }
}

// A scene would jerk a stone up over any other that it met. So this looks ahead through the rubble
// and the stones that are already in the air, and has the new one rise to clear them in good time.
fn Landing.plan_bounce(edit self, edit air: List<Scene>) {
  claim identical(self, Landing { ..old self, bounce: @bounce })

  path = List.filled_by(air.size, step => @in_flight(step))
  for met, solid in path {
    lift = air[met].lift_to_clear(solid)
    if lift == 0 { continue }
    for step in 1..flight_steps { @bounce[step] = max(@bounce[step], hop(lift, met, step)) }
  }

  for step, solid in path {
    air[step].add(Solid { ..solid, outline: solid.outline.raised(@bounce[step]) })
  }
}

// The height at one step of an arc that peaks at another. It's steeper where it has to be, so that
// it starts after the stone has left the wall, and is over by the time that it lands.
fn hop(height: Int, peak: Int, step: Int) -> Int {
  room = if step <= peak { peak } else { flight_steps - peak }
  away = (step - peak).abs()
  height - max(5 * away * away / 16, height * away * away / (room * room))
}
