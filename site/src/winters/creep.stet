// What one winter does to a wall.
//
// The frost heaves the ground, and the wall settles on it afresh. A stone that slopes or has
// daylight under it, and has weight on it, then rocks, and so walks itself and its neighbours out
// from the face of the wall. A leaning sheep does the same.
import ../wall/loads { all_loads }
import ../wall/stack { Piece, Stack, restack }
import ./grip { Neighbour }
import ./weather { Winter }

// How many microns a stone is moved by the rocking of `rocker`, which may be itself.
pub data Nudge { stone: Int, rocker: Int, by_frost: Size, by_sheep: Size }

pub spec fn Nudge.frost_on(self, stone: Int) -> Int {
  if @stone == stone { @by_frost } else { 0 }
}

pub spec fn Nudge.sheep_on(self, stone: Int) -> Int {
  if @stone == stone { @by_sheep } else { 0 }
}

pub spec fn Nudge.between(self, stone: Int, rocker: Int) -> Int {
  if @stone == stone and @rocker == rocker { @by_frost + @by_sheep } else { 0 }
}

pub fn nudges(
  wall: Stack,
  neighbours: Map<Int, List<Neighbour>>,
  winter: Winter,
  stone_count: Size,
) -> List<Nudge> {
  // Nothing is put down to a frost that never came, or to sheep that never leaned.
  claim every nudge in result { has_a_cause(nudge, winter) }

  rocking = rocking_in(restack(wall.pieces, winter.frost.ground(100)), stone_count)
  var found = List<Nudge>()
  for piece in wall.pieces {
    if piece.part.is_wedge { continue }

    lean_kg = winter.lean_at(piece.outline.middle())
    freedom = freedom_at(piece.outline.middle_height())
    for neighbour in neighbours.get(piece.part.stone) else panic("it's its own neighbour") {
      felt = rocking[neighbour.stone] * neighbour.percent() * freedom / 100
      found.push(Nudge {
        stone: piece.part.stone,
        rocker: neighbour.stone,
        by_frost: felt * winter.frost.severity / 250,
        by_sheep: felt * lean_kg / 1200,
      })
    }
  }

  found
}

spec fn has_a_cause(nudge: Nudge, winter: Winter) -> Bool {
  (nudge.by_frost == 0 or winter.frost.severity != 0)
    and (nudge.by_sheep == 0 or any ewe in winter.ewes { ewe.lean_kg != 0 })
}

// How hard each stone rocks. It takes 60 kg on top of a stone to rock it fully.
fn rocking_in(wall: Stack, stone_count: Size) -> List<Int> {
  var grams_on = List.filled(wall.pieces.size, 0), rocking = List.filled(stone_count, 0)
  for load in all_loads(wall) {
    if load.contact.on is some(below) { grams_on[below] += load.grams }
  }

  for index, piece in wall.pieces {
    if piece.part.is_wedge { continue }
    looseness = 10 + Flaw.daylight.looseness(piece) + Flaw.slope.looseness(piece)
    rocking[piece.part.stone] = looseness * min(grams_on[index], 60_000) / 60_000
  }

  rocking
}

// What makes a stone rock.
pub type Flaw = daylight | slope

// Daylight is in millimetres, and slope is so many in 100, whichever way it runs.
pub fn Flaw.amount(self, piece: Piece) -> Int {
  match self {
    :daylight => piece.daylight.total()
    :slope => piece.outline.slope().abs()
  }
}

// A little of either is nearly harmless, and past 45 mm more daylight is no worse.
fn Flaw.looseness(self, piece: Piece) -> Int {
  match self {
    :daylight => min(@amount(piece), 45).pow(2)
    :slope => @amount(piece).pow(2) / 4
  }
}

// Which does more to make a stone rock. A tie goes to daylight.
pub fn main_flaw(piece: Piece) -> Flaw {
  if Flaw.slope.looseness(piece) > Flaw.daylight.looseness(piece) { :slope } else { :daylight }
}

// How freely a stone at this height moves, as a percentage. The ground holds the foot of a wall,
// and there's little to squeeze the top, so it's the waist that gives.
fn freedom_at(height: Int) -> Int { max(0, 100 - (height - 720).pow(2) / 4500) }
