// What a hundred winters do to a wall.
//
// Each frost heaves the ground, and the wall settles on it afresh. A stone with daylight under it
// and weight on it then rocks, and so walks itself and its neighbours out from the face of the
// wall. A leaning sheep does the same. Once a stone's middle is out past the footings, it falls,
// and so does everything that bears on it.
import ../wall/loads { all_loads }
import ../wall/outline { depth_mm }
import ../wall/stack { Piece, Stack, level_ground, restack }
import ./grip { Neighbour }
import ./weather { Winter }

pub const tipping_mm = depth_mm / 2

// How far a stone has been moved, and how much movement its own rocking has caused, in microns.
pub data Tally { by_frost: Int = 0, by_sheep: Int = 0, caused: Int = 0 }

pub fn Tally.moved(self) -> Int { @by_frost + @by_sheep }

// A stone fell because it bore on the stone `after`, or else it was the first to go.
pub data Fall { stone: Int, after: Int? }

// How many microns of the first faller's walk were one stone's doing.
pub data Share { stone: Int, microns: Int }

// The falls are in the order that the stones were laid, so the first is the one that began it. The
// largest share comes first.
pub data Tumble { year: Int, falls: List<Fall>, shares: List<Share> }

// The walls and the tallies are as they stand after each number of winters, from none to all of
// them. A year's tallies are in order of the stones' ids.
pub data Century {
  weather: List<Winter>,
  walls: List<Frozen<Stack>>,
  tallies: List<List<Tally>>,
  tumbles: List<Tumble>,
}

// A wall partway through the century. `owed[a][b]` is how far stone a has been moved by stone b.
type Ageing {
  wall: Frozen<Stack>,
  neighbours: Map<Int, List<Neighbour>>,
  tallies: List<Tally>,
  owed: List<List<Int>>,
}

pub fn endure(wall: Stack, stone_count: Size, weather: [Winter]) -> Century {
  claim result.weather == weather

  var ageing = Ageing {
    wall: Frozen.of(wall),
    neighbours: grip.neighbours(wall),
    tallies: List.filled(stone_count, Tally {}),
    owed: List.filled(stone_count, List.filled(stone_count, 0)),
  }

  var walls = List.filled(1, ageing.wall), tallies = List.filled(1, ageing.tallies)
  var tumbles = List<Tumble>()
  for index, winter in weather {
    ageing.creep(winter)
    while ageing.first_past_tipping() is some(stone) {
      tumbles.push(ageing.topple(stone, index + 1))
    }

    walls.push(ageing.wall)
    tallies.push(ageing.tallies)
  }

  Century { weather, walls, tallies, tumbles }
}

fn Ageing.creep(edit self, winter: Winter) {
  rocking = rocking_in(restack(@wall.pieces, winter.frost.ground(100)), @tallies.size)
  for piece in @wall.pieces {
    if piece.part.is_wedge { continue }

    stone = piece.part.stone
    lean_kg = winter.lean_at(piece.outline.middle())
    freedom = freedom_at(piece.outline.middle_height())
    for neighbour in @neighbours.get(stone) else [] {
      felt = rocking[neighbour.stone] * neighbour.percent() * freedom / 100
      (by_frost, by_sheep) = (felt * winter.frost.severity / 250, felt * lean_kg / 1200)
      @tallies[stone].by_frost += by_frost
      @tallies[stone].by_sheep += by_sheep
      @tallies[neighbour.stone].caused += by_frost + by_sheep
      @owed[stone][neighbour.stone] += by_frost + by_sheep
    }
  }
}

// How hard each stone rocks. A little daylight is nearly harmless, and past 45 mm more is no worse.
// It takes 60 kg on top of a stone to rock it fully.
fn rocking_in(wall: Stack, stone_count: Size) -> List<Int> {
  var grams_on = List.filled(wall.pieces.size, 0), rocking = List.filled(stone_count, 0)
  for load in all_loads(wall) {
    if load.contact.on is some(below) { grams_on[below] += load.grams }
  }

  for index, piece in wall.pieces {
    if piece.part.is_wedge { continue }
    looseness = 10 + min(piece.daylight.total(), 45).pow(2) + piece.outline.slope().pow(2) / 4
    rocking[piece.part.stone] = looseness * min(grams_on[index], 60_000) / 60_000
  }

  rocking
}

// How freely a stone at this height moves, as a percentage. The ground holds the foot of a wall,
// and there's little to squeeze the top, so it's the waist that gives.
fn freedom_at(height: Int) -> Int { max(0, 100 - (height - 720).pow(2) / 4500) }

fn Ageing.first_past_tipping(self) -> Int? {
  piece = try @wall.pieces.first_where(
    each_piece => @tallies[each_piece.part.stone].moved() >= tipping_mm * 1000
  )
  piece.part.stone
}

fn Ageing.topple(edit self, first: Int, year: Int) -> Tumble {
  falls = falls_after(@wall.value, first)
  var shares = List.filled_by(@owed.size, stone => Share { stone, microns: @owed[first][stone] })
  shares.retain(share => share.microns > 0)
  shares.sort_by(share => -share.microns)

  standing = @wall.pieces.filter(piece => not has_fallen(falls, piece.part.stone))
  @wall = Frozen.of(restack(standing, level_ground()))
  @neighbours = grip.neighbours(@wall.value)
  Tumble { year, falls, shares }
}

fn falls_after(wall: Stack, first: Int) -> List<Fall> {
  var falls: List<Fall> = [Fall { stone: first, after: none }]
  for piece in wall.pieces {
    if has_fallen(falls, piece.part.stone) { continue }
    if wall.stones_under(piece).first_where(below => has_fallen(falls, below)) is some(after) {
      falls.push(Fall { stone: piece.part.stone, after })
    }
  }

  falls
}

pub fn has_fallen(falls: [Fall], stone: Int) -> Bool { falls.any(fall => fall.stone == stone) }
