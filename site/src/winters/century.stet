// What a hundred winters do to a wall. Its stones creep outward, and once one's middle is out past
// the footings, it falls, and so does everything that bears on it.
import ../wall/outline { depth_mm }
import ../wall/stack { Piece, Stack, level_ground, restack }
import ./creep { Nudge, nudges }
import ./grip { Neighbour }
import ./weather { Winter }

pub const tipping_mm = depth_mm / 2

// How far a stone has been moved, and how much movement its own rocking has caused, in microns.
pub data Tally { by_frost: Int = 0, by_sheep: Int = 0, caused: Int = 0 }

pub fn Tally.moved(self) -> Int { @by_frost + @by_sheep }

// A stone fell because it bore on the stone `after`, or else it was the first to go.
pub data Fall { stone: Int, after: Int? }

// How many microns of the first faller's walk were one stone's doing.
pub data Share { stone: Int, microns: Int }

// The falls are in the order that the stones were laid, so the first is the one that began it. The
// largest share comes first.
pub data Tumble { year: Int, falls: List<Fall>, shares: List<Share> }

// The walls and the tallies are as they stand after each number of winters, from none to all of
// them. A year's tallies are in order of the stones' ids.
pub data Century {
  weather: List<Winter>,
  walls: List<Frozen<Stack>>,
  tallies: List<List<Tally>>,
  tumbles: List<Tumble>,
}

// Whether the stones start unmoved, and then move each year by just what that year's winter does to
// the wall that it finds standing.
pub spec fn Century.is_aged_by(self, weather: [Winter]) -> Bool {
  @weather == weather and are_aged_by(weather, @walls, @tallies)
}

spec fn are_aged_by(weather: [Winter], walls: [Frozen<Stack>], tallies: [List<Tally>]) -> Bool {
  walls.size == weather.size + 1
    and tallies.size == weather.size + 1
    and (every tally in tallies[0] { tally == Tally {} })
    and every year, winter in weather {
      is_work_of(winter, walls[year].value, tallies[year], tallies[year + 1])
    }
}

spec fn is_work_of(winter: Winter, wall: Stack, before: [Tally], after: [Tally]) -> Bool {
  stone_count = Size.of(before.size) else return false
  are_booked(nudges(wall, grip.neighbours(wall), winter, stone_count), before, after)
}

// A wall partway through the century. `owed[a][b]` is how far stone a has been moved by stone b.
type Ageing {
  wall: Frozen<Stack>,
  neighbours: Map<Int, List<Neighbour>>,
  tallies: List<Tally>,
  owed: List<List<Int>>,
}
  claim identical(@neighbours, grip.neighbours(@wall.value))

pub fn endure(wall: Stack, stone_count: Size, weather: [Winter]) -> Century {
  claim result.is_aged_by(weather) and result.walls[0].value == wall

  var ageing = Ageing {
    wall: Frozen.of(wall),
    neighbours: grip.neighbours(wall),
    tallies: List.filled(stone_count, Tally {}),
    owed: List.filled(stone_count, List.filled(stone_count, 0)),
  }

  var walls = List.filled(1, ageing.wall), tallies = List.filled(1, ageing.tallies)
  var tumbles = List<Tumble>()
  for index, winter in weather {
    invariant are_aged_by(weather[..index], walls, tallies) and walls[0].value == wall
    invariant identical(walls[index], ageing.wall) and tallies[index] == ageing.tallies

    ageing.book(nudges(ageing.wall.value, ageing.neighbours, winter, ageing.tallies.size))
    while ageing.first_past_tipping() is some(stone) {
      tumbles.push(ageing.topple(stone, index + 1))
    }

    walls.push(ageing.wall)
    tallies.push(ageing.tallies)
  }

  Century { weather, walls, tallies, tumbles }
}

fn Ageing.book(edit self, nudged: [Nudge]) {
  claim identical(@wall, old @wall) and are_booked(nudged, old @tallies, @tallies)

  for done, nudge in nudged {
    invariant are_booked(nudged[..done], old @tallies, @tallies)

    @tallies[nudge.stone].by_frost += nudge.by_frost
    @tallies[nudge.stone].by_sheep += nudge.by_sheep
    @tallies[nudge.rocker].caused += nudge.by_frost + nudge.by_sheep
    @owed[nudge.stone][nudge.rocker] += nudge.by_frost + nudge.by_sheep
  }
}

// Whether the tallies have grown by these nudges, and by nothing else.
spec fn are_booked(nudged: [Nudge], before: [Tally], after: [Tally]) -> Bool {
  after.size == before.size and every stone, was in before {
    after[stone].by_frost - was.by_frost
        == nudged.sum(nudge => if nudge.stone == stone { Int(nudge.by_frost) } else { 0 })
      and after[stone].by_sheep - was.by_sheep
        == nudged.sum(nudge => if nudge.stone == stone { Int(nudge.by_sheep) } else { 0 })
      and after[stone].caused - was.caused == nudged.sum(nudge => if nudge.rocker == stone {
        nudge.by_frost + nudge.by_sheep
      } else {
        0
      })
  }
}

fn Ageing.first_past_tipping(self) -> Int? {
  piece = try @wall.pieces.first_where(
    each_piece => @tallies[each_piece.part.stone].moved() >= tipping_mm * 1000
  )
  piece.part.stone
}

fn Ageing.topple(edit self, first: Int, year: Int) -> Tumble {
  claim @tallies == old @tallies

  falls = falls_after(@wall.value, first)
  var shares = List.filled_by(@owed.size, stone => Share { stone, microns: @owed[first][stone] })
  shares.retain(share => share.microns > 0)
  shares.sort_by(share => -share.microns)

  standing = @wall.pieces.filter(piece => not has_fallen(falls, piece.part.stone))
  @wall = Frozen.of(restack(standing, level_ground()))
  @neighbours = grip.neighbours(@wall.value)
  Tumble { year, falls, shares }
}

fn falls_after(wall: Stack, first: Int) -> List<Fall> {
  var falls: List<Fall> = [Fall { stone: first, after: none }]
  for piece in wall.pieces {
    if has_fallen(falls, piece.part.stone) { continue }
    if wall.stones_under(piece).first_where(below => has_fallen(falls, below)) is some(after) {
      falls.push(Fall { stone: piece.part.stone, after })
    }
  }

  falls
}

pub fn has_fallen(falls: [Fall], stone: Int) -> Bool { falls.any(fall => fall.stone == stone) }
