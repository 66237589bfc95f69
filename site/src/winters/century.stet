// What a hundred winters do to a wall. Its stones creep outward, and once one's middle is out past
// the footings, it falls, and so does everything that bears on it.
import ../units { millimetres }
import ../wall/outline { depth_mm }
import ../wall/stack { Part, Stack }
import ./creep { Nudge, nudges }
import ./grip { Neighbour }
import ./tumbles { Tumble, are_shares_of, has_fallen, is_collapse_of, left_standing }
import ./weather { Winter }

pub const tipping_mm = depth_mm / 2

// How far a stone has been moved, and how much movement its own rocking has caused, in microns.
pub data Tally { by_frost: Int = 0, by_sheep: Int = 0, caused: Int = 0 }

pub fn Tally.moved(self) -> Int { @by_frost + @by_sheep }
pub fn Tally.moved_mm(self) -> Int { millimetres(@moved()) }
pub fn Tally.caused_mm(self) -> Int { millimetres(@caused) }

// The walls and the tallies are as they stand after each number of winters, from none to all of
// them. A year's tallies are in order of the stones' ids.
pub data Century {
  weather: List<Winter>,
  walls: List<Frozen<Stack>>,
  tallies: List<List<Tally>>,
  tumbles: List<Tumble>,
}

// Whether the stones start unmoved, and then move each year by just what that year's winter does to
// the wall that it finds standing.
pub spec fn Century.is_aged_by(self, weather: [Winter]) -> Bool {
  @weather == weather and are_aged_by(weather, @walls, @tallies)
}

spec fn are_aged_by(weather: [Winter], walls: [Frozen<Stack>], tallies: [List<Tally>]) -> Bool {
  walls.size == weather.size + 1
    and tallies.size == weather.size + 1
    and (every tally in tallies[0] { tally == Tally {} })
    and every year, winter in weather {
      is_work_of(winter, walls[year].value, tallies[year], tallies[year + 1])
    }
}

spec fn is_work_of(winter: Winter, wall: Stack, before: [Tally], after: [Tally]) -> Bool {
  stone_count = Size.of(before.size) else return false
  are_booked(nudges(wall, grip.neighbours(wall), winter, stone_count), before, after)
}

// Whether a tumble began with a stone that was past the footings, and its shares add up to just how
// far that stone had moved.
spec fn was_due(tumble: Tumble, tallies: [Tally]) -> Bool {
  tally = tallies.get(tumble.falls[0].stone) else return false
  tumble.shares.sum(share => share.microns) == tally.by_frost + tally.by_sheep >= tipping_mm * 1000
}

spec fn is_short_of_tipping(wall: Stack, tallies: [Tally]) -> Bool {
  every piece in wall.pieces {
    tallies.get(piece.part.stone) is some(tally)
      and tally.by_frost + tally.by_sheep < tipping_mm * 1000
  }
}

// Whether `after` has all that `before` had, but for the stones in this year's tumbles and their
// wedges.
spec fn has_lost_just(tumbles: [Tumble], year: Int, before: Stack, after: Stack) -> Bool {
  every part: Part {
    after.has(part) == (before.has(part) and not falls_in(tumbles, year, part.stone))
  }
}

spec fn falls_in(tumbles: [Tumble], year: Int, stone: Int) -> Bool {
  any tumble in tumbles { tumble.year == year and has_fallen(tumble.falls, stone) }
}

// A wall partway through the century. `owed[a][b]` is how far stone a has been moved by stone b.
type Ageing {
  wall: Frozen<Stack>,
  neighbours: Map<Int, List<Neighbour>>,
  tallies: List<Tally>,
  owed: List<List<Size>>,
}
  claim identical(@neighbours, grip.neighbours(@wall.value))
  // Every micron that a stone has moved is put down to some stone.
  claim are_accounted_for(@tallies, @owed)

spec fn are_accounted_for(tallies: [Tally], owed: [List<Size>]) -> Bool {
  owed.size == tallies.size and every stone, tally in tallies {
    owed[stone].sum(microns => Int(microns)) == tally.by_frost + tally.by_sheep
  }
}

pub fn endure(wall: Stack, stone_count: Size, weather: [Winter]) -> Century {
  claim result.is_aged_by(weather) and result.walls[0].value == wall
  claim every tumble in result.tumbles {
    1 <= tumble.year <= weather.size and was_due(tumble, result.tallies[tumble.year])
  }

  claim every year in 1..=weather.size {
    is_short_of_tipping(result.walls[year].value, result.tallies[year])
      and has_lost_just(
        result.tumbles,
        year,
        result.walls[year - 1].value,
        result.walls[year].value,
      )
  }

  var ageing = Ageing {
    wall: Frozen.of(wall),
    neighbours: grip.neighbours(wall),
    tallies: List.filled(stone_count, Tally {}),
    owed: List.filled(stone_count, List.filled(stone_count, Size(0))),
  }

  var walls = List.filled(1, ageing.wall), tallies = List.filled(1, ageing.tallies)
  var tumbles = List<Tumble>()
  for index, winter in weather {
    invariant are_aged_by(weather[..index], walls, tallies) and walls[0].value == wall
    invariant identical(walls[index], ageing.wall) and tallies[index] == ageing.tallies
    invariant every tumble in tumbles {
      1 <= tumble.year <= index and was_due(tumble, tallies[tumble.year])
    }

    invariant every year in 1..=index { is_short_of_tipping(walls[year].value, tallies[year]) }
    invariant every year in 1..=index {
      has_lost_just(tumbles, year, walls[year - 1].value, walls[year].value)
    }

    ageing.book(nudges(ageing.wall.value, ageing.neighbours, winter, ageing.tallies.size))
    tumbles.append(ageing.shed(index + 1))
    walls.push(ageing.wall)
    tallies.push(ageing.tallies)
  }

  Century { weather, walls, tallies, tumbles }
}

fn Ageing.book(edit self, nudged: [Nudge]) {
  claim identical(@wall, old @wall) and are_booked(nudged, old @tallies, @tallies)
  claim are_charged(nudged, old @owed, @owed)

  for done, nudge in nudged {
    invariant are_booked(nudged[..done], old @tallies, @tallies)
    invariant are_charged(nudged[..done], old @owed, @owed) and are_accounted_for(@tallies, @owed)

    @tallies[nudge.stone].by_frost += nudge.by_frost
    @tallies[nudge.stone].by_sheep += nudge.by_sheep
    @tallies[nudge.rocker].caused += nudge.by_frost + nudge.by_sheep
    @owed[nudge.stone][nudge.rocker] += nudge.by_frost + nudge.by_sheep
  }
}

// Whether the tallies have grown by these nudges, and by nothing else.
spec fn are_booked(nudged: [Nudge], before: [Tally], after: [Tally]) -> Bool {
  after.size == before.size and every stone, was in before {
    after[stone].by_frost - was.by_frost == nudged.sum(nudge => nudge.frost_on(stone))
      and after[stone].by_sheep - was.by_sheep == nudged.sum(nudge => nudge.sheep_on(stone))
      and after[stone].caused - was.caused == nudged.sum(nudge => nudge.between(nudge.stone, stone))
  }
}

// Whether each nudge has been put down to the stone whose rocking caused it.
spec fn are_charged(nudged: [Nudge], before: [List<Size>], after: [List<Size>]) -> Bool {
  after.size == before.size and every stone, row in before {
    after[stone].size == row.size and every rocker, was in row {
      after[stone][rocker] - was == nudged.sum(nudge => nudge.between(stone, rocker))
    }
  }
}

// Brings down all that's ready to fall.
fn Ageing.shed(edit self, year: Int) -> List<Tumble> {
  claim @tallies == old @tallies and is_short_of_tipping(@wall.value, @tallies)
  claim every tumble in result { tumble.year == year and was_due(tumble, @tallies) }
  claim has_lost_just(result, year, old @wall.value, @wall.value)

  var tumbles = List<Tumble>()
  while @first_past_tipping() is some(stone) { tumbles.push(@topple(stone, year)) }

  tumbles
}

fn Ageing.first_past_tipping(self) -> Int? {
  piece = try @wall.pieces.first_where(
    each_piece => @tallies[each_piece.part.stone].moved() >= tipping_mm * 1000
  )
  piece.part.stone
}

fn Ageing.topple(edit self, first: Int, year: Int) -> Tumble {
  proved require 0 <= first < @tallies.size and @tallies[first].moved() > 0
  claim @tallies == old @tallies and result.year == year
  claim is_collapse_of(old @wall.value, first, result.falls)
    and are_shares_of(@owed[first], result.shares)
  claim every part: Part {
    @wall.has(part) == (old @wall.has(part) and not has_fallen(result.falls, part.stone))
  }

  claim every piece in @wall.pieces {
    any before in old @wall.pieces {
      piece.part == before.part and piece.outline == before.outline
    }
  }

  tumble = Tumble(year, @wall.value, first, @owed[first])
  @wall = Frozen.of(left_standing(@wall.value, tumble.falls))
  @neighbours = grip.neighbours(@wall.value)
  tumble
}
