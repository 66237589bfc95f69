// Everything that's needed to show any moment of one wall. A scene comes from the footage and the
// tick and nothing else, so it's the same however the tick was reached.
import ../afternoon/heap { Heap }
import ../game/fixture { Future }
import ../wall/stack { Stack, level_ground, restack }
import ../winters/century { Tally }
import ../winters/tumbles { Tumble }
import ../winters/weather { Winter }
import ./building
import ./rubble { Landing }
import ./scene { Scene, Solid }
import ./ticks { Season, is_afternoon, mix, ramp, year_of }

const ticks_to_fall = 200

pub data Footage { heap: Frozen<Heap>, future: Frozen<Future>, landings: Frozen<List<Landing>> }

pub fn Footage.new(heap: Frozen<Heap>, future: Frozen<Future>) -> Footage {
  Footage { heap, future, landings: Frozen.of(rubble.landings(future.century)) }
}

pub fn tumble_starts(year: Int) -> Int { Season.spring.starts(year) }
pub fn tumble_ends(year: Int) -> Int { tumble_starts(year) + ticks_to_fall }

// The tumbles that have begun by this tick.
pub fn Footage.tumbles_by(self, tick: Int) -> List<Tumble> {
  @future.century.tumbles.filter(tumble => tumble_starts(tumble.year) < tick)
}

pub fn Footage.winter_at(self, tick: Int) -> Winter? {
  @future.century.weather.get(year_of(tick) - 1)
}

pub fn Footage.ground_at(self, tick: Int) -> List<Int> {
  winter = @winter_at(tick) else return level_ground()
  winter.frost.ground(mix(0, 100, Season.frost.strength(tick)))
}

// A year's movement is spread over the seasons that cause it.
pub fn Footage.tally_at(self, stone: Int, tick: Int) -> Tally {
  if is_afternoon(tick) { return Tally {} }

  year = year_of(tick)
  (before, after) = (@future.century.tallies[year - 1][stone], @future.century.tallies[year][stone])
  Tally {
    by_frost: mix(before.by_frost, after.by_frost, Season.frost.progress(tick)),
    by_sheep: mix(before.by_sheep, after.by_sheep, Season.grazing.progress(tick)),
    caused: mix(
      before.caused,
      after.caused,
      ramp(F64(tick), F64(Season.frost.starts(year)), F64(tumble_starts(year))),
    ),
  }
}

// The stones that are standing in the wall, and how they bear on one another.
pub fn Footage.wall_at(self, tick: Int) -> Stack { @heaved(@unheaved_wall_at(tick), tick) }

// This has the same stones, and is quicker for code that only counts them.
pub fn Footage.unheaved_wall_at(self, tick: Int) -> Stack {
  if is_afternoon(tick) {
    laid = building.stones_laid(@future, tick)
    return restack(
      @future.built().pieces.filter(piece => laid.has(piece.part.stone)),
      level_ground(),
    )
  }

  year = year_of(tick)
  @future.century.walls[if tick > tumble_starts(year) { year } else { year - 1 }].value
}

fn Footage.heaved(self, wall: Stack, tick: Int) -> Stack {
  ground = @ground_at(tick)
  if ground == wall.ground { wall } else { restack(wall.pieces, ground) }
}

pub fn Footage.scene_at(self, tick: Int) -> Scene {
  if is_afternoon(tick) { return building.scene_at(@heap.value, @future.value, tick) }

  year = year_of(tick)
  var scene = Scene()
  for landing in @landings.value {
    if landing.year < year { scene.add(landing.at_rest()) }
  }

  fallen = ramp(F64(tick), F64(tumble_starts(year)), F64(tumble_ends(year)))
  falling = @landings.value.filter(landing => landing.year == year and fallen > 0.0)
  for piece in @heaved(@future.century.walls[year - 1], tick).pieces {
    out = @tally_at(piece.part.stone, tick).moved() / 1000
    standing = Solid { part: piece.part, outline: piece.outline, out, whereabouts: :wall }
    if falling.first_where(found => found.part == piece.part) is some(landing) {
      scene.add(landing.falling(fallen))
    } else {
      scene.add(standing)
    }
  }

  scene
}

pub fn Footage.name_of(self, stone: Int) -> Text { @heap.stones[stone].name }
