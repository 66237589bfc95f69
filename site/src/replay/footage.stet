// Everything that's needed to show any moment of one wall. A scene comes from the footage and the
// tick and nothing else, so it's the same however the tick was reached.
import ../afternoon/heap { Heap }
import ../game/fixture { Future }
import ../wall/stack { Piece, Stack, are_same_pieces, level_ground, restack }
import ../winters/century { Tally }
import ../winters/tumbles { Tumble }
import ../winters/weather { Winter }
import ./building
import ./easing { mix, ramp }
import ./rubble {
  Landing, clear_of_wall_mm, first_row_mm, is_in_flight, ticks_to_fall, worst_belly_mm,
}
import ./scene { Scene, Solid }
import ./ticks { Season, is_afternoon, year_of }

pub type Footage {
  pub readonly heap: Frozen<Heap>,
  pub readonly future: Frozen<Future>,
  landings: Frozen<List<Landing>>,
}
  claim rubble.lie_at_rest(@landings.value)

pub fn Footage.new(heap: Frozen<Heap>, future: Frozen<Future>) -> Footage {
  Footage { heap, future, landings: Frozen.of(rubble.landings(future.century)) }
}

pub fn tumble_starts(year: Int) -> Int { Season.spring.starts(year) }
pub fn tumble_ends(year: Int) -> Int { tumble_starts(year) + ticks_to_fall }

// The years in which any of these walls tumbles, in order and once each.
pub fn tumble_years(feeds: [Footage]) -> List<Int> {
  var years = List<Int>()
  for feed in feeds {
    for tumble in feed.future.century.tumbles {
      if not years.has(tumble.year) { years.push(tumble.year) }
    }
  }

  years.sorted()
}

// The tumbles that have begun by this tick.
pub fn Footage.tumbles_by(self, tick: Int) -> List<Tumble> {
  @future.century.tumbles.filter(tumble => tumble_starts(tumble.year) < tick)
}

pub fn Footage.winter_at(self, tick: Int) -> Winter? {
  @future.century.weather.get(year_of(tick) - 1)
}

pub fn Footage.ground_at(self, tick: Int) -> List<Int> {
  winter = @winter_at(tick) else return level_ground()
  winter.frost.ground(mix(0, 100, Season.frost.strength(tick)))
}

// A year's movement is spread over the seasons that cause it.
pub fn Footage.tally_at(self, stone: Int, tick: Int) -> Tally {
  if is_afternoon(tick) { return Tally {} }

  year = year_of(tick)
  (before, after) = (@future.century.tallies[year - 1][stone], @future.century.tallies[year][stone])
  Tally {
    by_frost: mix(before.by_frost, after.by_frost, Season.frost.progress(tick)),
    by_sheep: mix(before.by_sheep, after.by_sheep, Season.grazing.progress(tick)),
    caused: mix(
      before.caused,
      after.caused,
      ramp(F64(tick), F64(Season.frost.starts(year)), F64(tumble_starts(year))),
    ),
  }
}

// The stones that are standing in the wall, and how they bear on one another.
pub fn Footage.wall_at(self, tick: Int) -> Stack {
  // Until a frost lifts the ground, each stone bears on the points that it starts the winters with.
  claim if tick <= tumble_starts(1) and @ground_at(tick) == @future.finished_wall().ground {
    @is_as_laid(result.pieces, tick)
  }

  @heaved(@unheaved_wall_at(tick), tick)
}

// Whether these are the finished wall's own pieces, contacts and all, up to the first that's still
// to be laid.
spec fn Footage.is_as_laid(self, pieces: [Piece], tick: Int) -> Bool {
  (finished, laid) = (@future.finished_wall().pieces, building.stones_laid(@future, tick))
  if not is_afternoon(tick) { return pieces == finished }

  pieces.size <= finished.size
    and pieces == finished[..pieces.size]
    and (every piece in pieces { laid.has(piece.part.stone) })
    and (pieces.size == finished.size or not laid.has(finished[pieces.size].part.stone))
}

// This has the same stones, and is quicker for code that only counts them.
pub fn Footage.unheaved_wall_at(self, tick: Int) -> Stack {
  if is_afternoon(tick) {
    (finished, laid) = (@future.finished_wall(), building.stones_laid(@future, tick))
    next = finished.pieces.find_where(piece => not laid.has(piece.part.stone))
    return finished.up_to(next else finished.pieces.size)
  }

  year = year_of(tick)
  @future.century.walls[if tick > tumble_starts(year) { year } else { year - 1 }].value
}

fn Footage.heaved(self, wall: Stack, tick: Int) -> Stack {
  claim result.ground == @ground_at(tick) and are_same_pieces(result.pieces, wall.pieces)

  ground = @ground_at(tick)
  if ground == wall.ground { wall } else { restack(wall.pieces, ground) }
}

pub fn Footage.scene_at(self, tick: Int) -> Scene {
  if is_afternoon(tick) {
    building.scene_at(@heap.value, @future.value, tick)
  } else {
    @winter_scene(tick)
  }
}

fn Footage.winter_scene(self, tick: Int) -> Scene {
  spec heaved = @heaved(@future.century.walls[year_of(tick) - 1], tick)
  require 0 < year_of(tick) <= @future.century.walls.size
  claim every solid in result.solids { @is_in_its_place(solid, heaved.pieces) }

  year = year_of(tick)
  fallen = ramp(F64(tick), F64(tumble_starts(year)), F64(tumble_ends(year)))
  falling = @landings.value.filter(landing => landing.year == year and fallen > 0.0)
  wall = @heaved(@future.century.walls[year - 1], tick)
  var scene = rubble.lying_by(@landings.value, if fallen == 1.0 { year } else { year - 1 })
  for done, piece in wall.pieces {
    invariant every solid in scene.solids {
      @is_in_its_place(solid, wall.pieces)
        and leaves_room(solid, wall.pieces[..done], is_in_flight(fallen))
    }

    out = min(@tally_at(piece.part.stone, tick).moved_mm(), worst_belly_mm)
    standing = Solid { part: piece.part, outline: piece.outline, out, whereabouts: :wall }
    match falling.first_where(found => found.part == piece.part) {
      none => scene.add(standing)
      some(landing) => if fallen < 1.0 { scene.add(landing.falling(standing, fallen)) }
    }
  }

  scene
}

// Whether a stone is in the air, or else just where the wall or the rubble has it.
spec fn Footage.is_in_its_place(self, solid: Solid, wall: [Piece]) -> Bool {
  match solid.whereabouts {
    :wall => solid.is_one_of(wall)
    :grass => any landing in @landings.value { landing.at_rest() == solid }
    else => solid.whereabouts == :air
  }
}

// A stone can't be in the way of a standing one if it's where the wall had it, or is well out in
// front. Until the fallers are in flight, that has to be in front of them too.
spec fn leaves_room(solid: Solid, beneath: [Piece], are_in_flight: Bool) -> Bool {
  if are_in_flight {
    solid.out >= clear_of_wall_mm or solid.is_one_of(beneath)
  } else {
    solid.out >= first_row_mm or (solid.out <= clear_of_wall_mm and solid.is_one_of(beneath))
  }
}

pub fn Footage.name_of(self, stone: Int) -> Text { @heap.stones[stone].name }
