import ../afternoon/clock
import ../game/fixture { Fixture, Waller }
import ../game/rounds { Round }
import ../viewer { futures, named, own_wall, rematches, sampled_walls }
import ../wall/loads { Load, all_loads }
import ./referee { foul_at }

fn footage_of(round: Round, waller: Waller) -> Footage { own_wall(Fixture(round.seed), waller) }

fn shows_its_wall(footage: Footage, tick: Int) -> Bool {
  shown = footage.scene_at(tick).solids.filter(solid => solid.whereabouts == :wall)
  shown.map(solid => solid.outline) == footage.wall_at(tick).pieces.map(piece => piece.outline)
}

test "the wall that's shown is always a stack, and no frost tips a stone on end" {
  footage = footage_of(each(Round.all), each(Waller.all))
  for tick in 0..=ticks.full_time by 173 {
    expect shows_its_wall(footage, tick)
    expect footage.wall_at(tick).pieces
      .all(piece => piece.part.is_wedge or piece.outline.slope().abs() < 60)
  }
}

// The moments at which each job ends, and those from tools down to the first frame of year 1.
fn before_the_frost(footage: Footage) -> List<Int> {
  jobs = footage.future.turns.flat_map(
    turn => List.filled_by(turn.jobs().size, done => turn.after_jobs(done + 1))
  )
  [0] + jobs + [clock.tools_down, ticks.first_winter - 1, ticks.first_winter]
}

test "before the frost, every stone keeps its contacts, and only a new stone changes the weights" {
  set_time_limit(120s)
  (game, waller) = (Fixture(each(Round.all).seed), each(Waller.all))
  for footage in sampled_walls(game, waller) {
    finished = footage.wall_at(ticks.first_winter).pieces
    var before = List<Load>()
    for tick in before_the_frost(footage) {
      wall = footage.wall_at(tick)
      seen = footage.scene_at(tick).solids.count(solid => solid.whereabouts == :wall)
      expect wall.pieces == finished[..seen]

      // The loads are listed from the top down, so those of any new stone come first.
      now = all_loads(wall)
      expect now.size > before.size or now == before
      for i, load in now.last_items(before.size) { expect load.grams >= before[i].grams }
      before = now
    }
  }
}

test "a tumble loses no stone, disturbs none that stays, and ends with the rest on the grass" {
  footage = footage_of(each(Round.all), each(Waller.all))
  for tumble in footage.future.century.tumbles {
    for tick in tumble_starts(tumble.year)..=tumble_ends(tumble.year) {
      expect shows_its_wall(footage, tick)
      expect footage.scene_at(tick).solids.size == footage.future.finished_wall().pieces.size
    }

    down =
      footage.scene_at(tumble_ends(tumble.year)).solids.filter(solid => solid.whereabouts != :wall)
    landed = footage.landings.value.filter(landing => landing.year <= tumble.year)
    expect down == landed.map(landing => landing.at_rest())
  }
}

// The furthest that any stone rises or drops from one frame of a tumble to the next.
fn worst_jump(footage: Footage, year: Int) -> Int {
  var worst = 0
  for tick in tumble_starts(year)..tumble_ends(year) {
    next = footage.scene_at(tick + 1).solids
    for solid in footage.scene_at(tick).solids {
      after = next.first_where(other => other.part == solid.part) else panic("it's still there")
      worst = max(worst, (after.outline.middle_height() - solid.outline.middle_height()).abs())
    }
  }

  worst
}

test "no stone in the final's tumble jumps from one frame to the next" {
  expect worst_jump(footage_of(:final, :derek), 60) < 50
}

test "no stone jumps as the Semi-Final's first tumble lands" {
  expect worst_jump(footage_of(:semi_final, :derek), 60) < 50
}

test "no stone jumps in mid-air when Lucky Ron comes on for Grumpy Alf" {
  expect worst_jump(futures(:final, :derek, "Grumpy Alf", :swap(named("Lucky Ron"))).yours, 60) < 50
}

test "no stone jumps in any tumble, as built or after a substitution" {
  set_time_limit(120s)
  (game, waller) = (Fixture(each(Round.all).seed), each(Waller.all))
  for footage in sampled_walls(game, waller) {
    for tumble in footage.future.century.tumbles { expect worst_jump(footage, tumble.year) < 50 }
  }
}

// Honest Trevor once went 24 mm under, in the Derby's tumble of year 86.
test "in no frame of any tumble does a stone overlap, hang or go under the turf" {
  set_time_limit(120s)
  footage = footage_of(each(Round.all), each(Waller.all))
  for tumble in footage.future.century.tumbles {
    for tick in tumble_starts(tumble.year)..=tumble_ends(tumble.year) {
      expect foul_at(footage, tick) is none
    }
  }
}

test "after a substitution, a tumble disturbs no stone that stays, and none overlaps or hangs" {
  set_time_limit(120s)
  for footage in rematches(Fixture(each(Round.all).seed), each(Waller.all))
      .map(made => made.yours) {
    for tumble in footage.future.century.tumbles {
      for tick in tumble_starts(tumble.year)..=tumble_ends(tumble.year) by 20 {
        expect shows_its_wall(footage, tick) and foul_at(footage, tick) is none
      }
    }
  }
}

test "no stone overlaps, hangs or goes under the turf as the heap is picked over, or in a frost" {
  set_time_limit(120s)
  footage = footage_of(each(Round.all), each(Waller.all))
  for tick in 0..ticks.first_winter by 53 { expect foul_at(footage, tick) is none }
  for year in 1..=100 {
    expect foul_at(footage, Season.frost.starts(year) + 5 * year) is none
  }
}
