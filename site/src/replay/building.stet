// The afternoon as it's seen at any second: the heap, the wall so far, and the stone in hand.
import ../afternoon/clock
import ../afternoon/heap { Heap }
import ../afternoon/moves { Job, Turn }
import ../game/fixture { Future }
import ../wall/outline { depth_mm }
import ../wall/stack { Part }
import ./easing { ease, mix, ramp }
import ./scene { Scene, Solid, are_apart }

pub data Spot { column: Int, height: Int, out: Int }

pub type Activity = walling | hammering | drinking_tea | standing
pub data Pose { hands: Spot, activity: Activity }

const centre_spot = Spot { column: 175, height: 950, out: 500 }
const touchline = Spot { column: -60, height: 950, out: 700 }
const carrying_height = 900
const heap_out_mm = 1700
const blow_mm = 50

fn Spot.toward(self, other: Spot, part: F64) -> Spot {
  Spot {
    column: mix(@column, other.column, part),
    height: mix(@height, other.height, part),
    out: mix(@out, other.out, part),
  }
}

fn spot_of(solid: Solid) -> Spot {
  Spot { column: solid.outline.middle(), height: solid.outline.middle_height(), out: solid.out }
}

// A job that's under way, and how far along it is, from 0 to 1.
pub data Work { turn: Turn, job: Job, starts: Int, progress: F64 }

pub fn work_at(future: Future, tick: Int) -> Work? {
  turn = try future.turns.first_where(each_turn => each_turn.starts <= tick < each_turn.ends)
  (jobs, length) = (turn.jobs(), turn.ends - turn.starts)
  index = (tick - turn.starts) * jobs.size / length
  Work {
    turn,
    job: jobs[index],
    starts: turn.after_jobs(index),
    progress: F64((tick - turn.starts) * jobs.size % length) / F64(length),
  }
}

pub fn Work.stone(self) -> Int {
  match @job {
    :reject(stone) | :send_off(stone) => stone
    :lay | :wedge => @turn.move.stone
  }
}

pub fn jobs_done(future: Future, tick: Int) -> List<Job> {
  var done = List<Job>()
  for turn in future.turns {
    for i, job in turn.jobs() {
      if turn.after_jobs(i + 1) <= tick { done.push(job) }
    }
  }

  done
}

// A stone counts as laid while its wedge is still being driven.
pub fn stones_laid(future: Future, tick: Int) -> Set<Int> {
  var laid = Set<Int>()
  for turn in future.turns {
    if turn.ends <= tick { laid.add(turn.move.stone) }
  }

  if work_at(future, tick) is some(work) and work.job == :wedge { laid.add(work.stone()) }
  laid
}

// The stone that has been carried off to make way for a substitute.
fn sent_off(future: Future, tick: Int) -> Int? {
  turn = try future.turns.first_where(found => found.replaces is not none and found.starts <= tick)
  if turn.ends <= tick or work_at(future, tick)?.stone() == turn.move.stone {
    turn.replaces
  } else {
    none
  }
}

pub fn scene_at(heap: Heap, future: Future, tick: Int) -> Scene {
  claim every solid in result.solids { is_in_its_place(solid, heap, future) }

  (work, laid, gone) = (work_at(future, tick), stones_laid(future, tick), sent_off(future, tick))
  wall = future.finished_wall()
  var scene = Scene()
  for done, piece in wall.pieces {
    invariant every solid in scene.solids {
      solid.whereabouts == :wall
        and solid.out <= 3 * blow_mm
        and solid.is_one_of(wall.pieces[..done])
    }

    if not laid.has(piece.part.stone) { break }
    scene.add(Solid {
      part: piece.part,
      outline: piece.outline,
      out: left_to_drive(piece.part, work),
      whereabouts: :wall,
    })
  }

  (in_heap, held) = (heaped(heap), picked_up(heap, future, work))
  for done, solid in in_heap {
    invariant every earlier in scene.solids {
      is_in_its_place(earlier, heap, future)
        and (earlier.out <= 3 * blow_mm or in_heap[..done].has(earlier))
    }

    stone = solid.part.stone
    if not laid.has(stone) and gone != stone and held?.part.stone != stone { scene.add(solid) }
  }

  if held is some(solid) { scene.add(solid) }
  scene
}

// Whether a stone is in the waller's hands, or else just where the wall or the heap has it.
pub spec fn is_in_its_place(solid: Solid, heap: Heap, future: Future) -> Bool {
  match solid.whereabouts {
    :wall => solid.is_one_of(future.finished_wall().pieces)
    :heap => any row in heap.rows { solid.is_one_of(row.pieces) }
    else => solid.whereabouts == :hands
  }
}

// A stone stays in the heap until the waller has walked over to it.
pub fn picked_up(heap: Heap, future: Future, work: Work?) -> Solid? {
  claim if result is some(solid) { solid.whereabouts == :hands }

  current = try work
  if current.job == :wedge { return none }
  solid = in_hand(heap, future, current)
  if solid.whereabouts == :hands { solid } else { none }
}

// A wedge goes home in three blows.
pub fn left_to_drive(part: Part, work: Work?) -> Int {
  current = work else return 0
  if not part.is_wedge or part.stone != current.stone() { return 0 }
  blow_mm * [0.4, 0.6, 0.8].count(blow => current.progress < blow)
}

fn heaped(heap: Heap) -> List<Solid> {
  claim are_apart(result)
  claim every solid in result {
    solid.whereabouts == :heap
      and solid.out >= heap_out_mm
      and any row in heap.rows { solid.is_one_of(row.pieces) }
  }

  var solids = List<Solid>()
  for row, stack in heap.rows {
    invariant are_apart(solids)
    invariant every solid in solids {
      solid.whereabouts == :heap
        and heap_out_mm <= solid.out <= heap_out_mm + depth_mm * (row - 1)
        and any other in heap.rows { solid.is_one_of(other.pieces) }
    }

    out = heap_out_mm + depth_mm * row
    for done, piece in stack.pieces {
      invariant are_apart(solids)

      invariant every solid in solids {
        solid.out <= out - depth_mm or (solid.out == out and solid.is_one_of(stack.pieces[..done]))
      }

      solids.push(Solid { part: piece.part, outline: piece.outline, out, whereabouts: :heap })
    }
  }

  solids
}

// Where a stone waits to be picked up. The bench is just out of the picture.
fn waiting(heap: Heap, stone: Int) -> Solid {
  if heaped(heap).first_where(solid => solid.part.stone == stone) is some(found) { return found }
  outline = heap.stones[stone].shape.centred_on(touchline.column, touchline.height)
  Solid { part: Part { stone }, outline, out: touchline.out, whereabouts: :hands }
}

fn in_wall(future: Future, part: Part) -> Solid? {
  piece = try future.finished_wall().pieces.first_where(each_piece => each_piece.part == part)
  Solid { part, outline: piece.outline, out: 0, whereabouts: :wall }
}

fn slot_for(future: Future, turn: Turn) -> Solid {
  in_wall(future, Part { stone: turn.move.stone }) else panic("every turn lays its stone")
}

// The stone waits while the waller walks over. Then it's lifted, carried to the wall and turned,
// and at last it's set down or taken away.
fn in_hand(heap: Heap, future: Future, work: Work) -> Solid {
  (home, slot, progress) = (waiting(heap, work.stone()), slot_for(future, work.turn), work.progress)
  if progress < 0.16 { return home }

  target = match work.job {
    :reject(_) => spot_of(home)
    :send_off(_) => touchline
    else => spot_of(slot)
  }

  offered = Spot { ..spot_of(slot), height: max(700, spot_of(slot).height + 120), out: 480 }
  spot = spot_of(home)
    .toward(Spot { ..spot_of(home), height: carrying_height }, ease(progress, 0.16, 0.24))
    .toward(offered, ease(progress, 0.24, 0.42))
    .toward(
      Spot {
        ..target,
        height: if work.job == :lay { target.height + 120 } else { carrying_height },
      },
      ease(progress, 0.72, 0.88),
    )
    .toward(target, ease(progress, 0.88, 0.97))

  turned = ease(progress, 0.42, 0.72)
  outline = if 0.0 < turned < 1.0 {
    home.outline.turned(turned * degrees_turned(work))
  } else if turned == 1.0 and work.job == :lay {
    slot.outline
  } else {
    home.outline
  }

  Solid {
    part: home.part,
    outline: outline.centred_on(spot.column, spot.height),
    out: spot.out,
    whereabouts: :hands,
  }
}

fn degrees_turned(work: Work) -> F64 {
  if work.job == :lay and work.turn.move.is_flipped { return 180.0 }
  if work.turn.is_rushed { 0.0 } else { 360.0 }
}

pub fn pose_at(heap: Heap, future: Future, tick: Int) -> Pose {
  work = work_at(future, tick) else return resting_pose(heap, future, tick)
  before = work_at(future, work.starts - 1).map(last => hands_for(heap, future, last))
  hands =
    (before else centre_spot).toward(hands_for(heap, future, work), ease(work.progress, 0.0, 0.16))
  Pose { hands, activity: if work.job == :wedge { :hammering } else { :walling } }
}

fn resting_pose(heap: Heap, future: Future, tick: Int) -> Pose {
  stopped = future.turns.last_where(turn => turn.ends <= tick)?.ends else 0
  before = work_at(future, stopped - 1).map(last => hands_for(heap, future, last))
  hands = (before else centre_spot).toward(centre_spot, ramp(F64(tick - stopped), 0.0, 60.0))
  Pose {
    hands,
    activity: if stopped + 60 <= tick < clock.after_tea { :drinking_tea } else { :standing },
  }
}

fn hands_for(heap: Heap, future: Future, work: Work) -> Spot {
  if work.job != :wedge { return spot_of(in_hand(heap, future, work)) }

  wedge = in_wall(future, Part { stone: work.stone(), is_wedge: true })
    else panic("a wedged move lays its wedge")
  swing = (work.progress * 900.0).to_radians().sin().abs()
  Spot { ..spot_of(wedge), height: spot_of(wedge).height + mix(120, 300, swing), out: 400 }
}
