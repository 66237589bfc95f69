// What a waller does with a stone, and when.
import ../wall/outline { Outline }
import ../wall/stack { Part, Stack, level_ground }
import ../wall/wedges { wedge_regardless }
import ./stones { Stone }

// The wall fills the columns between two gateposts.
pub const wall_start = 40
pub const wall_end = 360

// The copes go on top of these.
pub const courses = 7

pub data Move { stone: Int, column: Int, is_flipped: Bool = false, is_wedged: Bool = false }

// A move, with the stones that were tried and put back before it. Times are in seconds since
// kick-off.
pub data Turn {
  move: Move,
  rejected: List<Int>,
  course: Int,
  is_rushed: Bool,
  starts: Int = 0,
  ends: Int = 0,
  is_substitution: Bool = false,

  // The stone that the waller chose, if a substitute came on in its place.
  replaces: Int? = none,
}

pub fn Move.outline(self, stones: [Stone]) -> Outline {
  shape = stones[@stone].shape.at_column(@column)
  if @is_flipped { shape.flipped() } else { shape }
}

pub fn Move.play(self, stones: [Stone], edit wall: Stack) {
  outline = @outline(stones)
  if @is_wedged {
    wall.lay(Part { stone: @stone, is_wedge: true }, wedge_regardless(wall.skyline, outline))
  }

  wall.lay(Part { stone: @stone }, outline)
}

pub fn wall_from(stones: [Stone], turns: [Turn]) -> Stack {
  var wall = Stack(level_ground())
  for turn in turns { turn.move.play(stones, edit wall) }
  wall
}

// A turn is made up of jobs, which take equal shares of its time.
pub type Job = reject(stone: Int) | send_off(stone: Int) | lay | wedge

pub fn Turn.jobs(self) -> List<Job> {
  var jobs = @rejected.map(stone => Job.reject(stone))
  if @replaces is some(stone) { jobs.push(:send_off(stone)) }
  jobs.push(:lay)
  if @move.is_wedged { jobs.push(:wedge) }
  jobs
}
