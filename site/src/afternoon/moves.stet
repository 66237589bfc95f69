// What a waller does with a stone, and when.
import ../wall/outline { Outline }
import ../wall/stack { Part, Piece, Stack, level_ground }
import ../wall/wedges { Seating }
import ./stones { Stone }

// The wall fills the columns between two gateposts.
pub const wall_start = 40
pub const wall_end = 360

// The copes go on top of these.
pub const courses = 7

pub data Move { stone: Int, column: Int, is_flipped: Bool = false, is_wedged: Bool = false }

// A move, with the stones that were tried and put back before it. Times are in seconds since
// kick-off.
pub data Turn {
  move: Move,
  rejected: List<Int>,
  course: Int,
  is_rushed: Bool,
  starts: Int = 0,
  ends: Int = 0,
  is_substitution: Bool = false,

  // The stone that the waller chose, if a substitute came on in its place.
  replaces: Int? = none,
}

pub fn Move.outline(self, stones: [Stone]) -> Outline {
  shape = stones[@stone].shape.at_column(@column)
  if @is_flipped { shape.flipped() } else { shape }
}

// What a move puts in the wall.
pub spec fn Move.parts(self) -> [Part] {
  stone = Part { stone: @stone }
  if @is_wedged { [Part { ..stone, is_wedge: true }, stone] } else { [stone] }
}

// Whether a piece is this move's stone, in its columns and the right way round.
pub spec fn Move.is_carried_out_by(self, piece: Piece, stones: [Stone]) -> Bool {
  shape = stones.get(@stone)?.shape else return false
  piece.part == Part { stone: @stone }
    and piece.outline.left == @column
    and piece.outline.thickness
      == if @is_flipped { shape.thickness.reversed() } else { shape.thickness }
}

pub fn Move.play(self, stones: [Stone], edit wall: Stack) {
  claim wall.pieces.map(piece => piece.part)
    == (old wall.pieces).map(piece => piece.part) + @parts()
  claim wall.pieces.size > old wall.pieces.size
    and wall.pieces[..old wall.pieces.size] == old wall.pieces
  claim @is_carried_out_by(wall.pieces[wall.pieces.size - 1], stones)

  outline = @outline(stones)
  if @is_wedged {
    wall.lay(
      Part { stone: @stone, is_wedge: true },
      Seating(wall.skyline, outline).wedge_regardless(),
    )
  }

  wall.lay(Part { stone: @stone }, outline)
}

pub fn wall_from(stones: [Stone], turns: [Turn]) -> Stack {
  // The wall has each turn's stone, a wedge for each turn that drives one, and nothing else.
  claim result.pieces.map(piece => piece.part) == turns.flat_map(turn => turn.move.parts())
  claim every turn in turns {
    any piece in result.pieces { turn.move.is_carried_out_by(piece, stones) }
  }

  var wall = Stack(level_ground())
  for turn in turns { turn.move.play(stones, edit wall) }

  wall
}

// A turn is made up of jobs, which take equal shares of its time.
pub type Job = reject(stone: Int) | send_off(stone: Int) | lay | wedge

pub fn Turn.jobs(self) -> List<Job> {
  var jobs = @rejected.map(stone => Job.reject(stone))
  if @replaces is some(stone) { jobs.push(:send_off(stone)) }
  jobs.push(:lay)
  if @move.is_wedged { jobs.push(:wedge) }
  jobs
}

// The first second by which this many of the turn's jobs are done.
pub fn Turn.after_jobs(self, count: Int) -> Int {
  @starts + (count * (@ends - @starts)).ceil_div(@jobs().size)
}
