// How a waller chooses stones. Both go by the same method, and differ only in how much they care.
import ../wall/outline { Outline }
import ../wall/resting { daylight_under, rest_on }
import ../wall/stack { Stack, level_ground }
import ../wall/wedges { Seating }
import ./heap { Heap }
import ./moves { Move, Turn, courses, wall_end, wall_start }
import ./stones { Kind, Stone }

const course_mm = 148

// A waller won't lay a stone that slopes by more than this many in 100.
const steepest_laid_percent = 25

// A waller tries up to `patience` stones, stops at one whose fault is within `standard`, and wedges
// a stone with more than `wedges_over` millimetres of daylight.
pub table Temper | patience: Int | standard: Int | wedges_over: Int | rushes: Int {
  careful        | 3             | 22            | 9                | 0
  brisk          | 2             | 32            | 13               | 2
}

// The columns of a course that have yet to be filled. Courses run left and right by turns.
type Gap { course: Int, from: Int, to: Int }

fn Gap.width(self) -> Int { @to - @from }
fn Gap.runs_right(self) -> Bool { @course % 2 == 0 }

fn Gap.kind(self) -> Kind {
  if @course < courses { :walling } else { :cope }
}

fn Gap.column_for(self, stone: Stone) -> Int {
  if @runs_right() { @from } else { @to - stone.shape.width() }
}

fn Gap.fill(edit self, width: Int) {
  if @runs_right() { @from += width } else { @to -= width }
}

// Builds a whole wall. Tea comes once `before_tea` stones have been laid.
pub fn build(heap: Heap, temper: Temper, before_tea: Int) -> List<Turn> {
  var wall = Stack(level_ground()), taken = Set<Int>(), turns = List<Turn>()
  for course in 0..=courses {
    var gap = Gap { course, from: wall_start, to: wall_end }
    while gap.width() > 10 {
      choices = by_eye(heap.within_reach(taken).map(id => heap.stones[id]), wall, gap)
      if choices.is_empty() {
        // Nothing will sit here, so the waller tries a little further along.
        gap.fill(2)
        continue
      }

      is_rushed = before_tea - temper.rushes <= turns.size < before_tea
      turn = if is_rushed { grab(choices, gap) } else { try_out(choices, heap, wall, gap, temper) }
      turn.move.play(heap.stones, edit wall)
      taken.add(turn.move.stone)
      gap.fill(heap.stones[turn.move.stone].shape.width())
      turns.push(turn)
    }
  }

  turns
}

// The stones that would go in the gap, with the likeliest first.
fn by_eye(in_reach: [Stone], wall: Stack, gap: Gap) -> List<Stone> {
  fitting =
    in_reach.filter(stone => stone.kind == gap.kind() and stone.shape.width() <= gap.width())
  sitting = fitting.filter(stone => sits(stone.shape.at_column(gap.column_for(stone)), wall))
  sitting.sorted_by(stone => {
    off_the_line(stone, wall, gap)
      + 6 * columns_wasted(stone, fitting, gap)
      + (if runs_a_joint(stone, wall, gap) { 25 } else { 0 })
  })
}

fn sits(outline: Outline, wall: Stack) -> Bool {
  rest_on(wall.skyline, outline).outline.slope().abs() <= steepest_laid_percent
}

// How far the stone's top would be from the string line for its course.
fn off_the_line(stone: Stone, wall: Stack, gap: Gap) -> Int {
  if stone.kind == :cope { return 0 }

  seated = rest_on(wall.skyline, stone.shape.at_column(gap.column_for(stone))).outline
  (seated.high_at(seated.middle()) - (gap.course + 1) * course_mm).abs() + seated.slope().abs()
}

// How much of the course would be left that none of the other stones could fill.
fn columns_wasted(stone: Stone, fitting: [Stone], gap: Gap) -> Int {
  left = gap.width() - stone.shape.width()
  if left > 45 { return 0 }

  closers = fitting.filter(other => other.id != stone.id and other.shape.width() <= left)
  left - (closers.map(other => other.shape.width()).max() else 0)
}

// Whether the stone would end over a joint, which breaks the rule of one over two.
fn runs_a_joint(stone: Stone, wall: Stack, gap: Gap) -> Bool {
  end = gap.column_for(stone) + (if gap.runs_right() { stone.shape.width() } else { 0 })
  gap.width() - stone.shape.width() > 10 and wall.uppermost[end - 6] != wall.uppermost[end + 5]
}

// Offers stones up to the wall, both ways up, and keeps the best.
fn try_out(choices: [Stone], heap: Heap, wall: Stack, gap: Gap, temper: Temper) -> Turn {
  var trials = List<(Move, Int)>(), tried = List<Int>()
  for stone in choices.first_items(temper.patience) {
    tried.push(stone.id)
    for is_flipped in [false, true] {
      move = Move { stone: stone.id, column: gap.column_for(stone), is_flipped }
      if sits(move.outline(heap.stones), wall) { trials.push((move, fault(move, heap, wall))) }
    }

    if trials.any(trial => trial.1 <= temper.standard) { break }
  }

  (best, _) = trials.min_by(trial => trial.1) else panic("there's always a stone to try")
  Turn {
    move: Move { ..best, is_wedged: needs_wedge(best, heap, wall, temper) },
    rejected: tried.filter(id => id != best.stone),
    course: gap.course,
    is_rushed: false,
  }
}

fn fault(move: Move, heap: Heap, wall: Stack) -> Int {
  seated = rest_on(wall.skyline, move.outline(heap.stones)).outline
  daylight_under(wall.skyline, seated).total() + seated.slope().abs()
}

fn needs_wedge(move: Move, heap: Heap, wall: Stack, temper: Temper) -> Bool {
  seating = Seating(wall.skyline, move.outline(heap.stones))
  seating.daylight.total() > temper.wedges_over and seating.usual_wedge() is not none
}

// With the kettle on, a middling stone will do. It isn't tried, turned or wedged.
fn grab(choices: [Stone], gap: Gap) -> Turn {
  stone = choices[choices.size / 3]
  move = Move { stone: stone.id, column: gap.column_for(stone) }
  Turn { move, rejected: [], course: gap.course, is_rushed: true }
}
