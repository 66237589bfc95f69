// The viewer's one substitution. A single move is changed, every other stone is laid where it was
// laid before, and the new wall goes through the same winters.
import ../afternoon/heap { Heap }
import ../afternoon/moves { Move, Turn, wall_from }
import ../wall/wedges { Seating }
import ./fixture { Fixture, Future, Waller, play_out }

// A substitution is refused if it leaves any stone sloping by more than this many in 100.
const steepest_allowed_percent = 45

pub type Change = flip | wedge | swap(stone: Int)
pub data Substitution { waller: Waller, stone: Int, change: Change }

pub table Refusal | reason: Str {
  not_in_wall     | "It isn't in the wall."
  already_wedged  | "It has a wedge already."
  too_tight       | "It sits too tight for a wedge."
  lost_in_gap     | "A wedge would be lost in the gap."
  wont_sit        | "The wall wouldn't sit together afterwards."
}

// This starts from the fixture's own wall every time, so substitutions can't be piled up.
pub fn substitute(game: Fixture, substitution: Substitution) -> Future {
  spec original = game.future_of(substitution.waller)
  claim if succeeds { result.comes_from(game.heap.value, game.weather) }
  claim if succeeds {
    result.waller == substitution.waller
      and is_only_difference(substitution, original.turns, result.turns)
  }

  play_out(game.heap, game.weather, substitution.waller, amended_turns(game, substitution))
}

// The turn that laid the chosen stone has the chosen change, and every other turn is as it was.
spec fn is_only_difference(substitution: Substitution, before: [Turn], after: [Turn]) -> Bool {
  after.size == before.size and any changed in 0..before.size {
    before[changed].move.stone == substitution.stone
      and is_made(substitution.change, before[changed], after[changed])
      and every i in 0..before.size { i == changed or after[i] == before[i] }
  }
}

spec fn is_made(change: Change, before: Turn, after: Turn) -> Bool {
  (was, now) = (before.move, after.move)
  is_same_stone =
    now.stone == was.stone and now.column == was.column and after.replaces == before.replaces
  after == Turn { ..before, move: now, is_substitution: true, replaces: after.replaces }
    and match change {
      :flip => is_same_stone and now.is_flipped != was.is_flipped and now.is_wedged == was.is_wedged
      :wedge =>
        is_same_stone and now.is_flipped == was.is_flipped and now.is_wedged and not was.is_wedged
      :swap(spare) =>
        now.stone == spare and after.replaces == was.stone and now.is_wedged == was.is_wedged
    }
}

// Why the substitution can't be made, if it can't.
pub fn refusal(game: Fixture, substitution: Substitution) -> Refusal? {
  _ = amended_turns(game, substitution) catch why { return why }
  none
}

pub fn amended_turns(game: Fixture, substitution: Substitution) -> List<Turn> {
  // Any other substitute might be too wide, or be in the wall already.
  require changes_for(game.heap, substitution.stone).has(substitution.change)
  claim if succeeds {
    is_only_difference(substitution, game.future_of(substitution.waller).turns, result)
  }

  original = game.future_of(substitution.waller)
  var turns = original.turns
  index =
    turns.find_where(turn => turn.move.stone == substitution.stone) else fail Refusal.not_in_wall
  if substitution.change == :wedge {
    if turns[index].move.is_wedged { fail Refusal.already_wedged }
    if why_no_room(game.heap, turns, index) is some(why) { fail why }
  }

  turns[index] = amended(game.heap, original.turns, index, substitution.change)
  if sits_together(game.heap, turns) { return turns }

  // The way up that suits a substitute may not suit the stones above it.
  if substitution.change is :swap(_) {
    turns[index].move.is_flipped = not turns[index].move.is_flipped
    if sits_together(game.heap, turns) { return turns }
  }

  fail Refusal.wont_sit
}

fn amended(heap: Heap, turns: [Turn], index: Int, change: Change) -> Turn {
  turn = Turn { ..turns[index], is_substitution: true }
  match change {
    :flip => Turn { ..turn, move: Move { ..turn.move, is_flipped: not turn.move.is_flipped } }
    :wedge => Turn { ..turn, move: Move { ..turn.move, is_wedged: true } }
    :swap(stone) => Turn {
      ..turn,
      move: swapped(heap, turns[..index], turn.move, stone),
      replaces: turn.move.stone,
    }
  }
}

// A substitute goes in the middle of the gap, whichever way up it sits better.
fn swapped(heap: Heap, earlier: [Turn], move: Move, stone: Int) -> Move {
  spec gap = heap.stones[move.stone].shape.width()
  spec width = heap.stones[stone].shape.width()
  claim result.stone == stone and result.is_wedged == move.is_wedged
  claim if width <= gap {
    move.column <= result.column and result.column + width <= move.column + gap
  }

  floor = wall_from(heap.stones, earlier).skyline
  slack = heap.stones[move.stone].shape.width() - heap.stones[stone].shape.width()
  ways = [false, true].map(is_flipped => Move {
    ..move,
    stone,
    column: move.column + slack / 2,
    is_flipped,
  })

  best = ways.min_by(way => Seating(floor, way.outline(heap.stones)).daylight.total())
  best else panic("there are two ways up")
}

// Why no wedge would go under a turn's stone, if none would.
fn why_no_room(heap: Heap, turns: [Turn], index: Int) -> Refusal? {
  floor = wall_from(heap.stones, turns[..index]).skyline
  seating = Seating(floor, turns[index].move.outline(heap.stones))
  if seating.takes_a_wedge() { return none }
  if seating.is_tight() { :too_tight } else { :lost_in_gap }
}

fn sits_together(heap: Heap, turns: [Turn]) -> Bool {
  wall_from(heap.stones, turns).pieces
    .all(piece => piece.part.is_wedge or piece.outline.slope().abs() <= steepest_allowed_percent)
}

// The three stones on the bench that would best fill this one's gap.
pub fn understudies(heap: Heap, stone: Int) -> List<Int> {
  claim every spare in result { heap.bench.has(spare) }

  (kind, shape) = (heap.stones[stone].kind, heap.stones[stone].shape)
  fitting = heap.bench.filter(
    id => heap.stones[id].kind == kind and heap.stones[id].shape.width() <= shape.width()
  )
  closest = fitting.sorted_by(id => {
    spare = heap.stones[id].shape
    4 * (shape.width() - spare.width())
      + (shape.middle_thickness() - spare.middle_thickness()).abs()
  })

  closest.first_items(3).list()
}

pub fn changes_for(heap: Heap, stone: Int) -> List<Change> {
  [Change.flip, Change.wedge].list() + understudies(heap, stone).map(id => Change.swap(id))
}

pub fn Substitution.summary(self, heap: Heap) -> Text {
  name = heap.stones[@stone].name
  match @change {
    :flip => "{name} flipped"
    :wedge => "{name} wedged"
    :swap(stone) => "{heap.stones[stone].name} on for {name}"
  }
}
