// The heap that's tipped out for a waller. Both wallers are given the same one.
import random { Rng }
import ../wall/outline { Outline }
import ../wall/resting { rest_on }
import ../wall/stack { Part, Piece, Stack, field_columns, level_ground }
import ./nicknames
import ./stones { Kind, Stone, dig_up }

const walling_rows = 3
const stones_in_row = 29
const copes = 21
const benched_walling = 17
const benched_copes = 4

// A stone's id is its position in `stones`. Each stone is in one of the rows, which lie one in
// front of another, or else on the substitutes' bench.
pub data Heap { stones: List<Stone> = [], rows: List<Stack> = [], bench: List<Int> = [] }

pub fn tip_out(seed: Int) -> Heap {
  var rng = random.stream(seed, 0), heap = Heap {}
  names = nicknames.shuffled(edit rng)
  for _ in 0..walling_rows {
    dug = heap.dig(edit rng, :walling, stones_in_row, names)
    heap.rows.push(mound(edit rng, dug))
  }

  heap.rows.push(line_up(heap.dig(edit rng, :cope, copes, names)))
  spares = heap.dig(edit rng, :walling, benched_walling, names)
    + heap.dig(edit rng, :cope, benched_copes, names)
  heap.bench = spares.map(stone => stone.id)
  heap
}

fn Heap.dig(edit self, edit rng: Rng, kind: Kind, count: Int, names: [Text]) -> List<Stone> {
  first = @stones.size
  for id in first..first + count { @stones.push(dig_up(edit rng, id, kind, names[id])) }
  @stones[first..].list()
}

// Each stone rolls to the best of a few places, which makes a low mound.
fn mound(edit rng: Rng, stones: [Stone]) -> Stack {
  var row = Stack(level_ground())
  for stone in stones {
    room = field_columns - stone.shape.width() - 16
    places = List.filled_by(40, _ => stone.shape.at_column(8 + rng.below(room)))
    place = places.min_by(tried => restlessness(rest_on(row.skyline, tried).outline))
      else panic("there are places")
    row.lay(Part { stone: stone.id }, place)
  }

  row
}

fn restlessness(outline: Outline) -> Int {
  outline.middle_height() + 5 * outline.slope().abs() + (outline.middle() - field_columns / 2).abs()
}

fn line_up(stones: [Stone]) -> Stack {
  var row = Stack(level_ground())
  var column = (field_columns - stones.sum(stone => stone.shape.width())) / 2
  for stone in stones {
    row.lay(Part { stone: stone.id }, stone.shape.at_column(column))
    column += stone.shape.width()
  }

  row
}

// The stones that have nothing over them once those in `taken` have gone. Lifting one of these
// can't leave another hanging.
pub fn Heap.within_reach(self, taken: Set<Int>) -> List<Int> {
  var found = List<Int>()
  for row in @rows {
    for i, piece in row.pieces {
      if taken.has(piece.part.stone) { continue }
      is_buried = row.pieces[i + 1..].any(
        later => shares_columns(piece, later) and not taken.has(later.part.stone)
      )
      if not is_buried { found.push(piece.part.stone) }
    }
  }

  found
}

fn shares_columns(a: Piece, b: Piece) -> Bool {
  a.outline.left < b.outline.right() and b.outline.left < a.outline.right()
}
