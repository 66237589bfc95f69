// Stones that have been laid one after another on the ground. Walls, heaps and rubble are all
// stacks, and `lay` is the only way to put a stone in one.
import ./outline { Outline, column_mm }
import ./resting { Daylight, daylight_under, is_at_rest_on, rest_on }

pub const field_columns = 400
pub const field_mm = field_columns * column_mm

// A point at which a piece bears on the piece with the index `on`, or on the ground if that's none.
pub data Contact { column: Int, on: Int? }

// A stone, or the wedge beneath it.
pub data Part { stone: Int, is_wedge: Bool = false }

pub data Piece { part: Part, outline: Outline, left: Contact, right: Contact, daylight: Daylight }

pub type Stack {
  pub readonly ground: List<Int>,
  pub readonly pieces: List<Piece>,

  // The height of whatever is uppermost in each column, and which piece that is.
  pub readonly skyline: List<Int>,
  pub readonly uppermost: List<Int?>,
}
  // No two pieces overlap, and none is sunk in the ground.
  claim every later in 0..@pieces.size {
    every earlier in 0..later {
      @pieces[later].outline.is_clear_above(@pieces[earlier].outline)
    }
  }
  claim every piece in @pieces { lies_between(piece.outline, @ground, @skyline) }
  // No piece hangs. Each touches something beneath it on both sides of its centre of gravity.
  claim every index in 0..@pieces.size { is_supported(@pieces, index, @ground) }
  claim @skyline.size == @ground.size and @uppermost.size == @ground.size
  claim every column in 0..@ground.size { 0 <= @ground[column] <= @skyline[column] }
  claim every column in 0..@ground.size {
    is_surface(@pieces, @pieces.size, @ground, column, @uppermost[column], @skyline[column])
  }

spec fn lies_between(outline: Outline, floor: [Int], ceiling: [Int]) -> Bool {
  0 <= outline.left
    and outline.right() <= floor.size
    and floor.size == ceiling.size
    and every column in outline.left..outline.right() {
      floor[column] <= outline.low_at(column) and outline.high_at(column) <= ceiling[column]
    }
}

spec fn is_supported(pieces: [Piece], index: Int, ground: [Int]) -> Bool {
  require 0 <= index < pieces.size

  Piece { outline, left, right, .. } = pieces[index]
  outline.left <= left.column <= outline.balance() < right.column < outline.right()
    and is_surface(pieces, index, ground, left.column, left.on, outline.low_at(left.column))
    and is_surface(pieces, index, ground, right.column, right.on, outline.low_at(right.column))
}

// Whether `on` is the ground or one of the first `count` pieces, and has its top at just this
// point.
spec fn is_surface(
  pieces: [Piece],
  count: Int,
  ground: [Int],
  column: Int,
  on: Int?,
  height: Int,
) -> Bool {
  index = on else return 0 <= column < ground.size and ground[column] == height
  0 <= index < count <= pieces.size
    and pieces[index].outline.covers(column)
    and pieces[index].outline.high_at(column) == height
}

pub fn Stack.new(take ground: List<Int>) -> Stack {
  proved require every height in ground { height >= 0 }
  claim result.pieces.is_empty() and result.ground == ground

  Stack { skyline: ground, uppermost: List.filled(ground.size, none), pieces: [], ground }
}

pub fn level_ground() -> List<Int> { List.filled(field_columns, 0) }

// Lowers a piece onto the stack in the columns that its outline has.
pub fn Stack.lay(edit self, part: Part, outline: Outline) {
  require 0 <= outline.left and outline.right() <= @ground.size
  claim @ground == old @ground and @pieces.size == old @pieces.size + 1
  claim @pieces[..old @pieces.size] == old @pieces
  claim @pieces[old @pieces.size].part == part
  claim @pieces[old @pieces.size].outline.left == outline.left
  claim @pieces[old @pieces.size].outline.thickness == outline.thickness
  claim if is_at_rest_on(old @skyline, outline) { @pieces[old @pieces.size].outline == outline }

  rest = rest_on(@skyline, outline)
  left = Contact { column: rest.left, on: @uppermost[rest.left] }
  right = Contact { column: rest.right, on: @uppermost[rest.right] }
  daylight = daylight_under(@skyline, rest.outline)
  cover(edit @skyline, edit @uppermost, rest.outline, @pieces.size)
  @pieces.push(Piece { part, outline: rest.outline, left, right, daylight })
}

fn cover(edit skyline: [Int], edit uppermost: [Int?], outline: Outline, index: Int) {
  require 0 <= outline.left and outline.right() <= skyline.size and uppermost.size == skyline.size
  claim every column in 0..skyline.size {
    if outline.covers(column) {
      skyline[column] == outline.high_at(column) and uppermost[column] == index
    } else {
      skyline[column] == old skyline[column] and uppermost[column] == old uppermost[column]
    }
  }

  for column in outline.left..outline.right() {
    skyline[column] = outline.high_at(column)
    uppermost[column] = index
  }
}

// The stack as it was when it had just its first `count` pieces.
pub fn Stack.up_to(self, count: Int) -> Stack {
  require 0 <= count <= @pieces.size
  claim result.ground == @ground and result.pieces == @pieces[..count]

  var skyline = @ground, uppermost: List<Int?> = List.filled(@ground.size, none)
  for index in 0..count {
    cover(edit skyline, edit uppermost, @pieces[index].outline, index)
  }

  Stack { ground: @ground, pieces: @pieces[..count].list(), skyline, uppermost }
}

// The same pieces in the same order and columns, as they settle on other ground. A piece can touch
// in more than two columns, so even one that doesn't move may be given other contacts.
pub fn restack(pieces: [Piece], take ground: List<Int>) -> Stack {
  proved require every height in ground { height >= 0 }
  claim result.ground == old ground and are_same_pieces(result.pieces, pieces)

  // Nothing moves unless its support has.
  claim if are_at_rest(pieces, old ground) {
    every i in 0..pieces.size { result.pieces[i].outline == pieces[i].outline }
  }

  var stack = Stack(ground)
  for done, piece in pieces {
    invariant stack.ground == old ground and are_same_pieces(stack.pieces, pieces[..done])
    invariant if are_at_rest(pieces, old ground) {
      every i in 0..done { stack.pieces[i].outline == pieces[i].outline }
    }

    prove if are_at_rest(pieces, old ground) { is_at_rest_on(stack.skyline, piece.outline) } by {
      next_is_at_rest(stack, pieces)
    }

    stack.lay(piece.part, piece.outline)
  }

  stack
}

// The same stones and wedges, in the same order and the same columns, and each as thick as it was.
pub spec fn are_same_pieces(these: [Piece], those: [Piece]) -> Bool {
  these.size == those.size and every i in 0..these.size {
    these[i].part == those[i].part
      and these[i].outline.left == those[i].outline.left
      and these[i].outline.thickness == those[i].outline.thickness
  }
}

// Whether each piece is clear of the ground and the pieces before it, and touches one of them at
// each of its contacts.
pub spec fn are_at_rest(pieces: [Piece], ground: [Int]) -> Bool {
  every index, piece in pieces {
    0
        <= piece.outline.left
        <= piece.left.column
        <= piece.outline.balance()
        < piece.right.column
        < piece.outline.right()
        <= ground.size
      and (every column in piece.outline.left..piece.outline.right() {
        ground[column] <= piece.outline.low_at(column)
      })
      and (every earlier in 0..index { piece.outline.is_clear_above(pieces[earlier].outline) })
      and is_touched(pieces, index, ground, piece.left.column)
      and is_touched(pieces, index, ground, piece.right.column)
  }
}

spec fn is_touched(pieces: [Piece], index: Int, ground: [Int], column: Int) -> Bool {
  require 0 <= index < pieces.size
    and 0 <= column < ground.size
    and pieces[index].outline.covers(column)

  height = pieces[index].outline.low_at(column)
  ground[column] == height or any earlier in 0..index {
    pieces[earlier].outline.covers(column) and pieces[earlier].outline.high_at(column) == height
  }
}

// So a wall that's restacked on its own ground doesn't move at all.
pub proof fn stack_is_at_rest(stack: Stack) { claim are_at_rest(stack.pieces, stack.ground) }

proof fn next_is_at_rest(stack: Stack, pieces: [Piece]) {
  require stack.pieces.size < pieces.size and are_at_rest(pieces, stack.ground)
  require every i in 0..stack.pieces.size { stack.pieces[i].outline == pieces[i].outline }
  claim is_at_rest_on(stack.skyline, pieces[stack.pieces.size].outline)
}

pub spec fn Stack.has(self, part: Part) -> Bool {
  any piece in @pieces { piece.part == part }
}

pub fn Stack.index_of(self, stone: Int) -> Int? {
  @pieces.find_where(piece => piece.part == Part { stone })
}

pub fn Stack.stone_count(self) -> Int { @pieces.count(piece => not piece.part.is_wedge) }

// Whether either of a piece's contacts is on this stone, or on its wedge.
pub spec fn Stack.bears_on(self, piece: Piece, stone: Int) -> Bool {
  (piece.left.on is some(i) and 0 <= i < @pieces.size and @pieces[i].part.stone == stone)
    or (piece.right.on is some(j) and 0 <= j < @pieces.size and @pieces[j].part.stone == stone)
}

// The other stones that a piece bears on.
pub fn Stack.stones_under(self, piece: Piece) -> List<Int> {
  claim every stone: Int {
    result.has(stone) == (stone != piece.part.stone and @bears_on(piece, stone))
  }

  stones = [piece.left, piece.right].filter_map(contact => some(@pieces[try contact.on].part.stone))
  stones.filter(stone => stone != piece.part.stone)
}

pub fn Stack.has_wedge_under(self, stone: Int) -> Bool {
  @pieces.any(piece => piece.part == Part { stone, is_wedge: true })
}
