// How weight runs down through a stack's contact points.
import ./stack { Contact, Piece, Stack }

// The weight that a piece passes down through one of its contacts.
pub data Load { piece: Int, contact: Contact, grams: Int }

pub fn Load.grams_to_ground(self) -> Int {
  if @contact.on is none { @grams } else { 0 }
}

// The loads in the whole stack, from the top down.
pub fn all_loads(stack: Stack) -> List<Load> {
  claim result.sum(load => load.grams_to_ground())
    == stack.pieces.sum(piece => piece.outline.grams())

  pass_down(stack, stack.pieces.map(piece => piece.outline.grams()))
}

// Where the weight on one piece goes, including its own.
pub fn loads_through(stack: Stack, index: Int) -> List<Load> {
  var weights = List.filled(stack.pieces.size, 0)
  weights[index] = grams_through(all_loads(stack), index)
  pass_down(stack, weights).filter(load => load.grams > 0)
}

pub fn grams_through(loads: [Load], index: Int) -> Int {
  loads.sum(load => if load.piece == index { load.grams } else { 0 })
}

fn pass_down(stack: Stack, weights: [Int]) -> List<Load> {
  require weights.size == stack.pieces.size

  // Every gram reaches the ground, and none is made up on the way.
  claim result.sum(load => load.grams_to_ground()) == weights.sum()

  var waiting = weights.list(), loads = List<Load>()
  loop {
    invariant waiting.size <= stack.pieces.size
    invariant waiting.sum() + loads.sum(load => load.grams_to_ground()) == weights.sum()

    grams = waiting.pop() else return loads
    index = waiting.size
    piece = stack.pieces[index]
    on_left = left_share(piece, grams)
    pass_on(Load { piece: index, contact: piece.left, grams: on_left }, edit waiting, edit loads)
    pass_on(
      Load { piece: index, contact: piece.right, grams: grams - on_left },
      edit waiting,
      edit loads,
    )
  }
}

fn pass_on(load: Load, edit waiting: List<Int>, edit loads: List<Load>) {
  if load.contact.on is some(below) { waiting[below] += load.grams }
  loads.push(load)
}

// The part of an amount that a piece's left contact takes. By the law of the lever, the contact
// that's nearer the centre of gravity takes more.
pub fn left_share(piece: Piece, amount: Int) -> Int {
  right_arm = 2 * (piece.right.column - piece.outline.balance()) - 1
  amount * right_arm / (2 * (piece.right.column - piece.left.column))
}
