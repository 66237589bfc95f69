// Which stones grip which. When a stone rocks, friction drags the stones that it touches, and they
// drag theirs a little less.
import ../wall/stack { Stack }

// How much of a stone's rocking is felt, as a percentage, by itself and at each touch further away.
const felt_percent = [100, 80, 50, 20]

// A stone that can be reached through `touches` contacts, the last of them from the stone `via`.
pub data Neighbour { stone: Int, via: Int, touches: Int }

pub fn Neighbour.percent(self) -> Int { felt_percent[@touches] }

// The neighbours of each stone in the wall, nearest first and beginning with the stone itself.
pub fn neighbours(wall: Stack) -> Map<Int, List<Neighbour>> {
  touching = stones_touching(wall)
  Map.of(touching.keys(), stone => (stone, spread_from(stone, touching)))
}

// A wedge counts as a part of the stone that it's under.
fn stones_touching(wall: Stack) -> Map<Int, List<Int>> {
  var touching = Map.of(wall.pieces, piece => (piece.part.stone, List<Int>()))
  for piece in wall.pieces {
    for below in wall.stones_under(piece) {
      touching.get_or_insert(piece.part.stone, []).push(below)
      touching.get_or_insert(below, []).push(piece.part.stone)
    }
  }

  touching
}

fn spread_from(stone: Int, touching: Map<Int, List<Int>>) -> List<Neighbour> {
  var found: List<Neighbour> = [Neighbour { stone, via: stone, touches: 0 }]
  var next = 0
  while next < found.size and found[next].touches < felt_percent.size - 1 {
    (via, touches) = (found[next].stone, found[next].touches + 1)
    for other in touching.get(via) else [] {
      if not found.any(known => known.stone == other) {
        found.push(Neighbour { stone: other, via, touches })
      }
    }

    next += 1
  }

  found
}
