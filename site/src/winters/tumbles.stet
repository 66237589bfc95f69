// Which stones come down in a tumble, and whose doing it was.
import ../wall/stack { Part, Piece, Stack, are_at_rest, restack, stack_is_at_rest }

// A stone fell because it bore on the stone `after`, or else it was the first to go.
pub data Fall { stone: Int, after: Int? }

// How many microns of the first faller's walk were one stone's doing.
pub data Share { stone: Int, microns: Int }

// The falls are in the order that the stones were laid, so the first is the one that began it.
pub type Tumble {
  pub readonly year: Int,
  pub readonly falls: List<Fall>,
  pub readonly shares: List<Share>,
}
  // Something fell, and some stone is to blame.
  claim not @falls.is_empty() and not @shares.is_empty() and are_ranked(@shares)

// The largest share comes first, and no stone has two.
spec fn are_ranked(shares: [Share]) -> Bool {
  every i, share in shares {
    share.microns > 0 and every earlier in 0..i {
      shares[earlier].microns >= share.microns and shares[earlier].stone != share.stone
    }
  }
}

// `owed` says how far each stone has moved the first to fall.
pub fn Tumble.new(year: Int, wall: Stack, first: Int, owed: [Size]) -> Tumble {
  proved require owed.sum(microns => Int(microns)) > 0
  claim result.year == year and is_collapse_of(wall, first, result.falls)
  claim are_shares_of(owed, result.shares)

  Tumble { year, falls: falls_after(wall, first), shares: shares_of(owed) }
}

// `first` goes first. Every other faller bore on an earlier one, and none falls twice. Nothing
// that's left standing bore on a stone that fell.
pub spec fn is_collapse_of(wall: Stack, first: Int, falls: [Fall]) -> Bool {
  are_brought_down_by(wall, first, falls) and leave_none_hanging(wall, falls)
}

spec fn leave_none_hanging(wall: Stack, falls: [Fall]) -> Bool {
  every piece in wall.pieces {
    every fall in falls {
      if wall.bears_on(piece, fall.stone) { has_fallen(falls, piece.part.stone) }
    }
  }
}

spec fn are_brought_down_by(wall: Stack, first: Int, falls: [Fall]) -> Bool {
  falls.first() == Fall { stone: first, after: none } and every i in 1..falls.size {
    falls[i].after is some(below)
      and (any earlier in 0..i { falls[earlier].stone == below })
      and (every earlier in 0..i { falls[earlier].stone != falls[i].stone })
      and any piece in wall.pieces {
        piece.part.stone == falls[i].stone and wall.bears_on(piece, below)
      }
  }
}

fn falls_after(wall: Stack, first: Int) -> List<Fall> {
  claim is_collapse_of(wall, first, result)

  var falls: List<Fall> = [Fall { stone: first, after: none }]
  while next_fall(wall, falls) is some(fall) {
    invariant are_brought_down_by(wall, first, falls)

    falls.push(fall)
  }

  falls
}

// The lowest stone that's still up, but bears on one that has gone.
fn next_fall(wall: Stack, falls: [Fall]) -> Fall? {
  claim if result is some(fall) {
    fall.after is some(below)
      and has_fallen(falls, below)
      and not has_fallen(falls, fall.stone)
      and any piece in wall.pieces {
        piece.part.stone == fall.stone and wall.bears_on(piece, below)
      }
  }

  claim if result is none { leave_none_hanging(wall, falls) }

  for piece in wall.pieces {
    if has_fallen(falls, piece.part.stone) { continue }
    if wall.stones_under(piece).first_where(below => has_fallen(falls, below)) is some(after) {
      return Fall { stone: piece.part.stone, after }
    }
  }

  none
}

pub fn left_standing(wall: Stack, falls: [Fall]) -> Stack {
  proved require leave_none_hanging(wall, falls)
  claim every part: Part {
    result.has(part) == (wall.has(part) and not has_fallen(falls, part.stone))
  }

  // The stones that survive stay exactly where they were.
  claim every piece in result.pieces {
    any before in wall.pieces {
      piece.part == before.part and piece.outline == before.outline
    }
  }

  var standing = List<Piece>()
  for done, piece in wall.pieces {
    invariant every kept in standing {
      not has_fallen(falls, kept.part.stone) and any i in 0..done { wall.pieces[i] == kept }
    }

    invariant every i in 0..done {
      has_fallen(falls, wall.pieces[i].part.stone) or standing.has(wall.pieces[i])
    }

    invariant are_at_rest(standing, wall.ground)

    if not has_fallen(falls, piece.part.stone) { standing.push(piece) }
  }

  restack(standing, copy wall.ground)
}

pub fn has_fallen(falls: [Fall], stone: Int) -> Bool {
  claim result == any fall in falls { fall.stone == stone }

  falls.any(fall => fall.stone == stone)
}

pub fn year_of_fall(tumbles: [Tumble], stone: Int) -> Int? {
  claim if result is some(year) {
    any tumble in tumbles { tumble.year == year and has_fallen(tumble.falls, stone) }
  } else {
    every tumble in tumbles { not has_fallen(tumble.falls, stone) }
  }

  tumbles.first_where(tumble => has_fallen(tumble.falls, stone))?.year
}

// Each share is just what its stone owes, and together they come to all that's owed.
pub spec fn are_shares_of(owed: [Size], shares: [Share]) -> Bool {
  shares.sum(share => share.microns) == owed.sum(microns => Int(microns))
    and (every share in shares {
      0 <= share.stone < owed.size and share.microns == owed[share.stone]
    })
    and every stone, microns in owed { microns == 0 or shares.has(Share { stone, microns }) }
}

fn shares_of(owed: [Size]) -> List<Share> {
  claim are_shares_of(owed, result) and are_ranked(result)

  var shares = List<Share>()
  for stone, microns in owed {
    invariant are_shares_of(owed[..stone], shares) and every share in shares { share.microns > 0 }
    invariant every i, share in shares {
      every earlier in 0..i { shares[earlier].stone != share.stone }
    }

    if microns > 0 { shares.push(Share { stone, microns }) }
  }

  shares.sort_by(share => -share.microns)
  shares
}
