// Following a tumble back to the stone that caused it. Every step is read from the century's
// records.
import ../winters/century { Century }
import ../winters/creep { nudges }
import ../winters/tumbles { Tumble }
import ../winters/grip

// `fallers` runs back from one fallen stone to the first that fell, each having borne on the next.
// `draggers` goes on from there through touching stones, and ends at the culprit. It's empty if the
// first to fall is itself the culprit.
pub data Trail { fallers: List<Int>, draggers: List<Int> }

// The stone whose rocking did most to walk the first faller out.
pub fn culprit(tumble: Tumble) -> Int {
  claim any accused in tumble.shares {
    accused.stone == result
      and every other in tumble.shares { 0 < other.microns <= accused.microns }
  }

  tumble.shares[0].stone
}

pub fn percent_share(tumble: Tumble, stone: Int) -> Int {
  spec whole = tumble.shares.sum(share => share.microns)
  claim 0 <= result <= 100
  claim every share in tumble.shares {
    if share.stone == stone { result == share.microns * 100 / whole }
  }

  own = tumble.shares.sum(share => if share.stone == stone { share.microns } else { 0 })
  own * 100 / tumble.shares.sum(share => share.microns)
}

pub fn trail(century: Century, tumble: Tumble) -> Trail {
  chains = tumble.falls.map(fall => fallers_from(tumble, fall.stone))
  longest = chains.max_by(chain => chain.size) else panic("a tumble has a fall")
  Trail { fallers: longest, draggers: draggers(century, tumble) }
}

fn fallers_from(tumble: Tumble, stone: Int) -> List<Int> {
  fall = tumble.falls.first_where(other => other.stone == stone) else panic("it fell")
  after = fall.after else return [stone]
  [stone] + fallers_from(tumble, after)
}

// The culprit may have gone in an earlier tumble, so this looks back for the last winter in which
// it had a grip.
fn draggers(century: Century, tumble: Tumble) -> List<Int> {
  first = tumble.falls[0].stone
  for year in reverse 0..tumble.year {
    neighbours = grip.neighbours(century.walls[year].value)
    return path_to(culprit(tumble), neighbours.get(first) else continue) else continue
  }

  panic("only a neighbour can have a share")
}

fn path_to(stone: Int, neighbours: [grip.Neighbour]) -> List<Int>? {
  near = try neighbours.first_where(other => other.stone == stone)
  if near.touches == 0 { return some([]) }
  (try path_to(near.via, neighbours)) + [stone]
}

// The winter in which the culprit moved the first faller furthest, up to and including the tumble's
// year. A tie goes to the earliest.
pub fn worst_winter(century: Century, tumble: Tumble) -> Int {
  claim 1 <= result <= tumble.year
  claim every year in 1..=tumble.year {
    harm_in(century, tumble, year) <= harm_in(century, tumble, result)
  }

  claim every year in 1..result {
    harm_in(century, tumble, year) < harm_in(century, tumble, result)
  }

  harm = List.filled_by(tumble.year, i => harm_in(century, tumble, i + 1))
  1 + (harm.find_max_by(microns => microns) else panic("there has been a winter"))
}

// How many microns the culprit moved the first faller in one winter, by frost and sheep together.
fn harm_in(century: Century, tumble: Tumble, year: Int) -> Int {
  (first, accused, wall) = (tumble.falls[0].stone, culprit(tumble), century.walls[year - 1].value)
  nudges(wall, grip.neighbours(wall), century.weather[year - 1], century.tallies[0].size)
    .filter(nudge => nudge.stone == first and nudge.rocker == accused)
    .sum(nudge => Int(nudge.by_frost) + nudge.by_sheep)
}
