// A wall's statistics, counted from the footage at the moment that's on the screen.
import ../replay/building { jobs_done }
import ../replay/footage { Footage }
import ../replay/ticks { Season, full_time, year_of }
import ../winters/tumbles { Tumble }

pub data Figures {
  standing: Int,
  lost: Int,
  stone_years: Int,
  rejected: Int,
  wedges: Int,
  standing_kg: Int,
  belly_mm: Int,
}

pub fn figures_at(feed: Footage, tick: Int) -> Figures {
  claim result.stone_years == toll_of(feed.tumbles_by(tick), year_of(tick))

  (wall, tumbles) = (feed.unheaved_wall_at(tick), feed.tumbles_by(tick))
  Figures {
    standing: wall.stone_count(),
    lost: tumbles.sum(tumble => Int(tumble.falls.size)),
    stone_years: tumbles.sum(tumble => stone_years_of(tumble, year_of(tick))),
    rejected: jobs_done(feed.future, tick).count(job => job is :reject(_)),
    wedges: wall.pieces.size - wall.stone_count(),
    standing_kg: kilograms(wall.pieces.sum(piece => piece.outline.grams())),
    belly_mm: wall.pieces.map(piece => feed.tally_at(piece.part.stone, tick).moved() / 1000).max()
      else 0,
  }
}

// A fallen stone costs one stone-year for the year in which it fell, and one for each year since.
fn stone_years_of(tumble: Tumble, year: Int) -> Int { tumble.falls.size * (year - tumble.year + 1) }

pub spec fn toll_of(tumbles: [Tumble], year: Int) -> Int {
  tumbles.sum(tumble => tumble.falls.size * (year - tumble.year + 1))
}

pub fn kilograms(grams: Int) -> Int { (grams + 500) / 1000 }

pub fn Figures.percent_standing(self) -> Int {
  if @lost == 0 { 100 } else { @standing * 100 / (@standing + @lost) }
}

// The side whose wall has lost fewer stone-years at full time. Failing that it's the one with more
// of itself standing, and then the one with the smaller belly.
pub fn winner(feeds: [Footage]) -> Int? {
  spec left = figures_at(feeds[0], full_time)
  spec right = figures_at(feeds[1], full_time)
  claim (result == 0) == beats(left, right) and (result == 1) == beats(right, left)
  claim result is none or result == 0 or result == 1

  // A wall that has lost more stone-years never wins, or even draws.
  claim if left.stone_years > right.stone_years { result == 1 }
  claim if right.stone_years > left.stone_years { result == 0 }

  marks = feeds.map(feed => {
    last = figures_at(feed, full_time)
    (-last.stone_years, last.percent_standing(), -last.belly_mm)
  })

  if marks[0] == marks[1] { return none }
  if marks[0] > marks[1] { 0 } else { 1 }
}

pub spec fn beats(wall: Figures, other: Figures) -> Bool {
  if wall.stone_years != other.stone_years { return wall.stone_years < other.stone_years }
  if wall.percent_standing() != other.percent_standing() {
    return wall.percent_standing() > other.percent_standing()
  }

  wall.belly_mm < other.belly_mm
}

// The first figures on which two walls differ, of those that decide a match. `wall`'s comes first.
pub fn deciding_figures(wall: Figures, other: Figures) -> Text {
  if wall.stone_years != other.stone_years {
    return "by {wall.stone_years.with_noun("stone-year")} lost to {other.stone_years.with_commas()}"
  }

  if wall.percent_standing() != other.percent_standing() { return standing_figures(wall, other) }
  if wall.belly_mm != other.belly_mm {
    return "on belly difference, {wall.belly_mm} mm to {other.belly_mm}"
  }

  "level on {wall.stone_years.with_noun("stone-year")} lost, {wall.percent_standing()}% standing and {wall.belly_mm} mm of belly"
}

pub fn standing_figures(wall: Figures, other: Figures) -> Text {
  "with {wall.percent_standing()}% standing to {other.percent_standing()}%"
}

// The furthest that any standing stone is out in each spring, just before any can fall.
pub fn bellies(feed: Footage) -> List<Int> {
  List.filled_by(feed.future.century.weather.size, index => {
    pieces = feed.future.century.walls[index].pieces
    moved =
      pieces.map(piece => feed.tally_at(piece.part.stone, Season.spring.starts(index + 1)).moved())
    (moved.max() else 0) / 1000
  })
}

// The column in which any of these walls is next to give way, or else did last, or else bulges
// most.
pub fn trouble_column(feeds: [Footage], tick: Int) -> Int {
  var breaches = List<(Int, Int)>()
  for feed in feeds {
    for tumble in feed.future.century.tumbles {
      turn = feed.future.turn_of(tumble.falls[0].stone) else panic("a stone that falls was laid")
      breaches.push((Season.spring.ends(tumble.year), turn.move.outline(feed.heap.stones).middle()))
    }
  }

  breaches.sort_by(((ends, _)) => ends)
  next = breaches.find_where(((ends, _)) => tick < ends) else (breaches.size - 1)
  if breaches.get(next) is some((_, column)) { return column }

  var bulges = List<(Int, Int)>()
  for feed in feeds {
    for piece in feed.future.built().pieces {
      if piece.part.is_wedge { continue }
      bulges.push((feed.tally_at(piece.part.stone, full_time).moved(), piece.outline.middle()))
    }
  }

  (_, column) = bulges.max() else panic("a wall has stones")
  column
}
