// A wall's statistics, counted from the footage at the moment that's on the screen.
import ../replay/building { jobs_done }
import ../replay/footage { Footage }
import ../replay/ticks { Season, full_time }

pub data Figures {
  standing: Int,
  lost: Int,
  rejected: Int,
  wedges: Int,
  standing_kg: Int,
  belly_mm: Int,
}

pub fn figures_at(feed: Footage, tick: Int) -> Figures {
  wall = feed.unheaved_wall_at(tick)
  Figures {
    standing: wall.stone_count(),
    lost: feed.tumbles_by(tick).sum(tumble => Int(tumble.falls.size)),
    rejected: jobs_done(feed.future, tick).count(job => job is :reject(_)),
    wedges: wall.pieces.size - wall.stone_count(),
    standing_kg: kilograms(wall.pieces.sum(piece => piece.outline.grams())),
    belly_mm: wall.pieces.map(piece => feed.tally_at(piece.part.stone, tick).moved() / 1000).max()
      else 0,
  }
}

pub fn kilograms(grams: Int) -> Int { (grams + 500) / 1000 }

pub fn Figures.percent_standing(self) -> Int {
  if @lost == 0 { 100 } else { @standing * 100 / (@standing + @lost) }
}

// The side whose wall has more of itself standing at full time, or failing that the smaller belly.
pub fn winner(feeds: [Footage]) -> Int? {
  marks = feeds.map(feed => {
    last = figures_at(feed, full_time)
    (last.percent_standing(), -last.belly_mm)
  })

  if marks[0] == marks[1] { return none }
  if marks[0] > marks[1] { 0 } else { 1 }
}

// The furthest that any standing stone is out in each spring, just before any can fall.
pub fn bellies(feed: Footage) -> List<Int> {
  List.filled_by(feed.future.century.weather.size, index => {
    pieces = feed.future.century.walls[index].pieces
    moved =
      pieces.map(piece => feed.tally_at(piece.part.stone, Season.spring.starts(index + 1)).moved())
    (moved.max() else 0) / 1000
  })
}

// The column in which the wall is next to give way, or else did last, or else bulges most.
pub fn trouble_column(feed: Footage, tick: Int) -> Int {
  tumbles = feed.future.century.tumbles
  next =
    tumbles.find_where(tumble => tick < Season.spring.ends(tumble.year)) else (tumbles.size - 1)
  first_to_fall = tumbles.get(next)?.falls[0].stone
  worst = feed.future.turns.max_by(
    turn => (first_to_fall == turn.move.stone, feed.tally_at(turn.move.stone, full_time).moved())
  )?.move
  worst?.outline(feed.heap.stones).middle() else 0
}
