// A wall's statistics, counted from the footage at the moment that's on the screen.
import ../replay/building { jobs_done }
import ../replay/footage { Footage, tumble_starts }
import ../replay/ticks { year_of }
import ../units { kilograms }
import ../wall/stack { Piece }
import ../winters/tumbles { Tumble }

pub data Figures {
  standing: Int,
  lost: Int,
  stone_years: Int,
  rejected: Int,
  wedges: Int,
  standing_kg: Int,
  belly_mm: Int,
}

pub fn figures_at(feed: Footage, tick: Int) -> Figures {
  claim result.stone_years == toll_of(feed.tumbles_by(tick), year_of(tick))

  (wall, tumbles) = (feed.unheaved_wall_at(tick), feed.tumbles_by(tick))
  Figures {
    standing: wall.stone_count(),
    lost: tumbles.sum(tumble => Int(tumble.falls.size)),
    stone_years: tumbles.sum(tumble => stone_years_of(tumble, year_of(tick))),
    rejected: jobs_done(feed.future, tick).count(job => job is :reject(_)),
    wedges: wall.pieces.size - wall.stone_count(),
    standing_kg: kilograms(wall.pieces.sum(piece => piece.outline.grams())),
    belly_mm: belly_of(feed, wall.pieces, tick),
  }
}

// A fallen stone costs one stone-year for the year in which it fell, and one for each year since.
fn stone_years_of(tumble: Tumble, year: Int) -> Int { tumble.falls.size * (year - tumble.year + 1) }

pub spec fn toll_of(tumbles: [Tumble], year: Int) -> Int {
  tumbles.sum(tumble => tumble.falls.size * (year - tumble.year + 1))
}

pub fn Figures.percent_standing(self) -> Int {
  if @lost == 0 { 100 } else { @standing * 100 / (@standing + @lost) }
}

// The furthest that any standing stone is out in each spring, just before any can fall.
pub fn bellies(feed: Footage) -> List<Int> {
  List.filled_by(feed.future.century.weather.size, index => {
    belly_of(feed, feed.future.century.walls[index].pieces, tumble_starts(index + 1))
  })
}

fn belly_of(feed: Footage, standing: [Piece], tick: Int) -> Int {
  standing.map(piece => feed.tally_at(piece.part.stone, tick).moved_mm()).max() else 0
}
