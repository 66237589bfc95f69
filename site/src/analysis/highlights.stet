// The moments that are worth jumping to.
import ../afternoon/clock
import ../replay/footage { Footage, tumble_years }
import ../replay/reel { rush_starts }
import ../replay/ticks { Season, full_time }

pub data Highlight { key label: Text, tick: Int, is_tumble: Bool = false }

pub fn highlights(feeds: [Footage]) -> List<Highlight> {
  hardest = feeds[0].future.century.weather.find_max_by(winter => winter.frost.severity) else 0
  var found: List<Highlight> = [
    Highlight { label: "Before tea", tick: rush_starts },
    Highlight { label: "Tools down", tick: clock.tools_down },
    Highlight { label: "Big freeze", tick: Season.frost.middle(hardest + 1) },
    Highlight { label: "Result", tick: full_time },
  ]

  for year in tumble_years(feeds) {
    found.push(Highlight {
      label: "Year {year} tumble",
      tick: Season.frost.starts(year),
      is_tumble: true,
    })
  }

  found.sorted_by(highlight => highlight.tick)
}
