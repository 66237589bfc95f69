// Where the director's camera and the belly cam point. A shot depends only on the moment and on the
// stone that's under discussion.
import ../afternoon/clock
import ../replay/easing { ease, mix }
import ../replay/footage { Footage, tumble_ends, tumble_starts }
import ../replay/reel { rush_starts }
import ../replay/ticks { Season, full_time }
import ../wall/stack { field_mm }
import ./paths { screen_x }

// `x` is the middle of the shot, and `bottom` is its lower edge.
pub data Shot { x: Int, bottom: Int, width: Int }

const wide = Shot { x: field_mm / 2, bottom: 950, width: field_mm }

fn Shot.toward(self, other: Shot, part: F64) -> Shot {
  Shot {
    x: mix(@x, other.x, part),
    bottom: mix(@bottom, other.bottom, part),
    width: mix(@width, other.width, part),
  }
}

pub fn Shot.view_box(self) -> Text {
  height = @width * 7 / 10
  "{(@x - @width / 2).clamp(0, field_mm - @width)} {@bottom - height} {@width} {height}"
}

// Pans just far enough to have a mark in this column in the picture.
pub fn Shot.showing(self, column: Int) -> Shot {
  reach = @width / 2 - 50
  Shot { ..self, x: @x.clamp(screen_x(column) - reach, screen_x(column) + reach) }
}

// This is as close as the camera can go with the whole height of a wall in view.
pub fn close_on(column: Int) -> Shot { Shot { x: screen_x(column), bottom: 260, width: 2600 } }

// The camera moves in for the rush before tea, and for each tumble in any of these feeds.
pub fn directed(feeds: [Footage], tick: Int) -> Shot {
  var shot = wide
  if feeds[0].future.turns.last_where(turn => turn.is_rushed) is some(turn) {
    closer = Shot { x: screen_x(turn.move.column), bottom: 650, width: 3000 }
    shot = shot.toward(closer, attention(tick, rush_starts, clock.tea, 150))
  }

  for feed in feeds {
    for tumble in feed.future.century.tumbles {
      turn = feed.future.turn_of(tumble.falls[0].stone) else panic("a stone that falls was laid")
      closer = Shot { x: screen_x(turn.move.column), bottom: 910, width: 3500 }
      shot = shot.toward(
        closer,
        attention(tick, tumble_starts(tumble.year), tumble_ends(tumble.year), 1800),
      )
    }
  }

  shot
}

// Where the belly cam cuts. That's the column in which any of these walls is next to give way, or
// else did last, or else bulges most.
pub fn trouble_column(feeds: [Footage], tick: Int) -> Int {
  var breaches = List<(Int, Int)>()
  for feed in feeds {
    for tumble in feed.future.century.tumbles {
      turn = feed.future.turn_of(tumble.falls[0].stone) else panic("a stone that falls was laid")
      breaches.push((Season.spring.ends(tumble.year), turn.move.outline(feed.heap.stones).middle()))
    }
  }

  breaches.sort_by(((ends, _)) => ends)
  next = breaches.find_where(((ends, _)) => tick < ends) else (breaches.size - 1)
  if breaches.get(next) is some((_, column)) { return column }

  var bulges = List<(Int, Int)>()
  for feed in feeds {
    for piece in feed.future.finished_wall().pieces {
      if piece.part.is_wedge { continue }
      bulges.push((feed.tally_at(piece.part.stone, full_time).moved(), piece.outline.middle()))
    }
  }

  (_, column) = bulges.max() else panic("a wall has stones")
  column
}

// This is 1 between two ticks, and fades to 0 over `fade` ticks on each side.
fn attention(tick: Int, from: Int, to: Int, fade: Int) -> F64 {
  ease(F64(max(from - tick, tick - to)), F64(fade), 0.0)
}

expect wide.view_box() == "0 -1850 4000 2800"
expect close_on(390).view_box() == "1400 -1560 2600 1820"

expect [60, 200, 340].map(column => close_on(200).showing(column).x) == [1850, 2000, 2150]

expect [0, 95, 100, 200, 210].map(tick => attention(tick, 100, 200, 10))
  == [0.0, 0.5, 1.0, 1.0, 0.0]
