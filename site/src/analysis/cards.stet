// A stone's player card, as it stands at one moment.
import ../afternoon/clock { time_of_day }
import ../afternoon/moves { Turn, courses }
import ../replay/building { jobs_done, left_to_drive, picked_up, work_at }
import ../replay/footage { Footage }
import ../replay/ticks { first_winter, is_afternoon }
import ../units { kilograms }
import ../wall/loads { all_loads, grams_through }
import ../wall/stack { Part }
import ../winters/tumbles { year_of_fall }

// A stone that isn't in the wall has no load or daylight to speak of.
pub data Card {
  status: Text,
  story: Text,
  carrying_kg: Int?,
  daylight_mm: Int?,
  moved_mm: Int,
  caused_mm: Int,
  rating: F64?,
}

pub fn card_at(feed: Footage, stone: Int, tick: Int) -> Card {
  (wall, tally) = (feed.wall_at(tick), feed.tally_at(stone, tick))
  index = wall.index_of(stone)
  fell = year_of_fall(feed.tumbles_by(tick), stone)
  turn = if index is none and fell is none { none } else { feed.future.turn_of(stone) }
  Card {
    status: if fell is some(year) {
      "Fell in year {year}"
    } else {
      turn.map(position) else "Not in the wall"
    },
    story: story(feed, stone, turn, tick),
    carrying_kg: index.map(
      i => kilograms(grams_through(all_loads(wall), i) - wall.pieces[i].outline.grams())
    ),
    daylight_mm: index.map(i => wall.pieces[i].daylight.total()),
    moved_mm: tally.moved_mm(),
    caused_mm: tally.caused_mm(),
    rating: rating_at(feed, stone, tick),
  }
}

// A rating is for how a stone has stood up to the winters, so it has to be in the wall for them.
pub fn rating_at(feed: Footage, stone: Int, tick: Int) -> F64? {
  spec is_laid = any turn in feed.future.turns { turn.move.stone == stone }
  claim (result is not none) == (is_laid and tick >= first_winter)

  if is_afternoon(tick) or feed.future.turn_of(stone) is none { return none }
  rating(feed.tally_at(stone, tick).caused_mm())
}

// A stone starts on ten, and is down to five once its rocking has caused 300 mm of movement.
fn rating(caused_mm: Int) -> F64 { F64(30_000 / (300 + caused_mm)) / 10.0 }

pub fn position(turn: Turn) -> Text {
  if turn.course == 0 { return "Footing" }
  if turn.course == courses { "Cope" } else { "Course {turn.course + 1}" }
}

// `laid` is the stone's turn, once the stone has gone into the wall.
fn story(feed: Footage, stone: Int, laid: Turn?, tick: Int) -> Text {
  (done, work) = (jobs_done(feed.future, tick), work_at(feed.future, tick))
  snubs = done.count(job => job == :reject(stone))
  var sentences = List<Text>()
  if snubs == 1 { sentences.push("Tried and rejected once.") }
  if snubs > 1 { sentences.push("Tried and rejected {snubs} times.") }
  if picked_up(feed.heap, feed.future, work)?.part.stone == stone { sentences.push("In hand now.") }
  if done.has(:send_off(stone)) {
    swap =
      feed.future.turns.first_where(turn => turn.replaces == stone) else panic("it was replaced")
    sentences.push("Taken off for {feed.name_of(swap.move.stone)}.")
  }

  if laid is some(turn) {
    how = if turn.replaces is not none {
      "Came off the bench"
    } else if turn.move.is_flipped {
      "Turned over and laid"
    } else {
      "Laid"
    }

    sentences.push(
      "{how} at {time_of_day(laid_at(turn))}{if turn.is_rushed { ", in the rush for tea" } else { "" }}."
    )
    if turn.move.is_wedged and left_to_drive(Part { stone, is_wedge: true }, work) == 0 {
      sentences.push("Wedged home.")
    }
  }

  if sentences.is_empty() { "Hasn't had a look-in." } else { sentences.join(" ") }
}

// The second in which a turn's stone is let go. Any wedge comes afterwards.
pub fn laid_at(turn: Turn) -> Int {
  turn.after_jobs(1 + (turn.jobs().find(:lay) else panic("every turn lays its stone"))) - 1
}

expect [0, 300, 2700].map(rating) == [10.0, 5.0, 1.0]
