// The inquiry into a tumble, as a run of exhibits that go back in time from the rubble to the
// moment when the culprit was laid.
import ../afternoon/clock { time_of_day }
import ../game/blame { culprit, percent_share }
import ../game/fixture { Fixture }
import ../replay/footage { Footage, tumble_ends, tumble_starts }
import ../replay/ticks { Season }
import ../units { kilograms }
import ../wall/stack { Piece, Stack }
import ../winters/century { tipping_mm }
import ../winters/creep { Flaw, main_flaw }
import ../winters/tumbles { Tumble }
import ./cards { card_at, laid_at }
import ./figures { figures_at }

// The stones that are lined up under a finding: the chain of falls, or those most to blame.
pub type LineUp = fallers(List<Int>) | suspects(List<Suspect>)

pub data Suspect { key stone: Int, percent: Int }

const suspects_shown = 5

// The pen draws arrows from each stone in `trail` to the next, and rings the last.
pub data Exhibit {
  tick: Int,
  when: Text,
  heading: Text,
  finding: Text,
  trail: List<Int>,
  line_up: LineUp,
}

pub fn exhibits(game: Fixture, feed: Footage, tumble: Tumble) -> List<Exhibit> {
  trail = blame.trail(feed.future.century, tumble)
  winter = blame.worst_winter(feed.future.century, tumble)
  rocker = piece_of(feed.wall_at(Season.frost.middle(winter)), culprit(tumble))
  [
    the_damage(feed, tumble, trail.fallers),
    the_chain(feed, tumble, trail.fallers),
    the_rocking(feed, tumble, trail.draggers, winter, rocker),
    the_choice(game, feed, tumble, main_flaw(rocker)),
  ]
}

// What to call each of a wall's tumbles, given their years. Two can come in the same spring.
pub fn titles(years: [Int]) -> List<Text> {
  List.filled_by(years.size, i => {
    (nth, all) =
      (years[..=i].count(year => year == years[i]), years.count(year => year == years[i]))
    if all == 1 { "year {years[i]}" } else { "year {years[i]} ({nth} of {all})" }
  })
}

expect titles([48, 51, 51]) == ["year 48", "year 51 (1 of 2)", "year 51 (2 of 2)"]

fn the_damage(feed: Footage, tumble: Tumble, fallers: [Int]) -> Exhibit {
  last = fallers[0]
  kg = kilograms(tumble.falls.sum(fall => feed.heap.stones[fall.stone].shape.grams()))
  (tick, stones) = (tumble_ends(tumble.year), tumble.falls.size.with_noun("stone", "stones"))
  lost = figures_at(feed, tick).lost
  toll = if lost == tumble.falls.size {
    "{stones} on the grass, {kg.with_commas()} kg in all"
  } else {
    "{stones}, {kg.with_commas()} kg in all, of the {lost} on the grass"
  }

  Exhibit {
    tick,
    when: "Year {tumble.year}",
    heading: "The damage",
    finding: "That's {toll}. Keep your eye on {feed.name_of(last)}, and we'll wind it back.",
    trail: [last],
    line_up: :fallers(fallers),
  }
}

fn the_chain(feed: Footage, tumble: Tumble, fallers: [Int]) -> Exhibit {
  (first, tick) = (tumble.falls[0].stone, tumble_starts(tumble.year))
  names = fallers.map(stone => feed.name_of(stone))
  chain = if names.size > 1 {
    "{names[0]} is standing on {names[1..].join(", who's on ")}. "
  } else {
    ""
  }

  Exhibit {
    tick,
    when: "Just before",
    heading: "Who went first?",
    finding: "{chain}{feed.name_of(first)} has crept out {feed.tally_at(first, tick).moved_mm()} mm,"
      + " and at {tipping_mm} a stone's middle is past the footings.",
    trail: fallers,
    line_up: :fallers(fallers),
  }
}

// `rocker` is the culprit as it sat in that year's frost.
fn the_rocking(
  feed: Footage,
  tumble: Tumble,
  draggers: [Int],
  year: Int,
  rocker: Piece,
) -> Exhibit {
  (first, stone) = (tumble.falls[0].stone, culprit(tumble))
  tick = Season.frost.middle(year)
  kg = card_at(feed, stone, tick).carrying_kg else panic("it rocked in the wall")
  flaw = main_flaw(rocker)
  reason = match flaw {
    :daylight => "{flaw.amount(rocker)} mm of daylight beneath"
    :slope => "a slope of {flaw.amount(rocker)} in 100"
  }

  whose = if stone == first { "its own rocking" } else { "the rocking of {feed.name_of(stone)}" }
  Exhibit {
    tick,
    when: "Winter {year}",
    heading: "Who moved it?",
    finding: "{percent_share(tumble, stone)}% of {feed.name_of(first)}'s creep came from {whose}."
      + " This was the worst year of it, with {kg} kg on top and {reason}.",
    trail: [first] + draggers.list(),
    line_up: suspects(tumble),
  }
}

fn the_choice(game: Fixture, feed: Footage, tumble: Tumble, flaw: Flaw) -> Exhibit {
  stone = culprit(tumble)
  turn = feed.future.turn_of(stone) else panic("the culprit was laid")
  (waller, name) = (feed.future.waller.first_name, feed.name_of(stone))
  choice = if turn.is_substitution {
    "This one's yours, I'm afraid. {name} is where you made your substitution."
  } else if turn.is_rushed {
    "The kettle's on, and {waller} grabs {name}. It isn't tried, it isn't turned, and it isn't wedged."
  } else if turn.rejected.is_empty() {
    "{waller} lays {name} without trying any other stone."
  } else {
    "{waller} rejects {turn.rejected.size.with_noun("stone", "stones")}, and settles for {name}."
  }

  // A substitution lower down can change how this stone sits, which isn't the waller's doing.
  original = if turn.is_substitution { feed.future } else { game.future_of(feed.future.waller) }
  left = flaw.amount(piece_of(original.finished_wall().value, stone))
  now = flaw.amount(piece_of(feed.future.finished_wall().value, stone))

  Exhibit {
    tick: turn.ends,
    when: time_of_day(laid_at(turn)),
    heading: "The choice",
    finding: "{choice} {outcome(flaw, left, now)}",
    trail: [stone],
    line_up: suspects(tumble),
  }
}

fn suspects(tumble: Tumble) -> LineUp {
  worst = tumble.shares.first_items(suspects_shown)
  :suspects(worst.map(share => Suspect {
    stone: share.stone,
    percent: percent_share(tumble, share.stone),
  }))
}

// What a choice left under a stone, and what a substitution has made of that.
fn outcome(flaw: Flaw, left: Int, now: Int) -> Text {
  match flaw {
    :daylight if now == left => "That leaves {now} mm of daylight for the frost to work on."
    :daylight =>
      "As built, that left {left} mm of daylight. Your substitution has made it {now} mm."
    :slope if now == left =>
      "It's the slope that makes it rock. As laid, it sloped by {now} in 100."
    :slope => "It's the slope that makes it rock. As built, it sloped by {left} in 100."
      + " Your substitution has made it {now} in 100."
  }
}

fn piece_of(wall: Stack, stone: Int) -> Piece {
  wall.pieces[wall.index_of(stone) else panic("the culprit is in the wall")]
}
