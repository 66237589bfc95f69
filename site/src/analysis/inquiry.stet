// The inquiry into a tumble, as a run of exhibits that go back in time from the rubble to the
// moment when the culprit was laid.
import ../afternoon/clock { time_of_day }
import ../game/blame { culprit, percent_share }
import ../game/fixture { Fixture, Future }
import ../replay/footage { Footage, tumble_ends, tumble_starts }
import ../replay/ticks { Season }
import ../winters/century { tipping_mm }
import ../winters/tumbles { Tumble }
import ./cards { card_at, laid_at }
import ./figures { figures_at, kilograms }

// The pen draws arrows from each stone in `trail` to the next, and rings the last.
pub data Exhibit { tick: Int, when: Text, heading: Text, finding: Text, trail: List<Int> }

pub fn exhibits(game: Fixture, feed: Footage, tumble: Tumble) -> List<Exhibit> {
  trail = blame.trail(feed.future.century, tumble)
  [
    the_damage(feed, tumble, trail.fallers[0]),
    the_chain(feed, tumble, trail.fallers),
    the_rocking(feed, tumble, trail.draggers),
    the_choice(game, feed, culprit(tumble)),
  ]
}

// What to call each of a wall's tumbles, given their years. Two can come in the same spring.
pub fn titles(years: [Int]) -> List<Text> {
  List.filled_by(years.size, i => {
    (nth, all) =
      (years[..=i].count(year => year == years[i]), years.count(year => year == years[i]))
    if all == 1 { "year {years[i]}" } else { "year {years[i]} ({nth} of {all})" }
  })
}

expect titles([48, 51, 51]) == ["year 48", "year 51 (1 of 2)", "year 51 (2 of 2)"]

fn the_damage(feed: Footage, tumble: Tumble, last: Int) -> Exhibit {
  kg = kilograms(tumble.falls.sum(fall => feed.heap.stones[fall.stone].shape.grams()))
  (tick, stones) = (tumble_ends(tumble.year), tumble.falls.size.with_noun("stone", "stones"))
  lost = figures_at(feed, tick).lost
  toll = if lost == tumble.falls.size {
    "{stones} on the grass, {kg.with_commas()} kg in all"
  } else {
    "{stones}, {kg.with_commas()} kg in all, of the {lost} on the grass"
  }

  Exhibit {
    tick,
    when: "Year {tumble.year}",
    heading: "The damage",
    finding: "That's {toll}. Keep your eye on {feed.name_of(last)}, and we'll wind it back.",
    trail: [last],
  }
}

fn the_chain(feed: Footage, tumble: Tumble, fallers: [Int]) -> Exhibit {
  (first, tick) = (tumble.falls[0].stone, tumble_starts(tumble.year))
  names = fallers.map(stone => feed.name_of(stone))
  chain = if names.size > 1 {
    "{names[0]} is standing on {names[1..].join(", who's on ")}. "
  } else {
    ""
  }

  Exhibit {
    tick,
    when: "Just before",
    heading: "Who went first?",
    finding: "{chain}{feed.name_of(first)} has crept out {feed.tally_at(first, tick).moved() / 1000} mm,"
      + " and at {tipping_mm} a stone's middle is past the footings.",
    trail: fallers,
  }
}

fn the_rocking(feed: Footage, tumble: Tumble, draggers: [Int]) -> Exhibit {
  (first, stone) = (tumble.falls[0].stone, culprit(tumble))
  year = blame.worst_winter(feed.future.century, tumble)
  tick = Season.frost.middle(year)
  card = card_at(feed, stone, tick)
  (some(kg), some(mm)) = (card.carrying_kg, card.daylight_mm) else panic("it rocked in the wall")
  whose = if stone == first { "its own rocking" } else { "the rocking of {feed.name_of(stone)}" }
  Exhibit {
    tick,
    when: "Winter {year}",
    heading: "Who moved it?",
    finding: "{percent_share(tumble, stone)}% of {feed.name_of(first)}'s creep came from {whose}."
      + " This was the worst year of it, with {kg} kg on top"
      + " and {mm} mm of daylight beneath.",
    trail: [first] + draggers.list(),
  }
}

fn the_choice(game: Fixture, feed: Footage, stone: Int) -> Exhibit {
  turn = feed.future.turn_of(stone) else panic("the culprit was laid")
  (waller, name) = (feed.future.waller.first_name, feed.name_of(stone))
  choice = if turn.is_substitution {
    "This one's yours, I'm afraid. {name} is where you made your substitution."
  } else if turn.is_rushed {
    "The kettle's on, and {waller} grabs {name}. It isn't tried, it isn't turned, and it isn't wedged."
  } else if turn.rejected.is_empty() {
    "{waller} lays {name} without trying any other stone."
  } else {
    "{waller} rejects {turn.rejected.size.with_noun("stone", "stones")}, and settles for {name}."
  }

  // A substitution lower down can change how this stone sits, which isn't the waller's doing.
  now = daylight_in(feed.future, stone)
  left = if turn.is_substitution {
    now
  } else {
    daylight_in(game.future_of(feed.future.waller), stone)
  }

  outcome = if now == left {
    "That leaves {now} mm of daylight for the frost to work on."
  } else {
    "As built, that left {left} mm of daylight. Your substitution has made it {now} mm."
  }

  Exhibit {
    tick: turn.ends,
    when: time_of_day(laid_at(turn)),
    heading: "The choice",
    finding: "{choice} {outcome}",
    trail: [stone],
  }
}

fn daylight_in(future: Future, stone: Int) -> Int {
  wall = future.built()
  wall.pieces[wall.index_of(stone) else panic("the culprit was laid")].daylight.total()
}
