import ../afternoon/clock
import ../game/fixture { Fixture, Waller }
import ../game/rounds { Round }
import ../viewer { futures, named, own_wall, real_walls, rematches, sampled_walls, stones_seen }
import ../wall/stack { Piece, Stack, restack }

test "the waller isn't blamed for the viewer's own choice" {
  game = Fixture(Round.final.seed)
  flipped = futures(:final, :derek, "Pebblé", :flip).yours
  finding = the_choice(game, flipped, game.away.century.tumbles[0], :daylight).finding
  expect finding.starts_with("This one's yours") and not finding.contains("isn't turned")
}

test "after any substitution, each tumble can be followed backward in time, from stone to stone" {
  game = Fixture(each(Round.all).seed)
  for feed in rematches(game, each(Waller.all)).map(made => made.yours) {
    for tumble in feed.future.century.tumbles {
      shown = exhibits(game, feed, tumble)
      expect shown.is_sorted_by(exhibit => -exhibit.tick)
      expect shown.all(exhibit => feed.scene_at(exhibit.tick).find(exhibit.trail[0]) is not none)
    }
  }
}

test "the damage is the tumble's own, and the count on the grass is the picture's" {
  (game, waller) = (Fixture(each(Round.all).seed), each(Waller.all))
  for feed in sampled_walls(game, waller) {
    for tumble in feed.future.century.tumbles {
      damage = exhibits(game, feed, tumble)[0]
      seen = stones_seen(feed, damage.tick, [:grass])
      expect damage.finding.starts_with("That's {tumble.falls.size} stone")
      expect damage.finding.contains(" {seen.with_noun("stone", "stones")} on the grass")
        or damage.finding.contains(" {seen} on the grass")
    }
  }
}

// Each real tumble's year, the winter that its inquiry names, and what it says of that winter.
fn winters_named(round: Round) -> List<Text> {
  game = Fixture(round.seed)
  real_walls(game).flat_map(feed => feed.future.century.tumbles.map(tumble => {
    rocking = exhibits(game, feed, tumble)[2]
    figures = rocking.finding.cut_text("This was the worst year of it, ").1 else panic("it says so")
    "Year {tumble.year}, {rocking.when}: {figures}"
  }))
}

test "each real inquiry names the winter in which the accused moved the first faller furthest" {
  expect Round.all.flat_map(winters_named) == [
    "Year 60, Winter 40: with 364 kg on top and 44 mm of daylight beneath.",
    "Year 60, Winter 59: with 304 kg on top and 44 mm of daylight beneath.",
    "Year 64, Winter 59: with 304 kg on top and 44 mm of daylight beneath.",
    "Year 51, Winter 23: with 265 kg on top and 156 mm of daylight beneath.",
    "Year 65, Winter 33: with 216 kg on top and 47 mm of daylight beneath.",
    "Year 92, Winter 41: with 231 kg on top and 38 mm of daylight beneath.",
    "Year 74, Winter 26: with 46 kg on top and 184 mm of daylight beneath.",
    "Year 83, Winter 49: with 37 kg on top and 184 mm of daylight beneath.",
    "Year 86, Winter 85: with 207 kg on top and 32 mm of daylight beneath.",
    "Year 58, Winter 22: with 66 kg on top and 45 mm of daylight beneath.",
  ]
}

// What the inquiry into one year's tumble says from "Who moved it?" on, after a swap.
fn verdict(round: Round, waller: Waller, off: Str, on: Str, year: Int) -> List<Text> {
  feed = futures(round, waller, off, :swap(named(on, round))).yours
  tumble = feed.future.century.tumbles.first_where(fell => fell.year == year) else panic("it fell")
  shown = exhibits(Fixture(round.seed), feed, tumble)
  [shown[2].when, shown[2].finding.cut_text("worst year of it, ").1 else "", shown[3].finding]
}

test "Steady Clive rocks for his slope, which is 36 in the frost and was 26 as laid" {
  expect verdict(:derby, :derek, "Slatan", "Honest Nobby", 90) == [
    "Winter 85",
    "with 76 kg on top and a slope of 36 in 100.",
    "Derek lays Steady Clive without trying any other stone. It's the slope that makes it rock."
      + " As built, it sloped by 12 in 100. Your substitution has made it 26 in 100.",
  ]
}

test "Grumpy Des was laid with more slope than daylight, but it's that winter's that count" {
  expect verdict(:final, :morag, "Grumpy Norman", "Rockaldo", 81) == [
    "Winter 60",
    "with 150 kg on top and 159 mm of daylight beneath.",
    "Morag rejects 2 stones, and settles for Grumpy Des. That leaves 6 mm of daylight for the frost to work on.",
  ]
}

fn piece_in(wall: Stack, stone: Int) -> Piece {
  wall.pieces[wall.index_of(stone) else panic("it's standing")]
}

// Checks the last two findings against the wall and the cards, and returns whether they blame the
// slope.
fn check_reason(game: Fixture, original: Footage, feed: Footage, tumble: Tumble) -> Bool {
  (stone, future) = (culprit(tumble), feed.future)
  [_, _, rocking, choice] = exhibits(game, feed, tumble) else panic("there are four")
  year = rocking.when.strip_prefix("Winter ")?.to_int() else panic("it names one")
  frozen = restack(future.century.walls[year - 1].pieces, game.weather[year - 1].frost.ground(100))
  (mm, slope) = (piece_in(frozen, stone).daylight.total(), piece_in(frozen, stone).outline.slope())

  // The waller answers for the wall as built, unless this stone is the substitution.
  is_yours = future.turn_of(stone) != original.future.turn_of(stone)
  now = piece_in(future.finished_wall().value, stone)
  left = piece_in((if is_yours { feed } else { original }).future.finished_wall().value, stone)
  expect choice.finding.contains(future.waller.first_name) != is_yours

  if slope * slope / 4 <= min(mm, 45) * min(mm, 45) {
    expect rocking.finding.ends_with(" and {mm} mm of daylight beneath.")
    expect not (rocking.finding + choice.finding).contains("slope")
    expect choice.finding.contains(" {left.daylight.total()} mm of daylight")
    expect choice.finding.ends_with("Your substitution has made it {now.daylight.total()} mm.")
      == (now.daylight.total() != left.daylight.total())
    expect card_at(feed, stone, clock.tools_down).daylight_mm == now.daylight.total()
    expect is_yours
      or card_at(original, stone, clock.tools_down).daylight_mm == left.daylight.total()
    return false
  }

  (was, became) = (left.outline.slope().abs(), now.outline.slope().abs())
  expect rocking.finding.ends_with(" and a slope of {slope.abs()} in 100.")
  expect not (rocking.finding + choice.finding).contains("daylight")
  expect choice.finding.ends_with(
    if was == became {
      "It's the slope that makes it rock. As laid, it sloped by {was} in 100."
    } else {
      "As built, it sloped by {was} in 100. Your substitution has made it {became} in 100."
    }
  )

  true
}

// A tumble in the third winter that's all this stone's doing.
fn framed(feed: Footage, stone: Int) -> Tumble {
  owed = List.filled_by(feed.heap.stones.size, other => Size(if other == stone { 1 } else { 0 }))
  Tumble(3, feed.future.finished_wall().value, stone, owed)
}

// Few real tumbles come down to slope, so this also accuses stones that were never to blame.
test "whichever stone is accused, the reason is the one that rocked it, and is laid at the right door" {
  (game, waller) = (Fixture(each(Round.all).seed), each(Waller.all))
  original = own_wall(game, waller)
  var for_slope = 0, for_daylight = 0
  for feed in sampled_walls(game, waller) {
    // The substitution, and the stones that are laid soon enough after it to be unsettled.
    turns = feed.future.turns
    from = turns.find_where(turn => turn.is_substitution) else 0
    accused = turns[from..].first_items(16).map(turn => framed(feed, turn.move.stone))
    for tumble in feed.future.century.tumbles + accused {
      if check_reason(game, original, feed, tumble) { for_slope += 1 } else { for_daylight += 1 }
    }
  }

  expect for_slope > 0 and for_daylight > 0
}
