import ../coverage { Coverage }
import ../game/fixture { Fixture }
import ../game/rounds { Round }
import ../replay/ticks { year_of }
import ./real_match { RealMatch }

fn channels_of(game: Fixture) -> List<Channel> { Coverage(RealMatch(game), none).channels() }

fn calls_of(channels: [Channel], phrase: Str) -> List<Exchange> {
  found = remarks(channels).filter(remark => remark.call.contains(phrase))
  expect not found.is_empty()
  found
}

test "a bitter frost is called by how far it lifts the ground" {
  channels = channels_of(Fixture(each(Round.all).seed))
  var bitter = List<(Int, Text)>()
  for year in 1..=100 {
    mm = channels[1].feed.ground_at(Season.frost.middle(year)).max() else 0
    if mm > 20 {
      bitter.push((year, "A bitter frost! It's lifting the ground by {mm} mm."))
    }
  }

  expect calls_of(channels, "frost").map(remark => (year_of(remark.tick), remark.call)) == bitter
}

test "a leaning ewe is called by her own name, with the weight that she leans with that year" {
  game = Fixture(each(Round.all).seed)
  for remark in calls_of(channels_of(game), "leans in") {
    (name, index) = if remark.call.starts_with("Barbara") { ("Barbara", 0) } else { ("Ewenice", 1) }
    winter = game.weather[year_of(remark.tick) - 1]
    felt_kg = winter.lean_at(winter.ewes[index].column)
    expect felt_kg > 0 and remark.call.starts_with("{name} leans in with {felt_kg} kg.")
  }
}

test "a belly is called at the size that's on the screen" {
  channel = channels_of(Fixture(each(Round.all).seed))[each(0, 1)]
  calls = remarks([channel]).filter(remark => remark.call.contains("belly"))
  expect calls.is_empty()
    == channel.feed.future.century.tallies[100].all(tally => tally.moved() < 70_000)
  for remark in calls {
    standing = channel.feed.scene_at(remark.tick).solids.filter(solid => solid.whereabouts == :wall)
    mm = standing.map(solid => solid.out).max() else 0
    expect mm >= 70
      and remark.call
        == "{channel.feed.future.waller.first_name}'s wall has a belly on it now, of {mm} mm."
  }
}

test "a turn is called by what the waller does in it" {
  channel = channels_of(Fixture(Round.final.seed))[each(0, 1)]
  (stones, future) = (channel.feed.heap.stones, channel.feed.future)
  for turn in future.turns {
    (call, stone) = (about_turn(channel, turn).call, stones[turn.move.stone])
    kg = (F64(stone.shape.grams()) / 1000.0).round().to_int_clamped()
    expect call.contains(future.waller.first_name)
    expect call.contains(
      if not turn.rejected.is_empty() {
        "offers up {stones[turn.rejected[0]].name}… no! It's going to be {stone.name}."
      } else if turn.move.is_wedged {
        "{stone.name} is rocking"
      } else if turn.move.is_flipped {
        "turns {stone.name} over"
      } else {
        "{stone.name}, {kg} kg of {stone.rock.label}."
      }
    )
  }
}

test "a pundit crows only when the walls bear the theory out at that moment" {
  channels = channels_of(Fixture(each(Round.all).seed))
  for remark in calls_of(channels, "frost") + calls_of(channels, "leans in") {
    found = evidence(remark.pundit, channels.map(channel => channel.feed), remark.tick)
    expect remark.reply.starts_with(found?.summary else "{remark.pundit.theory}")
    expect remark.reply.ends_with("What did I tell you?") == (found?.holds else false)
  }
}
