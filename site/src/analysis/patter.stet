// Things that might be said between the big moments. Each is about something that really happens.
import ../afternoon/moves { Turn }
import ../coverage { Channel }
import ../replay/footage { tumble_starts }
import ../replay/ticks { Season }
import ../units { kilograms }
import ../winters/century { tipping_mm }
import ../winters/weather { ewe_names }
import ./commentary { Exchange }
import ./figures { bellies }
import ./pundits { Pundit, evidence }

const on_rejecting: List<Text> = [
  "That's vision. Knowing where a stone doesn't go.",
  "Never pick a stone up twice, they say. They've never met this heap.",
  "Harsh, for me. I've seen them given.",
  "It's a squad game, John. There's a hole for everybody.",
]

const on_wedging: List<Text> = [
  "That's the unseen work. Nobody buys a shirt with a wedge's name on.",
  "Three taps. Textbook.",
  "You've got to close that daylight down early.",
]

const on_laying: List<Text> = [
  "One over two, two over one. It's a simple game.",
  "Good touch, for a big stone.",
  "Three hundred million years old, and only now making a debut.",
  "It's just sat there, John. You can't teach that.",
  "Not the quickest, but it holds its position.",
]

// The remarks that most deserve the air time come first.
pub fn remarks(channels: [Channel]) -> List<Exchange> {
  turns =
    channels.flat_map(channel => channel.feed.future.turns.map(turn => about_turn(channel, turn)))
  channels.flat_map(about_belly)
    + about_frosts(channels)
    + about_sheep(channels)
    + turns.sorted_by(remark => remark.tick)
}

fn about_turn(channel: Channel, turn: Turn) -> Exchange {
  (waller, stone) =
    (channel.feed.future.waller.first_name, channel.feed.heap.stones[turn.move.stone])
  (call, replies) = if turn.rejected.first() is some(snubbed) {
    (
      "{waller} offers up {channel.feed.name_of(snubbed)}… no! It's going to be {stone.name}.",
      on_rejecting,
    )
  } else if channel.feed.future.finished_wall().has_wedge_under(stone.id) {
    ("{stone.name} is rocking, and {waller} reaches for a wedge.", on_wedging)
  } else if turn.move.is_flipped {
    ("{waller} turns {stone.name} over, and slots it home.", on_laying)
  } else {
    (
      "{waller} with {stone.name}, {kilograms(stone.shape.grams())} kg of {stone.rock.label}. First time!",
      on_laying,
    )
  }

  if stone.rock == :iron {
    return Exchange { tick: turn.starts, call, pundit: :alan, reply: "Ironstone. I can't watch." }
  }

  Exchange { tick: turn.starts, call, pundit: :gabby, reply: replies[stone.id % replies.size] }
}

fn about_belly(channel: Channel) -> List<Exchange> {
  sizes = bellies(channel.feed)
  stages = [
    (155, "They go at {tipping_mm}. It's squeaky wall time."),
    (110, "It's lost its shape, John. There's no discipline in midfield."),
    (70, "It comes to us all."),
  ]

  stages.filter_map(((mm, reply)) => {
    index = try sizes.find_where(size => size >= mm)
    some(Exchange {
      tick: tumble_starts(index + 1),
      call: "{channel.title} has a belly on it now, of {sizes[index]} mm.",
      pundit: :alan,
      reply,
    })
  })
}

fn about_frosts(channels: [Channel]) -> List<Exchange> {
  var found = List<Exchange>()
  for index, winter in channels[0].feed.future.century.weather {
    if winter.frost.severity < 7 { continue }
    call = "A bitter frost! It's lifting the ground by {winter.frost.heave_mm()} mm."
    found.push(theorising(channels, Season.frost.starts(index + 1), call, :alan))
  }

  found
}

fn about_sheep(channels: [Channel]) -> List<Exchange> {
  var found = List<Exchange>()
  for index, winter in channels[0].feed.future.century.weather {
    ewe = winter.ewes.find_where(each_ewe => each_ewe.lean_kg > 0) else continue
    call =
      "{ewe_names[ewe]} leans in with {winter.ewes[ewe].lean_kg} kg. No attempt to play the grass."
    found.push(theorising(channels, Season.grazing.starts(index + 1), call, :gabby))
  }

  found
}

fn theorising(channels: [Channel], tick: Int, call: Str, pundit: Pundit) -> Exchange {
  reply = match evidence(pundit, channels.map(channel => channel.feed), tick) {
    some(found) if found.holds => "{found.summary} What did I tell you?"
    some(found) => "{found.summary} Well, you can prove anything with facts."
    none => "{pundit.theory}"
  }

  Exchange { tick, call, pundit, reply }
}
