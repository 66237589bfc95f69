// What's on the two screens. That's the real match, or during a substitution, one wall's two
// futures. Which goes on which side, and what it's called there, is decided here alone.
import ./analysis/real_match { RealMatch }
import ./game/fixture { Fixture }
import ./game/substitution { Substitution, substitute }
import ./replay/footage { Footage }

// The page's ids and classes go by the number.
pub table Side | number: Int {
  left         | 0
  right        | 1
}

pub const original_side = Side.left
pub const your_side = Side.right

// One waller's wall as it was built, and as it is after the viewer's substitution.
pub data Rematch { offer: Substitution, summary: Text, original: Footage, yours: Footage }

// This fails if the substitution is refused.
pub fn Rematch.new(game: Fixture, real: RealMatch, offer: Substitution) -> Rematch {
  Rematch {
    offer,
    summary: offer.summary(game.heap),
    original: real.wall_of(offer.waller),
    yours: Footage(game.heap, Frozen.of(substitute(game, offer))),
  }
}

// A screen has a wall in the real match, or one of the two futures.
pub type Role = real | original | yours

// What one screen shows. Its wall has a `name` in the score and the tables, a `caption` on the
// picture, and a `title` for the commentators to start a sentence with.
pub data Channel {
  key side: Side,
  role: Role,
  feed: Footage,
  name: Text,
  caption: Text,
  title: Text,
}

pub type Coverage {
  pub readonly real: RealMatch,
  pub readonly rematch: Rematch?,
  pub readonly left: Channel,
  pub readonly right: Channel,
}

pub fn Coverage.new(real: RealMatch, rematch: Rematch?) -> Coverage {
  (left, right) = match rematch {
    none => (real_channel(:left, real.home), real_channel(:right, real.away))
    some(made) => (original_channel(made), your_channel(made))
  }

  Coverage { real, rematch, left, right }
}

fn real_channel(side: Side, feed: Footage) -> Channel {
  waller = feed.future.waller
  Channel {
    side,
    role: :real,
    feed,
    name: waller.first_name,
    caption: "{waller.first_name} {waller.surname}",
    title: "{waller.first_name}'s wall",
  }
}

fn original_channel(made: Rematch) -> Channel {
  Channel {
    ..real_channel(original_side, made.original),
    role: :original,
    name: "As built",
    caption: "As {made.offer.waller.first_name} built it",
  }
}

fn your_channel(made: Rematch) -> Channel {
  Channel {
    side: your_side,
    role: :yours,
    feed: made.yours,
    name: "Your sub",
    caption: made.summary,
    title: "Your wall",
  }
}

pub fn Coverage.on(self, side: Side) -> read Channel {
  if side == :left { @left } else { @right }
}

pub fn Coverage.channels(self) -> List<Channel> { [@left, @right] }
pub fn Coverage.feeds(self) -> List<Footage> { [@left.feed, @right.feed] }

// The other future of the wall on this side. The real match has none.
pub fn Coverage.other_future(self, side: Side) -> Channel? {
  match @on(side).role {
    :real => none
    :original => @on(your_side)
    :yours => @on(original_side)
  }
}

// The walls that a screen's cameras and sheep follow. The two futures of one wall share theirs, so
// that any difference is the viewer's doing.
pub fn Coverage.filmed_on(self, side: Side) -> List<Footage> {
  if @rematch is none { [@on(side).feed] } else { @feeds() }
}
