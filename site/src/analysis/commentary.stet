// The commentary is written out in full before the match is shown, so a moment always has the same
// words. Its big moments are here, and the patter between them is in patter.stet.
import ../afternoon/clock
import ../coverage { Channel, Coverage, Role }
import ../replay/footage { tumble_ends, tumble_starts, tumble_years }
import ../replay/reel { Reel, frames_a_second, rush_starts }
import ../replay/ticks { first_winter, full_time }
import ./figures { Figures, figures_at }
import ./patter
import ./pundits { Pundit }
import ./real_match { judge }
import ./winning { outcome_for }
import ./wording { deciding_figures, standing_figures }

// John makes the call, and a pundit replies.
pub data Exchange { tick: Int, call: Text, pundit: Pundit, reply: Text }

const frames_to_read = 5 * frames_a_second

pub fn script(coverage: Coverage, reel: Reel) -> List<Exchange> {
  var kept = afternoon(coverage.left, coverage.right)
    + [talking_point(coverage)]
    + tumble_years(coverage.feeds()).flat_map(year => tumble(coverage.channels(), year))
    + [final_whistle(coverage)]

  // Patter goes wherever there's time to read it.
  for remark in patter.remarks(coverage.channels()) {
    frame = reel.frame_of(remark.tick)
    if kept.all(other => (reel.frame_of(other.tick) - frame).abs() >= frames_to_read) {
      kept.push(remark)
    }
  }

  kept.sorted_by(exchange => exchange.tick)
}

fn afternoon(left: Channel, right: Channel) -> List<Exchange> {
  heaped = left.feed.heap.rows.sum(row => row.stone_count())
  (left_at_tea, right_at_tea) =
    (figures_at(left.feed, clock.tea), figures_at(right.feed, clock.tea))
  (left_at_close, right_at_close) =
    (figures_at(left.feed, clock.tools_down), figures_at(right.feed, clock.tools_down))
  [
    Exchange {
      tick: 0,
      call: "Good afternoon! Two identical heaps of {heaped} stones, five hours to build, and a hundred winters of extra time.",
      pundit: :alan,
      reply: "I'll say it now, John. You win nothing with ironstone.",
    },
    Exchange {
      tick: clock.tea + 60,
      call: "And that's tea, with {left_at_tea.standing} stones in each wall.",
      pundit: :gabby,
      reply: "It's {left_at_tea.rejected}–{right_at_tea.rejected} on stones rejected. Ooh, is that parkin?",
    },
    Exchange {
      tick: clock.tools_down,
      call: "Tools down! {left.title} has {left_at_close.standing} stones. {right.title} has {right_at_close.standing}.",
      pundit: :alan,
      reply: "Anything looks good on the day. Can they do it on a cold, wet century?",
    },
    Exchange {
      tick: first_winter,
      call: "The spare stone's been carted off, and here come the winters. The same frosts at both ends.",
      pundit: :gabby,
      reply: "And the same sheep. Watch for stones turning red, because those are creeping out.",
    },
  ]
}

// In a rematch the kettle is old news, and mustn't talk over the substitution.
fn talking_point(coverage: Coverage) -> Exchange {
  made = coverage.rematch else return Exchange {
    tick: rush_starts,
    call: "That's the kettle. And {coverage.real.away.future.waller.first_name} has heard it.",
    pundit: :gabby,
    reply: "Concentration's everything in these last few minutes. Let's slow it right down.",
  }

  turn = made.yours.future.turns.first_where(found => found.is_substitution)
    else panic("a substitution changes a turn")
  Exchange {
    tick: turn.starts,
    call: "The board's gone up! It's a substitution: {made.summary}.",
    pundit: :gabby,
    reply: "Same frosts, same sheep. Drag on through the winters, and any difference is your doing.",
  }
}

// John calls a wall going as it starts, and gives the toll once the stones have landed.
fn tumble(channels: [Channel], year: Int) -> List<Exchange> {
  var going = List<Text>(), tolls = List<Text>()
  for channel in channels {
    walls = channel.feed.future.century.walls
    lost = walls[year - 1].stone_count() - walls[year].stone_count()
    if lost == 0 { continue }

    going.push("{channel.title} is going!")
    tolls.push("{channel.title} has lost {lost.with_noun("stone", "stones")}!")
  }

  [
    Exchange {
      tick: tumble_starts(year) + 1,
      call: "Hang on, something's moved! {going.join(" ")}",
      pundit: :alan,
      reply: "Oh, no. Somebody tell the sheep.",
    },
    Exchange {
      tick: tumble_ends(year),
      call: "Some stones are on the pitch! They think it's wall over! {tolls.join(" ")}",
      pundit: :alan,
      reply: "Diabolical. And that wasn't lost in year {year}, it was lost on the afternoon. Follow the blame.",
    },
  ]
}

// After a rematch, John goes on to say what it would have done to the real match.
fn final_whistle(coverage: Coverage) -> Exchange {
  (left, right) = (coverage.left, coverage.right)
  (result, reply) = match outcome_for(left.feed, right.feed) {
    :won => victory(left, right)
    :lost => victory(right, left)
    :drawn => ("A hundred years, and it's a draw.", "Not a millimetre in it.")
  }

  call = match coverage.rematch {
    none => result
    some(made) => "{result} {judge(coverage.real, made.yours).announcement()}"
  }

  Exchange { tick: full_time, call, pundit: :alan, reply }
}

// John's call, and the reply to it.
fn victory(winner: Channel, loser: Channel) -> (Text, Text) {
  (best, other) = (figures_at(winner.feed, full_time), figures_at(loser.feed, full_time))
  (
    "It's all over! {winner.title} wins, {margin(best, other)}.",
    last_word(winner.role, best.lost, other.lost),
  )
}

fn margin(best: Figures, other: Figures) -> Text {
  decided = deciding_figures(best, other)
  if best.percent_standing() >= other.percent_standing() { return decided }

  // The score at the top of the page will seem to disagree.
  "{decided}. It has less left, {standing_figures(best, other)}, but its stones stayed up for longer"
}

table last_word(winner: Role, winner_lost: Int, loser_lost: Int) -> Str {
  :real     | _ | _ => "One stone can change a match. Follow the blame, and use your sub."
  _         | 0 | 0 => "It was never going to fall down anyway, John."
  :yours    | 0 | _ => "Not one stone lost. That's the finest substitution I've ever seen."
  :yours    | _ | _ => "Better, but there's still stone on the grass. You could try another."
  :original | _ | _ => "You've made it worse. Take it back, before anybody sees."
}
