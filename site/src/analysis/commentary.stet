// The commentary is written out in full before the match is shown, so a moment always has the same
// words. Its big moments are here, and the patter between them is in patter.stet.
import ../afternoon/clock
import ../replay/footage { Footage, tumble_ends, tumble_starts, tumble_years }
import ../replay/reel { Reel, frames_a_second, rush_starts }
import ../replay/ticks { first_winter, full_time }
import ./figures { Figures, figures_at }
import ./patter
import ./pundits { Pundit }
import ./real_match { RealMatch, judge }
import ./winning { outcome_for }
import ./wording { deciding_figures, standing_figures }

// John makes the call, and a pundit replies.
pub data Exchange { tick: Int, call: Text, pundit: Pundit, reply: Text }

// A wall, and what the commentators call it at the start of a sentence.
pub data Subject { feed: Footage, title: Text }

const frames_to_read = 5 * frames_a_second

// `substitution` is the summary of the viewer's change, if the feeds are its two futures.
pub fn script(real: RealMatch, feeds: [Footage], substitution: Str?, reel: Reel) -> List<Exchange> {
  subjects = List.filled_by(2, side => {
    title = if substitution is not none and side == 1 {
      "Your wall"
    } else {
      "{feeds[side].future.waller.first_name}'s wall"
    }

    Subject { feed: feeds[side], title }
  })

  var kept = afternoon(subjects) + tumble_years(feeds).flat_map(year => tumble(subjects, year))
  var last = final_whistle(subjects, substitution is not none)
  if substitution is not none { last.call += " {judge(real, feeds[1]).announcement()}" }
  kept.push(last)
  if substitution is some(summary) {
    // The kettle is old news by now, and mustn't talk over the substitution.
    kept.retain(exchange => exchange.tick != rush_starts)
    kept.push(change(feeds, summary))
  }

  // Patter goes wherever there's time to read it.
  for remark in patter.remarks(subjects) {
    frame = reel.frame_of(remark.tick)
    if kept.all(other => (reel.frame_of(other.tick) - frame).abs() >= frames_to_read) {
      kept.push(remark)
    }
  }

  kept.sorted_by(exchange => exchange.tick)
}

fn afternoon(subjects: [Subject]) -> List<Exchange> {
  heaped = subjects[0].feed.heap.rows.sum(row => row.stone_count())
  at_tea = subjects.map(subject => figures_at(subject.feed, clock.tea))
  at_close = subjects.map(subject => figures_at(subject.feed, clock.tools_down))
  [
    Exchange {
      tick: 0,
      call: "Good afternoon! Two identical heaps of {heaped} stones, five hours to build, and a hundred winters of extra time.",
      pundit: :alan,
      reply: "I'll say it now, John. You win nothing with ironstone.",
    },
    Exchange {
      tick: rush_starts,
      call: "That's the kettle. And {subjects[1].feed.future.waller.first_name} has heard it.",
      pundit: :gabby,
      reply: "Concentration's everything in these last few minutes. Let's slow it right down.",
    },
    Exchange {
      tick: clock.tea + 60,
      call: "And that's tea, with {at_tea[0].standing} stones in each wall.",
      pundit: :gabby,
      reply: "It's {at_tea[0].rejected}–{at_tea[1].rejected} on stones rejected. Ooh, is that parkin?",
    },
    Exchange {
      tick: clock.tools_down,
      call: "Tools down! {subjects[0].title} has {at_close[0].standing} stones. {subjects[1].title} has {at_close[1].standing}.",
      pundit: :alan,
      reply: "Anything looks good on the day. Can they do it on a cold, wet century?",
    },
    Exchange {
      tick: first_winter,
      call: "The spare stone's been carted off, and here come the winters. The same frosts at both ends.",
      pundit: :gabby,
      reply: "And the same sheep. Watch for stones turning red, because those are creeping out.",
    },
  ]
}

// John calls a wall going as it starts, and gives the toll once the stones have landed.
fn tumble(subjects: [Subject], year: Int) -> List<Exchange> {
  var going = List<Text>(), tolls = List<Text>()
  for subject in subjects {
    walls = subject.feed.future.century.walls
    lost = walls[year - 1].stone_count() - walls[year].stone_count()
    if lost == 0 { continue }

    going.push("{subject.title} is going!")
    tolls.push("{subject.title} has lost {lost.with_noun("stone", "stones")}!")
  }

  [
    Exchange {
      tick: tumble_starts(year) + 1,
      call: "Hang on, something's moved! {going.join(" ")}",
      pundit: :alan,
      reply: "Oh, no. Somebody tell the sheep.",
    },
    Exchange {
      tick: tumble_ends(year),
      call: "Some stones are on the pitch! They think it's wall over! {tolls.join(" ")}",
      pundit: :alan,
      reply: "Diabolical. And that wasn't lost in year {year}, it was lost on the afternoon. Follow the blame.",
    },
  ]
}

fn change(feeds: [Footage], summary: Str) -> Exchange {
  turn = feeds[1].future.turns.first_where(found => found.is_substitution)
    else panic("a substitution changes a turn")
  Exchange {
    tick: turn.starts,
    call: "The board's gone up! It's a substitution: {summary}.",
    pundit: :gabby,
    reply: "Same frosts, same sheep. Drag on through the winters, and any difference is your doing.",
  }
}

fn final_whistle(subjects: [Subject], is_rematch: Bool) -> Exchange {
  side = match outcome_for(subjects[0].feed, subjects[1].feed) {
    :won => 0
    :lost => 1
    :drawn => return Exchange {
      tick: full_time,
      call: "A hundred years, and it's a draw.",
      pundit: :alan,
      reply: "Not a millimetre in it.",
    }
  }

  (best, other) =
    (figures_at(subjects[side].feed, full_time), figures_at(subjects[1 - side].feed, full_time))
  Exchange {
    tick: full_time,
    call: "It's all over! {subjects[side].title} wins, {margin(best, other)}.",
    pundit: :alan,
    reply: last_word(is_rematch, side, best.lost, other.lost),
  }
}

fn margin(best: Figures, other: Figures) -> Text {
  decided = deciding_figures(best, other)
  if best.percent_standing() >= other.percent_standing() { return decided }

  // The score at the top of the page will seem to disagree.
  "{decided}. It has less left, {standing_figures(best, other)}, but its stones stayed up for longer"
}

table last_word(is_rematch: Bool, winning_side: Int, winner_lost: Int, loser_lost: Int) -> Str {
  false | _ | _ | _ => "One stone can change a match. Follow the blame, and use your sub."
  true  | _ | 0 | 0 => "It was never going to fall down anyway, John."
  true  | 1 | 0 | _ => "Not one stone lost. That's the finest substitution I've ever seen."
  true  | 1 | _ | _ => "Better, but there's still stone on the grass. You could try another."
  true  | _ | _ | _ => "You've made it worse. Take it back, before anybody sees."
}
