// What the viewer has chosen. These vars are all that the panels and the screens share, and
// everything that they show is worked out from them.
import ./afternoon/moves { Turn }
import ./analysis/difference { Row, rows_at, total_gain }
import ./analysis/figures { Figures, figures_at }
import ./analysis/inquiry { Exhibit, exhibits }
import ./analysis/real_match { RealMatch, judge }
import ./analysis/tries { Tries, Try }
import ./coverage { Coverage, Rematch, Side }
import ./game/fixture { Fixture }
import ./game/rounds { Round }
import ./game/substitution { Substitution }
import ./replay/easing { ease, mix }
import ./replay/footage { tumble_years }
import ./replay/reel { Reel, frames_a_second }
import ./replay/ticks { full_time }

pub table Speed | label: Str | factor: F64 {
  slow          | "¼×"       | 0.25
  normal        | "1×"       | 1.0
  fast          | "4×"       | 4.0
}

// A stone on one of the two screens.
pub data Pick { side: Side, stone: Int }

// An exhibit in the inquiry into one of a screen's tumbles.
pub data Inquiry { side: Side, tumble: Int, step: Int = 0 }

// What the analysis desk is showing.
pub type Topic = card(Pick) | inquiry(Inquiry)

const winding_ms = 1200.0

// The match, and what the viewer has done to it.
pub var round = Round.final
pub var rematch: Rematch? = none
var tries_by_round = Map<Round, Tries>()

// Where the tape is, and how it's moving.
pub var frame = 0
pub var is_playing = false
pub var speed = Speed.normal
var is_dragging = false

// A clip stops at this tick, where ordinary play would go on to full time.
var clip_ends: Int? = none

// A moment in one try's slow motion may be between two of another's frames. It's held here until
// the tape moves.
var held_tick: Int? = none

// What's shown over the pictures, or in place of one.
pub var wants_pen = true
pub var wants_marks = true
pub var topic: Topic? = none

pub live game = Fixture(@round.seed)
live real = RealMatch(@game)
pub live coverage = Coverage(@real, @rematch)
pub live film = Reel(tumble_years(@coverage.feeds()))
pub live tick = @held_tick else @film.ticks[min(@frame, @film.last_frame())]

pub live counts: Map<Side, Figures> =
  Map.of(@coverage.channels(), channel => (channel.side, figures_at(channel.feed, @tick)))

pub live differences: List<Row> = if @rematch is some(made) {
  rows_at(made.original, made.yours, @tick)
} else {
  []
}

pub live tried: List<Try> = @tries_by_round.get(@round)?.ranked() else []

pub live shows_pen = @wants_pen and not @is_playing and not @is_dragging

// This leaves out the step, so that the winters are gone through just once for each inquiry.
live inquired: (Side, Int)? = if @topic is some(:inquiry(open)) {
  some((open.side, open.tumble))
} else {
  none
}

pub live evidence: List<Exhibit> = if @inquired is some((side, tumble)) {
  feed = @coverage.on(side).feed
  exhibits(@game, feed, feed.future.century.tumbles[tumble])
} else {
  []
}

// The stones that the pen joins with arrows.
pub live trail: List<Int> = if @topic is some(:inquiry(open)) {
  @evidence[open.step].trail
} else {
  []
}

// The stone that's under discussion.
pub live picked: Pick? = match @topic {
  some(:card(pick)) => pick
  some(:inquiry(open)) => @trail.last().map(stone => Pick { side: open.side, stone })
  none => none
}

live stop_frame = @clip_ends.map(ends => @film.frame_from(ends)) else @film.last_frame()
live pace = if @clip_ends is none { @speed.factor } else { 0.5 }

pub fn choose_round(chosen: Round) {
  clear_desk()
  @rematch = none
  @round = chosen
  scrub_to(0)
}

fn pause() {
  wind_to.stop()
  @is_playing = false
  @clip_ends = none
  @held_tick = none
}

pub fn scrub_to(wanted: Int) {
  pause()
  @frame = wanted.clamp(0, @film.last_frame())
}

pub fn go_to(wanted: Int) { scrub_to(@film.frame_from(wanted)) }

pub fn play_from(wanted: Int) {
  go_to(wanted)
  @is_playing = true
}

pub fn show_turn(turn: Turn) {
  play_from(turn.starts)
  @clip_ends = turn.ends
}

pub fn show_card(pick: Pick) { @topic = :card(pick) }
pub fn clear_desk() { @topic = none }

pub fn inquire(inquiry: Inquiry) {
  @topic = :inquiry(inquiry)
  pause()
  wind_to(@film.frame_from(@evidence[inquiry.step].tick))
}

// The tape is seen to wind, so that a tumble leaps back into the wall.
action wind_to(target: Int) {
  restart if running

  (from, started) = (@frame, await Window.next_frame())
  while @frame != target {
    now = await Window.next_frame()
    @frame = mix(from, target, ease(now - started, 0.0, winding_ms))
  }
}

pub fn make_substitution(offer: Substitution) {
  if @rematch is not none { return }

  made = put_in_force(offer)
  gain = total_gain(rows_at(made.original, made.yours, full_time))
  attempt = Try { offer, gain, winner: judge(@real, made.yours).winner() }
  @tries_by_round.get_or_insert(@round, Tries()).add(attempt)
  show_turn(made.original.future.turn_of(offer.stone) else panic("it was laid"))
}

pub fn play_try(offer: Substitution) {
  moment = @tick
  _ = put_in_force(offer)
  scrub_to(@film.frame_of(moment))
  @held_tick = moment
}

fn put_in_force(offer: Substitution) -> Rematch {
  made = Rematch(@game, @real, offer) catch _ { panic("the bench disables what would be refused") }
  clear_desk()
  if @rematch is none { @wants_marks = true }
  @rematch = made
  made
}

// The reel's slow motion changes with the tumbles, so the same moment may now be another frame.
pub fn take_back() {
  moment = @tick
  clear_desk()
  @rematch = none
  go_to(moment)
}

pub fn set_speed(chosen: Speed) { @speed = chosen }
pub fn toggle_pen() { @wants_pen = not @wants_pen }
pub fn toggle_marks() { @wants_marks = not @wants_marks }
pub fn set_dragging(is_held: Bool) { @is_dragging = is_held }

pub fn play_or_pause() {
  if @is_playing {
    pause()
  } else {
    play_from(if @tick == full_time { 0 } else { @tick })
  }
}

task roll {
  run while @is_playing

  var shown_at = await Window.next_frame(), frames_due = 0.0
  while @frame < @stop_frame {
    now = await Window.next_frame()

    // A hidden tab gets no frames, so a long gap counts as a short one.
    frames_due += min(now - shown_at, 250.0) / 1000.0 * F64(frames_a_second) * @pace
    shown_at = now
    @frame = min(@frame + frames_due.to_int_clamped(), @stop_frame)
    frames_due -= frames_due.floor()
  }

  @is_playing = false
}
