// What the viewer has chosen. Everything on the screens is worked out from these few vars.
import ./afternoon/moves { Turn }
import ./analysis/figures { figures_at }
import ./analysis/highlights { tumble_years }
import ./game/fixture { Fixture }
import ./game/rounds { Round }
import ./replay/footage { Footage }
import ./replay/reel { Reel, frames_a_second }

pub table Speed | label: Str | factor: F64 {
  slow          | "¼×"       | 0.25
  normal        | "1×"       | 1.0
  fast          | "4×"       | 4.0
}

// A stone on one of the two screens.
pub data Pick { side: Int, stone: Int }

pub var round = Round.final
pub var frame = 0
pub var is_playing = false
pub var speed = Speed.normal
pub var wants_pen = true
var is_dragging = false
pub var picked: Pick? = none

// A clip stops at this tick, where ordinary play would go on to full time.
var clip_ends: Int? = none

pub live game = Fixture(@round.seed)

// What the left screen and the right screen show.
pub live feeds: List<Footage> = [Footage(@game.heap, @game.home), Footage(@game.heap, @game.away)]

pub live film = Reel(tumble_years(@feeds))
pub live tick = @film.ticks[min(@frame, @film.last_frame())]

pub live names: List<Text> = @feeds.map(feed => "{feed.future.waller.first_name}")
pub live counts = @feeds.map(feed => figures_at(feed, @tick))

pub live shows_pen = @wants_pen and not @is_playing and not @is_dragging

live stop_frame = @clip_ends.map(ends => @film.frame_of(ends - 1) + 1) else @film.last_frame()
live pace = if @clip_ends is none { @speed.factor } else { 0.5 }

pub fn choose_round(chosen: Round) {
  clear_desk()
  @round = chosen
  scrub_to(0)
}

pub fn scrub_to(wanted: Int) {
  @is_playing = false
  @clip_ends = none
  @frame = wanted.clamp(0, @film.last_frame())
}

pub fn go_to(wanted: Int) { scrub_to(@film.frame_of(wanted)) }

pub fn play_from(wanted: Int) {
  go_to(wanted)
  @is_playing = true
}

pub fn show_turn(turn: Turn) {
  play_from(turn.starts)
  @clip_ends = turn.ends
}

pub fn show_card(pick: Pick) { @picked = pick }
pub fn clear_desk() { @picked = none }

pub fn set_speed(chosen: Speed) { @speed = chosen }
pub fn toggle_pen() { @wants_pen = not @wants_pen }
pub fn set_dragging(is_held: Bool) { @is_dragging = is_held }

pub fn play_or_pause() {
  if not @is_playing and @frame == @film.last_frame() { @frame = 0 }
  @is_playing = not @is_playing
  @clip_ends = none
}

task roll {
  run while @is_playing

  var shown_at = await Window.next_frame(), frames_due = 0.0
  while @frame < @stop_frame {
    now = await Window.next_frame()

    // A hidden tab gets no frames, so a long gap counts as a short one.
    frames_due += min(now - shown_at, 250.0) / 1000.0 * F64(frames_a_second) * @pace
    shown_at = now
    @frame = min(@frame + frames_due.to_int_clamped(), @stop_frame)
    frames_due -= frames_due.floor()
  }

  @is_playing = false
}
