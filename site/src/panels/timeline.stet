// The timeline is a slider laid over a chart of the match. The chart has a lane for each wall and
// one for the weather, and is one unit wide for each frame.
import ../afternoon/clock
import ../analysis/figures { bellies }
import ../replay/footage { Footage, tumble_ends, tumble_starts }
import ../replay/ticks { Season }
import ../studio

const lane_height = 24

fn x_of(tick: Int) -> Int { studio.film.frame_of(tick) }
fn percent_along(frame: Int) -> F64 { F64(frame) * 100.0 / F64(studio.film.last_frame()) }

fn milestones() -> List<(Text, Int)> {
  var marks: List<(Text, Int)> = [("1 pm", 0), ("Tea", clock.tea), ("5 pm", 4 * 3600)]
  marks.push(("Year 1", ticks.first_winter))
  for year in [30, 60, 90] { marks.push(("{year}", Season.frost.starts(year))) }
  marks
}

pub view Timeline() {
  <div class="timeline">
    <svg viewBox="0 0 {studio.film.last_frame()} 64" preserveAspectRatio="none" aria-hidden="true">
      <rect
        class="tea"
        x={x_of(clock.tea)}
        width={x_of(clock.after_tea) - x_of(clock.tea)}
        height="64"
      />
      for lane, channel in studio.coverage.channels() {
        <g class="side-{channel.side.number}" transform="translate(0 {(lane + 1) * lane_height})">
          <WallLane feed={channel.feed}/>
        </g>
      }
      <WeatherLane/>
    </svg>
    <div class="milestones" aria-hidden="true">
      for (label, tick) in milestones() key label {
        <span style.left="{percent_along(x_of(tick))}%">{label}</span>
      }
    </div>
    <p class="legend" aria-hidden="true">
      "Above: stones laid, then each wall's belly. Here: "
      <b class="frost">"frosts"</b>
      " and "
      <b>"leaning sheep"</b>
      " →"
    </p>
    <div class="playhead" style.left="{percent_along(studio.frame)}%"></div>
    <input
      type="range"
      aria-label="Timeline"
      aria-valuetext={ticks.label(studio.tick)}
      min="0"
      max={studio.film.last_frame()}
      value={studio.frame}
      on.input={studio.scrub_to(value)}
      on.keydown.space.prevent={studio.play_or_pause()}
      on.pointerdown={studio.set_dragging(true)}
      on.pointerup={studio.set_dragging(false)}
      on.pointercancel={studio.set_dragging(false)}
      on.blur={studio.set_dragging(false)}
    />
  </div>
}

view WallLane(feed: Footage) {
  live curve = {
    var path = "M{x_of(ticks.first_winter)} 0"
    for index, mm in bellies(feed) {
      path.add("L{x_of(tumble_starts(index + 1))} {F64(-mm) / 10.0}")
    }

    path + "V0Z"
  }

  for turn in feed.future.turns key turn.starts {
    <path
      class="laid"
      class.rushed={turn.is_rushed}
      d="M{x_of(turn.ends)} 0v{-5 - 2 * turn.course}"
    />
  }
  <path class="belly" d={@curve}/>
  for i, tumble in feed.future.century.tumbles key i {
    x = x_of(tumble_starts(tumble.year))
    <rect class="tumble" x={x} y="-22" width={x_of(tumble_ends(tumble.year)) - x} height="22"/>
  }
}

view WeatherLane() {
  for index, winter in studio.game.weather key index {
    <path class="frost" d="M{x_of(Season.frost.middle(index + 1))} 64v{-winter.frost.severity}"/>
    if winter.ewes.any(ewe => ewe.lean_kg > 0) {
      <path class="sheep" d="M{x_of(Season.grazing.middle(index + 1))} 53h0.1"/>
    }
  }
}
