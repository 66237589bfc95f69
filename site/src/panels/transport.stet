// The buttons that play and step the replay.
import icons { Icon }
import ../analysis/highlights { highlights }
import ../picture/marks { MarkKey }
import ../studio { Speed }

pub const step_frames = 4

pub view Transport() {
  <div class="transport">
    <button class="primary play" on.click={studio.play_or_pause()}>
      if studio.is_playing {
        <Icon name={icons.pause}/>
        "Pause"
      } else {
        <Icon name={icons.play}/>
        "Play"
      }
    </button>
    <button
      class="icon"
      aria-label="Step back"
      on.click={studio.scrub_to(studio.frame - step_frames)}
    >
      <Icon name={icons.step_back}/>
    </button>
    <button
      class="icon"
      aria-label="Step forward"
      on.click={studio.scrub_to(studio.frame + step_frames)}
    >
      <Icon name={icons.step_forward}/>
    </button>
    <div class="segmented" role="group" aria-label="Speed">
      for speed in Speed.all {
        <button aria-pressed={studio.speed == speed} on.click={studio.set_speed(speed)}>
          {speed.label}
        </button>
      }
    </div>
    <JogWheel/>
    <div class="switches">
      <button aria-pressed={studio.wants_pen} on.click={studio.toggle_pen()}>
        <Icon name={icons.pen_line}/>"Pen"
      </button>
      if studio.rematch is not none {
        <button aria-pressed={studio.wants_marks} on.click={studio.toggle_marks()}>
          <Icon name={icons.diff}/>"Difference"
        </button>
        if studio.wants_marks { <MarkKey/> }
      }
    </div>
    <nav aria-label="Highlights">
      for highlight in highlights(studio.coverage.feeds()) {
        <button
          class="ghost small"
          class.alarming={highlight.is_tumble}
          on.click={
            if highlight.is_tumble {
              studio.play_from(highlight.tick)
            } else {
              studio.go_to(highlight.tick)
            }
          }
        >
          {highlight.label}
        </button>
      }
    </nav>
  </div>
}

// The timeline is too coarse to follow one stone, so this moves a frame for every two pixels.
view JogWheel() {
  // Where the pointer went down, and which frame was showing then.
  var grip: (F64, Int)? = none

  <div
    class="jog"
    aria-hidden="true"
    on.pointerdown={@grip = (event.x, studio.frame)}
    on.pointermove={
      (x, frame) = @grip else return
      studio.scrub_to(frame + ((event.x - x) / 2.0).round().to_int_clamped())
    }
    on.pointerup={@grip = none}
    on.pointercancel={@grip = none}
  >
    <span>"◂ Jog ▸"</span>
  </div>
}
