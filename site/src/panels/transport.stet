// The buttons that play and step the replay.
import icons { Icon }
import ../studio { Speed }

pub const step_frames = 4

pub view Transport() {
  <div class="transport">
    <button class="primary play" on.click={studio.play_or_pause()}>
      if studio.is_playing {
        <Icon name={icons.pause}/>
        "Pause"
      } else {
        <Icon name={icons.play}/>
        "Play"
      }
    </button>
    <button
      class="icon"
      aria-label="Step back"
      on.click={studio.scrub_to(studio.frame - step_frames)}
    >
      <Icon name={icons.step_back}/>
    </button>
    <button
      class="icon"
      aria-label="Step forward"
      on.click={studio.scrub_to(studio.frame + step_frames)}
    >
      <Icon name={icons.step_forward}/>
    </button>
    <div class="segmented" role="group" aria-label="Speed">
      for speed in Speed.all {
        <button aria-pressed={studio.speed == speed} on.click={studio.set_speed(speed)}>
          {speed.label}
        </button>
      }
    </div>
  </div>
}
