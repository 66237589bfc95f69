// A waller, who bends and reaches to wherever their hands have to be.
import ../game/fixture { Waller }
import ../replay/building { Pose }
import ../replay/easing { mix, ramp }
import ./paths { screen_x, screen_y }

// A waller's feet stay this far in front of the wall, even while their hands are over it.
const closest_feet_mm = 300

pub fn feet_out(pose: Pose) -> Int { max(closest_feet_mm, pose.hands.out) }

// The figure faces right, with its hands above the origin.
pub view Figure(waller: Waller, pose: Pose) {
  live feet = screen_y(0, feet_out(pose))
  live hands = screen_y(pose.hands.height, pose.hands.out) - @feet
  live stoop = ramp(F64(pose.hands.height), 950.0, 150.0)
  live hip = (mix(-290, -560, @stoop), mix(-760, -520, @stoop))
  live neck = (mix(-260, -130, @stoop), mix(-1230, -720, @stoop))
  live stride = mix(0, 130, (F64(pose.hands.column * 10 + pose.hands.out) / 190.0).sin())

  <g
    class="waller {waller.name} doing-{pose.activity.name}"
    transform="translate({screen_x(pose.hands.column)} {@feet})"
  >
    <ellipse class="shadow" cx="-300" rx="260" ry="45"/>
    for side in [-1, 1] {
      foot = -320 + side * @stride
      <path
        class="leg"
        d="M{@hip.0} {@hip.1}L{foot + mix(30, 110, @stoop)} {@hip.1 / 2 - 30}L{foot} -220"
      />
      <path class="boot" d="M{foot} -220V-40h90"/>
    }
    <path class="jersey" d="M{@hip.0} {@hip.1}L{@neck.0} {@neck.1 + 60}"/>
    <g transform="translate({@neck.0} {@neck.1}) rotate({mix(0, 50, @stoop)})">
      <Head waller={waller}/>
    </g>
    <path
      class="arm"
      d="M{@neck.0 - 20} {@neck.1 + 70}Q{@neck.0 - 30} {(@neck.1 + @hands) / 2 + 170} -50 {@hands}"
    />
    <g transform="translate(0 {@hands})">
      match pose.activity {
        :hammering => {
          <path class="haft" d="M-40 0L60 -90"/>
          <path class="hammer" d="M20 -130L100 -50"/>
        }
        :drinking_tea => {
          <rect class="mug" x="-10" y="-70" width="100" height="120" rx="16"/>
          <path class="steam" d="M20 -100q-30 -40 0 -70t0 -70M65 -100q-30 -40 0 -70"/>
        }
        else => {}
      }
      <circle class="skin" cx="-35" r="48"/>
    </g>
  </g>
}

view Head(waller: Waller) {
  if waller == :morag { <path class="plait" d="M-70 -170q-90 50 -80 190"/> }
  <circle class="skin" cx="15" cy="-150" r="105"/>
  <circle class="skin" cx="120" cy="-140" r="24"/>
  if waller == :derek {
    <path class="beard" d="M-30 -140q60 50 145 30q0 100 -90 85q-60 -30 -55 -115"/>
  }
  <circle class="eye" cx="75" cy="-165" r="11"/>
  if waller == :morag {
    <path class="hat" d="M-95 -180a112 112 0 0 1 215 -20Z"/>
    <circle class="mug" cy="-295" r="36"/>
  } else {
    <path class="hat" d="M-100 -180q0 -100 120 -90q70 10 160 75Z"/>
  }
}
