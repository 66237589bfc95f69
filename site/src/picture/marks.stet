// The marks on stones whose fate the substitution has changed. A gain has a solid edge and a plus
// in a circle, and a loss has a broken edge and a minus in a square.
import ../wall/outline { Outline }
import ./paths { screen_x }

// `depth` is how much of the stone's top can be seen, which may be all that shows in the rubble.
pub view Mark(outline: Outline, depth: Int, is_gain: Bool) {
  <g class="mark" class.gain={is_gain} class.loss={not is_gain}>
    if depth > 0 { <path class="edge" d={paths.top(outline, depth)}/> }
    <path class="edge" d={paths.face(outline)}/>
    <g transform="translate({screen_x(outline.middle())} {-outline.middle_height()})">
      <Sign is_gain={is_gain}/>
    </g>
  </g>
}

view Sign(is_gain: Bool) {
  if is_gain {
    <circle class="disc" r="52"/>
    <path class="sign" d="M-32 0H32M0 -32V32"/>
  } else {
    <rect class="disc" x="-46" y="-46" width="92" height="92"/>
    <path class="sign" d="M-32 0H32"/>
  }
}

pub view MarkKey() {
  <ul class="mark-key" aria-label="Key to the marks">
    for is_gain in [true, false] {
      <li class.gain={is_gain} class.loss={not is_gain}>
        <svg
          viewBox="-60 -60 120 120"
          role="img"
          aria-label={if is_gain { "Plus" } else { "Minus" }}
        >
          <Sign is_gain={is_gain}/>
        </svg>
        if is_gain { "Gain: saved or delayed" } else { "Loss: lost or hastened" }
      </li>
    }
  </ul>
}
