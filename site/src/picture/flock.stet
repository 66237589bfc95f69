// Drawings of the ewes.
import ../replay/easing { mix }
import ../replay/ewes { Stance }
import ./paths { screen_y }

pub view Flock(stances: List<Stance?>) {
  for i, seen in stances key i {
    ewe = seen else continue
    <g
      class="ewe"
      class.leaning={ewe.lean > 0.5}
      transform="translate({ewe.x} {ground_under(ewe)}) scale({ewe.facing} 1) skewX({mix(0, 12, ewe.lean)})"
    >
      <Ewe stride={ewe.stride}/>
    </g>
  }
}

// The words are drawn apart from the ewes, so that they're never mirrored or behind a stone.
pub view Bleats(stances: List<Stance?>) {
  for i, seen in stances key i {
    if seen is some(ewe) and ewe.is_bolting {
      <text class="bleat" x={ewe.x + 210 * ewe.facing} y={ground_under(ewe) - 560}>"Baa!"</text>
    }
  }
}

fn ground_under(ewe: Stance) -> Int { screen_y(0, mix(560, 260, ewe.lean)) }

view Ewe(stride: Int) {
  <ellipse class="shadow" rx="290" ry="40"/>
  <path
    class="legs"
    d="M-160 -200l{stride} 190M-100 -200l{-stride} 190M100 -200l{stride} 190M160 -200l{-stride} 190"
  />
  <path
    class="fleece"
    d="M-200 -170a80 80 0 0 1 -70 -120a85 85 0 0 1 60 -140a95 95 0 0 1 150 -40a100 100 0 0 1 150 5a90 90 0 0 1 140 60a85 85 0 0 1 20 150a80 80 0 0 1 -110 85a130 130 0 0 1 -170 10a130 130 0 0 1 -170 -10Z"
  />
  <ellipse class="raddle" cx="-110" cy="-370" rx="50" ry="34"/>
  <path
    class="head"
    d="M215 -470q70 -50 130 10l55 100q0 55 -65 40q-130 -40 -120 -150M240 -470q-60 -35 -100 5q45 45 100 20"
  />
  <circle class="eye" cx="315" cy="-425" r="12"/>
  <path class="shove" d="M-340 -470l-70 -45M-370 -350h-85M-345 -235l-70 45"/>
}
