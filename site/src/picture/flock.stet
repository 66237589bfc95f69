// The ewes. They're drawn from the weather and the tick alone, so they're the same at every wall.
import ../replay/ticks { Season, ease, mix, year_of }
import ../winters/weather { Winter }
import ./paths { screen_x, screen_y }

pub view Flock(weather: [Winter], tick: Int) {
  live year = year_of(tick)

  winter = weather.get(@year - 1) else return

  for i, ewe in winter.ewes key i {
    came_from = weather[max(0, @year - 2)].ewes[i].column
    x = mix(screen_x(came_from), screen_x(ewe.column), ease(Season.frost.progress(tick), 0.0, 1.0))
    lean = if ewe.lean_kg > 0 { Season.grazing.strength(tick) } else { 0.0 }
    <g
      class="ewe"
      class.leaning={lean > 0.5}
      transform="translate({x} {screen_y(0, mix(560, 260, lean))}) scale({1 - 2 * i} 1) skewX({mix(0, 12, lean)})"
    >
      <Ewe stride={mix(0, 35, (F64(x) / 30.0).sin())}/>
    </g>
  }
}

view Ewe(stride: Int) {
  <ellipse class="shadow" rx="290" ry="40"/>
  <path
    class="legs"
    d="M-160 -200l{stride} 190M-100 -200l{-stride} 190M100 -200l{stride} 190M160 -200l{-stride} 190"
  />
  <path
    class="fleece"
    d="M-200 -170a80 80 0 0 1 -70 -120a85 85 0 0 1 60 -140a95 95 0 0 1 150 -40a100 100 0 0 1 150 5a90 90 0 0 1 140 60a85 85 0 0 1 20 150a80 80 0 0 1 -110 85a130 130 0 0 1 -170 10a130 130 0 0 1 -170 -10Z"
  />
  <ellipse class="raddle" cx="-110" cy="-370" rx="50" ry="34"/>
  <path
    class="head"
    d="M215 -470q70 -50 130 10l55 100q0 55 -65 40q-130 -40 -120 -150M240 -470q-60 -35 -100 5q45 45 100 20"
  />
  <circle class="eye" cx="315" cy="-425" r="12"/>
  <path class="shove" d="M-340 -470l-70 -45M-370 -350h-85M-345 -235l-70 45"/>
}
