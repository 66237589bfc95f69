// The field that the match is played in.
import ../afternoon/moves { wall_end, wall_start }
import ../wall/stack { field_mm }
import ./paths { screen_x }

const far_fell =
  "M0 -1420Q450 -1740 1000 -1560T1900 -1520Q2500 -1790 3100 -1580T{field_mm} -1560V0H0Z"

const near_fell = "M0 -1050Q700 -1330 1500 -1150T2900 -1120T{field_mm} -1240V0H0Z"
const meadow = "M0 -620Q1100 -800 2100 -660T{field_mm} -700V0H0Z"

// `dusk`, `chill` and `snow` each run from 0 to 1.
pub view Fells(dusk: F64, chill: F64, snow: F64) {
  <rect class="sky" y="-1900" width={field_mm} height="1900"/>
  <rect class="dusk" y="-1900" width={field_mm} height="900" opacity={dusk}/>
  <rect class="overcast" y="-1900" width={field_mm} height="900" opacity={chill}/>
  <path class="cloud" d="M1250 -1700h420m-300 -55h210M3250 -1720h380m-250 -50h150M180 -1690h200"/>
  <path class="far" d={far_fell}/>
  <path class="near" d={near_fell}/>
  <path
    class="field-walls"
    d="M330 -1160L150 -650M1250 -1190L1420 -720M2500 -1060L2380 -640M3550 -1230L3830 -660M0 -880Q900 -1030 2000 -880T{field_mm} -960"
  />
  <path class="meadow" d={meadow}/>
  for (x, y) in [(140, -760), (1010, -1040), (2760, -790), (3880, -860)] key x {
    <g transform="translate({x} {y})">
      <path class="trunk" d="M0 0v-110"/>
      <path class="leaves" d="M-80 -80a62 62 0 0 1 -5 -120a88 88 0 0 1 170 0a62 62 0 0 1 -5 120Z"/>
    </g>
  }
  <path class="snow" d={far_fell} opacity={snow * 0.7}/>
}

// The turf follows the ground as the frost lifts it.
pub view Pitch(ground: List<Int>, snow: F64) {
  live turf = paths.under(ground + [0], 0, 1000)

  <path class="turf" d={@turf}/>
  <path class="mown" d="M0 130h{field_mm}v130H0ZM0 420h{field_mm}v190H0ZM0 820h{field_mm}v180H0Z"/>
  <path class="snow" d={@turf} opacity={snow * 0.7}/>
  for x in [screen_x(wall_start) - 150, screen_x(wall_end)] {
    <g transform="translate({x} 0)">
      <path class="gatepost" d="M0 20V-1380q70 -110 140 0V20Z"/>
      <path class="tooling" d="M35 -1250v260M100 -900v330M45 -480v240"/>
      <path class="tuft" d="M10 30l-35 -80m50 80l-5 -105m110 105l25 -90m-5 90l50 -60"/>
    </g>
  }
}
