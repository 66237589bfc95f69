// The belly cam, which looks along the wall and shows one slice through it to scale.
import ../replay/scene { Solid }
import ../wall/outline { depth_mm }
import ./paths { screen_x }

pub view EndOn(solids: List<Solid>, column: Int) {
  live sliced = solids.filter(solid => solid.outline.covers(column))
  live standing = @sliced.filter(solid => solid.whereabouts == :wall)

  <figure class="end-on">
    <svg viewBox="-160 -1600 1250 1680" aria-hidden="true">
      <rect class="ground" x="-160" width="1250" height="80"/>
      for solid in @sliced key (solid.part.stone, solid.part.is_wedge) {
        <rect
          class="slice"
          x={solid.out}
          y={-solid.outline.high_at(column)}
          width={depth_mm}
          height={solid.outline.high_at(column) - solid.outline.low_at(column)}
          rx="45"
        />
      }
      <path class="plumb" d="M{depth_mm} 0V-1600"/>
    </svg>
    <figcaption>
      "Belly cam"
      <b>"{@standing.map(solid => solid.out).max() else 0} mm"</b>
      "A slice at the " <span class="key">"▼ line"</span> ", end on. "
      "A stone falls at {depth_mm / 2} mm."
    </figcaption>
  </figure>
}

// The line in the main picture that shows where the slice is cut.
pub view SliceMark(column: Int) {
  <g class="slice-mark" transform="translate({screen_x(column)} 0)">
    <path class="cut" d="M0 -1450V20"/>
    <path class="pointer" d="M0 -1440l-50 -85h100Z"/>
  </g>
}
