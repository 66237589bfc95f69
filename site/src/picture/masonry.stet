// Drawings of stones.
import ../afternoon/stones { Rock, Stone }
import ../replay/easing { ramp }
import ../replay/scene { Solid }
import ../wall/outline { Outline, depth_mm }
import ../wall/stack { Stack }
import ../winters/century { tipping_mm }
import ./marks { Mark }
import ./paths { screen_x, screen_y }

// Each rock's shading, which every drawing on the page shares.
pub view RockPaints() {
  <svg class="paints" aria-hidden="true">
    for rock in Rock.all {
      for tone in 0..3 {
        <linearGradient
          id="paint-{Int(rock)}-{tone}"
          class="{rock.name} tone-{tone}"
          x2="0.25"
          y2="1"
        >
          <stop class="lit" offset="0"/>
          <stop class="body" offset="0.55"/>
          <stop class="shade" offset="1"/>
        </linearGradient>
      }
    }
  </svg>
}

// What's seen behind the faces of a wall: the tops of its highest stones, and its dark heart.
pub view WallCore(wall: Stack, snow: F64) {
  live highest = Set.of(wall.uppermost.filter_map(index => index))

  <g class="tops" fill="hsl(50 12% {(60.0 + 38.0 * snow).round()}%)">
    for index, piece in wall.pieces key index {
      if @highest.has(index) { <Top outline={piece.outline}/> }
    }
  </g>
  <path class="heart" d={paths.under(wall.skyline, 0, 0)}/>
}

view Top(outline: Outline) { <path d={paths.top(outline, depth_mm / 2)}/> }

// Lichen spreads over a stone as the years go by. It's marked as a gain or a loss, unless `is_gain`
// is none.
pub view Boulder(solid: Solid, stone: Stone, year: Int, is_gain: Bool?, ...g) {
  live outline = solid.outline

  // A stone in the wall blushes as it nears the point of falling, and casts a longer shadow.
  live bulge = if solid.whereabouts == :wall {
    ramp(F64(solid.out), 30.0, F64(tipping_mm)).round_to(2)
  } else {
    0.0
  }
  live depth_seen = if solid.whereabouts == :wall { solid.out / 3 * 3 } else { depth_mm / 2 }

  <g
    class="boulder {stone.rock.name} in-{solid.whereabouts.name}"
    class.wedge={solid.part.is_wedge}
    role="presentation"
    data-stone={stone.number()}
    transform="translate(0 {screen_y(0, solid.out)})"
    ...
  >
    if @bulge > 0.0 {
      <path
        class="overhang"
        d={paths.face(@outline)}
        transform="translate(0 {@depth_seen / 3})"
        opacity={@bulge}
      />
    }
    if @depth_seen > 0 { <path class="top" d={paths.top(@outline, @depth_seen)}/> }
    <Face outline={@outline} stone={stone}/>
    if @bulge > 0.0 {
      <path class="bulge" d={paths.face(@outline)} opacity={@bulge}/>
    }
    if not solid.part.is_wedge {
      <Markings outline={@outline} id={stone.id} year={year}/>
    }
    if is_gain is some(gained) {
      <Mark outline={@outline} depth={@depth_seen} is_gain={gained}/>
    }
  </g>
}

// All that's seen of a stone that isn't in the wall, for cutting it out of a mask.
pub view Silhouette(solid: Solid) {
  <g fill="black" transform="translate(0 {screen_y(0, solid.out)})">
    <path d={paths.top(solid.outline, depth_mm / 2)}/>
    <path d={paths.face(solid.outline)}/>
  </g>
}

view Face(outline: Outline, stone: Stone) {
  <path class="face" d={paths.face(outline)} fill="url(#paint-{Int(stone.rock)}-{stone.id % 3})"/>
}

view Markings(outline: Outline, id: Int, year: Int) {
  live reach = outline.width() * 2
  live spread = max(0, year - id * 37 % 110) * 28 / 100

  <g transform="translate({screen_x(outline.middle())} {-outline.middle_height()})">
    <path
      class="grain"
      d="M{-@reach} {id % 5 * 6 - 22}l{@reach} {id % 7 - 3}m{id % 3 * 9 - 12} 27l{@reach * 2 / 3} {id % 4 - 2}"
    />
    if @spread > 0 {
      <g class="lichen-{id % 3}" transform="translate({(id % 5 - 2) * @reach / 3} 0)">
        <ellipse rx={@spread * 4 / 3} ry={@spread}/>
        <circle cx={@spread * 3 / 2} cy={@spread / 2} r={@spread / 2}/>
      </g>
    }
  </g>
}

// A stone by itself. All portraits are to the same scale.
pub view Portrait(outline: Outline, stone: Stone) {
  <svg class="portrait" viewBox="-290 -170 580 340" aria-hidden="true">
    <Face outline={outline.centred_on(0, 0)} stone={stone}/>
    <Markings outline={outline.centred_on(0, 0)} id={stone.id} year={0}/>
  </svg>
}
