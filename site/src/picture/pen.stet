// The commentator's pen. Each stroke runs from a stone's centre of gravity, through one of its
// contact points, to the stone beneath, and is thicker for a greater weight.
import ../coverage { Side }
import ../replay/scene { Solid }
import ../units { kilograms }
import ../wall/loads { Load }
import ../wall/stack { Stack, field_mm }
import ./labels { clear_of_weights, spread, weight_rows }
import ./masonry { Silhouette }
import ./paths { screen_x, screen_y }

// A stone's name is centred at least this far inside the field, so that all of it shows.
const name_margin_mm = 350

// `outs` says how far each of the wall's pieces has crept forward, and `moving` has the stones that
// are passing in front of it.
pub view Pen(side: Side, wall: Stack, outs: List<Int>, loads: List<Load>, moving: List<Solid>) {
  live heaviest = F64(loads.map(load => load.grams).max() else 1)
  live weights = footings(wall, loads)
  live places = spread(@weights.map(((x, _)) => x))

  // The pen goes over the sheep, and they can be in front of a moving stone. So no order of drawing
  // would put that stone over the pen, and it's cut out instead. A mask softens the lines a little,
  // so it's off when nothing's moving.
  <mask
    id="pen-mask-{side.number}"
    maskUnits="userSpaceOnUse"
    x="0"
    y="-1900"
    width={field_mm}
    height="2900"
  >
    <rect fill="white" y="-1900" width={field_mm} height="2900"/>
    for solid in moving key (solid.part.stone, solid.part.is_wedge) { <Silhouette solid={solid}/> }
  </mask>
  <g class="pen" mask={if moving.is_empty() { none } else { "url(#pen-mask-{side.number})" }}>
    for i, load in loads key i {
      share = F64(load.grams) / @heaviest
      (x, y) = contact_point(wall, outs, load)
      <g opacity={min(1.0, 0.3 + 3.0 * share).round_to(2)}>
        <path d={stroke(wall, outs, load)} stroke-width={(5.0 + 36.0 * share).round()}/>
        <circle cx={x} cy={y} r={(9.0 + 18.0 * share).round()}/>
      </g>
    }
    for i, (x, grams) in @weights key i {
      (place, y) = (@places[i], weight_rows[i % 2])

      // A weight that has had to give way is still joined to the middle of its stone.
      <path class="elbow" d="M{x} 5L{place} 25"/>
      <path class="leader" d="M{place} 25V{y - 65}"/>
      <text x={place} y={y}>"{kilograms(grams)} kg"</text>
    }
  </g>
}

fn contact_point(wall: Stack, outs: [Int], load: Load) -> (Int, Int) {
  height = wall.pieces[load.piece].outline.low_at(load.contact.column)
  (screen_x(load.contact.column), screen_y(height, outs[load.piece]))
}

fn centre(wall: Stack, outs: [Int], index: Int) -> (Int, Int) {
  outline = wall.pieces[index].outline
  (screen_x(outline.balance()), screen_y(outline.middle_height(), outs[index]))
}

fn stroke(wall: Stack, outs: [Int], load: Load) -> Text {
  (from_x, from_y) = centre(wall, outs, load.piece)
  (x, y) = contact_point(wall, outs, load)
  down_to_contact = "M{from_x} {from_y}Q{x} {from_y + 15} {x} {y}"
  below = load.contact.on else return down_to_contact
  (to_x, to_y) = centre(wall, outs, below)
  "{down_to_contact}Q{x} {to_y - 15} {to_x} {to_y}"
}

// Where each stone that's on the ground is, from left to right, and what weight it hands over.
fn footings(wall: Stack, loads: [Load]) -> List<(Int, Int)> {
  var grams_at = Map<Int, Int>()
  for load in loads {
    x = screen_x(wall.pieces[load.piece].outline.middle())
    if load.contact.on is none { grams_at.get_or_insert(x, 0) += load.grams }
  }

  grams_at.map((x, grams) => (x, grams)).sorted()
}

// The ring that's drawn round the stone under discussion.
pub view Ring(solid: Solid, name: Str, shows_weights: Bool) {
  live middle = solid.outline.middle()
  live x = screen_x(@middle).clamp(name_margin_mm, field_mm - name_margin_mm)
  live under = screen_y(solid.outline.low_at(@middle), solid.out) + 85
  live over = screen_y(solid.outline.high_at(@middle), solid.out) - 35

  <g class="ring">
    <path d={paths.face(solid.outline)} transform="translate(0 {screen_y(0, solid.out)})"/>
    <text x={@x} y={if shows_weights { clear_of_weights(@under, @over) } else { @under }}>
      {name}
    </text>
  </g>
}

// Arrows that lead from each of these stones to the next.
pub view Trail(solids: List<Solid>) {
  live points = solids.map(
    solid => (screen_x(solid.outline.middle()), screen_y(solid.outline.middle_height(), solid.out))
  )

  <g class="trail">
    for i in 1..@points.size {
      (from_x, from_y) = @points[i - 1]
      (across, down) = (F64(@points[i].0 - from_x), F64(@points[i].1 - from_y))
      <path
        transform="translate({from_x} {from_y}) rotate({down.atan2(across).to_degrees()})"
        d="M15 0H{across.hypot(down) - 25.0}m-45 -38l45 38l-45 38"
      />
    }
  </g>
}
