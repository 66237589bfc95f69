// One of the two television pictures.
import icons { Icon }
import ../afternoon/clock
import ../analysis/difference { marks }
import ../analysis/inquiry { titles }
import ../coverage { Side }
import ../panels/bench { TakeItBack }
import ../replay/building
import ../replay/easing { ramp }
import ../replay/ewes { Stance, stance_at }
import ../replay/footage { tumble_years }
import ../replay/rubble { clear_of_wall_mm }
import ../replay/scene { Scene, Solid }
import ../replay/ticks { Season, is_afternoon, year_of }
import ../studio { Inquiry, Pick }
import ../wall/loads { all_loads, loads_through }
import ../wall/stack { Stack }
import ../winters/weather { ewe_names }
import ./camera
import ./end_on { EndOn, SliceMark }
import ./flock { Bleats, Flock }
import ./masonry { Boulder, WallCore }
import ./pen { Pen, Ring, Trail }
import ./scenery { Fells, Pitch }
import ./waller { Figure, feet_out }

// A stone that's less far out than this is drawn as a part of the wall.
const within_wall_mm = 300

// A stone that's this far out is drawn in front of the ewes, just before it's clear of the wall.
const flock_out_mm = 600

pub view Screen(side: Side) {
  live channel = studio.coverage.on(side)
  live feed = @channel.feed
  live scene = @feed.scene_at(studio.tick)
  live wall = @feed.wall_at(studio.tick)
  live filmed = studio.coverage.filmed_on(side)
  live frights = tumble_years(@filmed)
  live stances = List.filled_by(
    ewe_names.size,
    ewe => stance_at(studio.game.weather, @frights, ewe, studio.tick),
  )

  // While a stone is under discussion, only its own screen is showing.
  live picked_piece = if studio.picked is some(pick) { @wall.index_of(pick.stone) } else { none }

  // The column that the belly cam cuts, while it's showing.
  live slice: Int? = if is_afternoon(studio.tick) or @picked_piece is not none {
    none
  } else {
    camera.trouble_column(@filmed, studio.tick)
  }

  live shot = match (@picked_piece, @slice) {
    (some(index), _) => camera.close_on(@wall.pieces[index].outline.middle())
    (none, some(column)) => camera.directed(@filmed, studio.tick).showing(column)
    (none, none) => camera.directed(@filmed, studio.tick)
  }

  <section id="screen-{side.number}">
    <div class="screen" id="picture-{side.number}">
      <div class="top-line">
        <h2 class="caption">{@channel.caption}</h2>
        if studio.topic is none and @channel.role == :yours { <TakeItBack/> }
      </div>
      <svg
        class="picture"
        class.penned={studio.shows_pen and not @wall.pieces.is_empty()}
        viewBox={@shot.view_box()}
        preserveAspectRatio="xMidYMid slice"
        role="img"
        aria-label="The wall: {@channel.caption},  {ticks.label(studio.tick)}"
      >
        <Backdrop side={side} wall={@wall}/>
        <Cast side={side} scene={@scene} stances={@stances}/>
        if @slice is some(column) { <SliceMark column={column}/> }
        <Drawings side={side} scene={@scene} wall={@wall} picked_piece={@picked_piece}/>
        <Bleats stances={@stances}/>
      </svg>
      if side == :left and studio.shows_pen and studio.topic is none and studio.frame > 0 {
        <p class="hint">"Yellow lines show the weight. Pick a stone for its card."</p>
      }
    </div>
    <div class="touchline">
      if @slice is some(column) { <EndOn solids={@scene.solids} column={column}/> }
      if studio.topic is none { <Inquiries side={side}/> }
    </div>
  </section>
}

view Backdrop(side: Side, wall: Stack) {
  live severity = F64(studio.coverage.on(side).feed.winter_at(studio.tick)?.frost.severity else 0)
  live chill = Season.frost.strength(studio.tick) * @severity / 10.0
  live snow = ramp(@chill, 0.35, 0.9)
  live dusk = ramp(F64(studio.tick), F64(clock.after_tea), F64(clock.tools_down))

  <Fells dusk={if is_afternoon(studio.tick) { @dusk } else { 0.0 }} chill={@chill} snow={@snow}/>
  <WallCore wall={wall} snow={@snow}/>
  <Pitch ground={wall.ground} snow={@snow}/>
}

// The stones, the waller and the sheep, from the back to the front.
view Cast(side: Side, scene: Scene, stances: List<Stance?>) {
  live feed = studio.coverage.on(side).feed
  live pose = if is_afternoon(studio.tick) {
    some(building.pose_at(@feed.heap, @feed.future, studio.tick))
  } else {
    none
  }

  // Stones that are still within the wall's thickness keep the order in which they were laid, and
  // so do those that are toppling out of it together.
  live solids = scene.solids.sorted_by(solid => if solid.out < within_wall_mm {
    0
  } else {
    max(solid.out, clear_of_wall_mm)
  })

  live figures_out = @pose.map(feet_out) else flock_out_mm

  <Boulders side={side} solids={@solids.filter(solid => solid.out < @figures_out)}/>
  if @pose is some(pose) { <Figure waller={@feed.future.waller} pose={pose}/> }
  <Flock stances={stances}/>
  <Boulders side={side} solids={@solids.filter(solid => solid.out >= @figures_out)}/>
}

view Boulders(side: Side, solids: List<Solid>) {
  live year = year_of(studio.tick)
  live marked =
    marks(if studio.wants_marks { studio.differences } else { [] }, studio.coverage.on(side).role)

  for solid in solids key (solid.part.stone, solid.part.is_wedge) {
    <Boulder
      solid={solid}
      stone={studio.game.heap.stones[solid.part.stone]}
      year={@year}
      is_gain={if solid.part.is_wedge { none } else { @marked.get(solid.part.stone) }}
      on.click={studio.show_card(Pick { side, stone: solid.part.stone })}
    />
  }
}

// What the commentator draws over the picture.
view Drawings(side: Side, scene: Scene, wall: Stack, picked_piece: Int?) {
  live feed = studio.coverage.on(side).feed
  live shows_trail = studio.trail.size > 1
  live shows_weights = studio.shows_pen and not @shows_trail

  if @shows_trail {
    <Trail solids={studio.trail.filter_map(stone => scene.find(stone))}/>
  }
  if @shows_weights {
    outs = wall.pieces.map(piece => @feed.tally_at(piece.part.stone, studio.tick).moved_mm())
    <Pen
      side={side}
      wall={wall}
      outs={outs}
      loads={picked_piece.map(index => loads_through(wall, index)) else all_loads(wall)}
      moving={scene.solids.filter(solid => solid.whereabouts is :air | :hands)}
    />
  }
  if studio.picked is some(pick) and scene.find(pick.stone) is some(solid) {
    <Ring solid={solid} name={@feed.name_of(pick.stone)} shows_weights={@shows_weights}/>
  }
}

// The buttons go under the picture on a phone, and whenever they could hide a mark.
view Inquiries(side: Side) {
  live years = studio.coverage.on(side).feed.tumbles_by(studio.tick).map(tumble => tumble.year)

  <div class="inquiries" class.overlaid={studio.rematch is none}>
    for tumble, title in titles(@years) key tumble {
      <button on.click={studio.inquire(Inquiry { side, tumble })}>
        <Icon name={icons.rewind}/>
        <span><span class="lead">"Follow the blame: "</span>{title}</span>
      </button>
    }
  </div>
}
