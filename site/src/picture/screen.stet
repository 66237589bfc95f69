// One of the two television pictures.
import ../afternoon/clock
import ../analysis/figures { trouble_column }
import ../replay/building
import ../replay/scene { Solid }
import ../replay/ticks { Season, is_afternoon, ramp, year_of }
import ../studio { Pick }
import ../wall/loads { all_loads, loads_through }
import ../wall/stack { Part }
import ./end_on { EndOn }
import ./flock { Flock }
import ./masonry { Boulder, WallCore }
import ./pen { Pen, Ring }
import ./scenery { Fells, Pitch }
import ./waller { Figure }

pub view Screen(side: Int) {
  live feed = studio.feeds[side]
  live tick = studio.tick
  live solids = back_to_front(@feed.scene_at(@tick).solids)
  live pose = if is_afternoon(@tick) {
    some(building.pose_at(@feed.heap, @feed.future, @tick))
  } else {
    none
  }

  // Stones are drawn behind or in front of the waller and the sheep, by how far out they are.
  live figures_out = max(300, @pose?.hands.out else 600)
  live wall = @feed.wall_at(@tick)
  live severity = F64(@feed.winter_at(@tick)?.frost.severity else 0)
  live chill = Season.frost.strength(@tick) * @severity / 10.0
  live snow = ramp(@chill, 0.15, 0.9)
  live dusk = if is_afternoon(@tick) {
    ramp(F64(@tick), F64(clock.after_tea), F64(clock.tools_down))
  } else {
    0.0
  }

  live picked = if studio.picked?.side == side { studio.picked?.stone } else { none }
  live picked_index = if @picked is some(stone) { @wall.index_of(stone) } else { none }
  live name = @feed.future.waller.first_name

  <section class="screen" id="screen-{side}" aria-label="{@name}'s wall">
    <svg
      class="picture"
      class.penned={studio.shows_pen and not @wall.pieces.is_empty()}
      viewBox="0 -1850 4000 2800"
      role="img"
      aria-label="{@name}'s wall, {ticks.label(@tick)}"
    >
      <Fells dusk={@dusk} chill={@chill} snow={@snow}/>
      <WallCore wall={@wall} snow={@snow}/>
      <Pitch ground={@wall.ground} snow={@snow}/>
      <Boulders side={side} solids={@solids.filter(solid => solid.out < @figures_out)}/>
      if @pose is some(pose) { <Figure waller={@feed.future.waller} pose={pose}/> }
      <Flock weather={@feed.future.century.weather} tick={@tick}/>
      <Boulders side={side} solids={@solids.filter(solid => solid.out >= @figures_out)}/>
      if studio.shows_pen {
        outs = @wall.pieces.map(piece => @feed.tally_at(piece.part.stone, @tick).moved() / 1000)
        <Pen
          wall={@wall}
          outs={outs}
          loads={
            if @picked_index is some(index) {
              loads_through(@wall, index)
            } else {
              all_loads(@wall)
            }
          }
        />
      }
      if @picked is some(stone)
          and @solids.first_where(solid => solid.part == Part { stone }) is some(solid) {
        <Ring solid={solid} name={@feed.heap.stones[stone].name}/>
      }
    </svg>
    if not is_afternoon(@tick) {
      <EndOn solids={@solids} column={trouble_column(@feed, @tick)}/>
    }
    <h2 class="caption">"{@name} {@feed.future.waller.surname}"</h2>
  </section>
}

// Stones that are still within the wall's thickness keep the order in which they were laid.
fn back_to_front(solids: [Solid]) -> List<Solid> {
  solids.sorted_by(solid => if solid.out < 300 { 0 } else { max(solid.out, 620) })
}

view Boulders(side: Int, solids: List<Solid>) {
  live year = year_of(studio.tick)

  for solid in solids key (solid.part.stone, solid.part.is_wedge) {
    <Boulder
      solid={solid}
      stone={studio.game.heap.stones[solid.part.stone]}
      year={@year}
      on.click={studio.show_card(Pick { side, stone: solid.part.stone })}
    />
  }
}
