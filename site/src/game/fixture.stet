// A whole match, worked out from its seed before any of it is shown.
import ../afternoon/clock
import ../afternoon/heap { Heap, tip_out }
import ../afternoon/moves { Turn, wall_from }
import ../afternoon/wallers { Temper }
import ../wall/stack { Stack }
import ../winters/century { Century, endure }
import ../winters/weather { Winter, forecast }

pub table Waller | first_name: Str | surname: Str | temper: Temper | minutes_spare: Int {
  morag          | "Morag"         | "Tweedie"    | :careful       | 3
  derek          | "Derek"         | "Haigh"      | :brisk         | 22
}

// One wall, from its first stone to its hundredth winter.
pub data Future { waller: Waller, turns: List<Turn>, century: Century }

// Whether the wall is the one that its turns build from this heap, and is aged by these winters.
pub spec fn Future.comes_from(self, heap: Heap, weather: [Winter]) -> Bool {
  @century.is_aged_by(weather) and @century.walls[0].value == wall_from(heap.stones, @turns)
}

pub type Fixture {
  pub readonly heap: Frozen<Heap>,
  pub readonly weather: List<Winter>,
  pub readonly home: Frozen<Future>,
  pub readonly away: Frozen<Future>,
}
  // Both walls are built from the same heap, and aged by the same frost and the same sheep.
  claim @home.comes_from(@heap.value, @weather) and @away.comes_from(@heap.value, @weather)

pub fn Fixture.new(seed: Int) -> Fixture {
  (heap, weather, before_tea) = (tip_out(seed), forecast(seed), 33 + seed.floor_mod(9))
  home = play_out(heap, weather, :morag, afternoon_of(:morag, heap, before_tea))
  away = play_out(heap, weather, :derek, afternoon_of(:derek, heap, before_tea))
  Fixture { heap: Frozen.of(heap), weather, home: Frozen.of(home), away: Frozen.of(away) }
}

fn afternoon_of(waller: Waller, heap: Heap, before_tea: Int) -> List<Turn> {
  clock.schedule(wallers.build(heap, waller.temper, before_tea), before_tea, waller.minutes_spare)
}

pub fn play_out(heap: Heap, weather: [Winter], waller: Waller, take turns: List<Turn>) -> Future {
  claim result.comes_from(heap, weather) and result.turns == old turns and result.waller == waller

  Future {
    waller,
    century: endure(wall_from(heap.stones, turns), heap.stones.size, weather),
    turns,
  }
}

pub fn Fixture.future_of(self, waller: Waller) -> Frozen<Future> {
  if waller == @home.waller { @home } else { @away }
}

// The wall as it stood when the tools went down.
pub fn Future.finished_wall(self) -> Frozen<Stack> { @century.walls[0] }

pub fn Future.turn_of(self, stone: Int) -> Turn? {
  @turns.first_where(turn => turn.move.stone == stone)
}
