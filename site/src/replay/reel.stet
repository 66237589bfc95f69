// The frames of the replay. They're played and scrubbed at an even pace, so slow motion is just a
// stretch in which the frames are closer together.
import ../afternoon/clock
import ./footage { tumble_starts }
import ./ticks { first_winter, full_time, year_of }

pub const frames_a_second = 60

// The last minutes before tea are shown in slow motion.
pub const rush_starts = clock.tea - 240

pub type Reel { pub readonly ticks: List<Int> }
  // The replay runs from the kick-off to full time, and never goes back or stands still.
  claim @ticks.size >= 1 and @ticks[0] == 0 and @ticks[@ticks.size - 1] == full_time
  claim every frame in 1..@ticks.size { @ticks[frame - 1] < @ticks[frame] }

pub fn Reel.new(tumble_years: [Int]) -> Reel {
  var frames: List<Int> = [0], tick = 0
  while tick < full_time {
    invariant frames.size >= 1 and frames[0] == 0 and frames[frames.size - 1] == tick <= full_time

    // Every stride is at least one tick, so the frames stay in order.
    invariant every frame in 1..frames.size { frames[frame - 1] < frames[frame] }

    tick = min(full_time, tick + stride(tick, tumble_years))
    frames.push(tick)
  }

  Reel { ticks: frames }
}

fn stride(tick: Int, tumble_years: [Int]) -> Int {
  if rush_starts <= tick < clock.tea { return 1 }
  if clock.tea <= tick < clock.after_tea { return 6 }
  if tick < first_winter {
    return if tick < clock.tools_down { 3 } else { 1 }
  }

  year = year_of(tick)
  if tumble_years.has(year) and tick >= tumble_starts(year) { 1 } else { 24 }
}

pub fn Reel.last_frame(self) -> Int { @ticks.size - 1 }

// The last frame that isn't later than the tick.
pub fn Reel.frame_of(self, tick: Int) -> Int {
  max(0, @ticks.partition_point(shown => shown <= tick) - 1)
}

// The first frame that isn't earlier than the tick.
pub fn Reel.frame_from(self, tick: Int) -> Int {
  min(@last_frame(), @ticks.partition_point(shown => shown < tick))
}

test "a tumble gets a frame for every tick" {
  (plain, slowed, falls) = (Reel([]), Reel([60]), tumble_starts(60))
  expect plain.frame_of(falls + 192) - plain.frame_of(falls) == 8
  expect slowed.frame_of(falls + 192) - slowed.frame_of(falls) == 192
  expect slowed.ticks[slowed.frame_of(clock.tea)] == clock.tea
}
