import ../game/rounds { Round }
import ../winters/weather { forecast, winters }
import ./footage { tumble_ends }
import ./reel { Reel }
import ./ticks { first_winter, full_time }

// No part of a ewe is further than this from her middle.
const nose_mm = 400

fn is_off_the_field(stance: Stance) -> Bool { stance.x < -nose_mm or stance.x > 4000 + nose_mm }

// Between them, these have a bolt in every year, both alone and straight after another.
fn years_of(pattern: Int) -> List<Int> {
  List.filled_by(winters, index => index + 1).filter(year => year % 2 != pattern)
}

test "from one frame to the next, a ewe never jumps, and comes and goes only off the field" {
  (weather, frights) = (forecast(each(Round.all).seed), years_of(each(0..3)))
  frames = Reel(frights).ticks.filter(tick => tick >= first_winter)
  for ewe in 0..2 {
    stances = frames.map(tick => stance_at(weather, frights, ewe, tick))
    for frame in 1..frames.size {
      match (stances[frame - 1], stances[frame]) {
        (some(before), some(after)) => expect (after.x - before.x).abs() <= 130
        (some(last), none) => expect last.is_bolting and is_off_the_field(last)
        (none, some(first)) => expect is_off_the_field(first)
        (none, none) => continue
      }
    }
  }
}

test "she runs for her own side in every frame, with her legs going, until she's gone for the year" {
  (weather, (ewe, outward)) = (forecast(each(Round.all).seed), each((0, -1), (1, 1)))
  for year in 1..=winters {
    var before = stance_at(weather, [year], ewe, tumble_starts(year)) else panic("she's there")
    expect before.facing == -outward and not before.is_bolting

    var tick = tumble_starts(year) + 1, strides = Set<Int>()
    while stance_at(weather, [year], ewe, tick) is some(now) {
      expect now.is_bolting and now.facing == outward and (now.x - before.x) * outward > 0
      strides.add(now.stride)
      before = now
      tick += 1
    }

    expect tick <= tumble_ends(year) and strides.size > 20
    for later in tick..Season.spring.ends(year) {
      expect stance_at(weather, [year], ewe, later) is none
    }
  }
}

test "she walks back in through the next frost, and no other moment is any different" {
  (weather, (ewe, inward)) = (forecast(each(Round.all).seed), each((0, 1), (1, -1)))
  for year in 1..winters {
    walk = List.filled_by(25, frame => {
      tick = Season.frost.starts(year + 1) + 24 * frame
      stance_at(weather, [year], ewe, tick) else panic("she's on her way")
    })

    expect walk.all(stance => stance.facing == inward and not stance.is_bolting)
    for frame in 1..walk.size { expect (walk[frame].x - walk[frame - 1].x) * inward > 0 }
    for tick in Season.frost.starts(year - 1)..=min(Season.spring.ends(year + 2), full_time) by 24 {
      if tumble_starts(year) < tick < Season.grazing.starts(year + 1) { continue }
      expect stance_at(weather, [year], ewe, tick) == stance_at(weather, [], ewe, tick)
    }
  }
}

test "several tumbles in one year make one bolt" {
  (weather, ewe) = (forecast(Round.final.seed), each(0, 1))
  for tick in tumble_starts(60)..Season.spring.ends(61) {
    expect stance_at(weather, [60, 60], ewe, tick) == stance_at(weather, [60], ewe, tick)
  }
}

test "after a tumble in year 100, they don't come back" {
  (weather, ewe) = (forecast(Round.final.seed), each(0, 1))
  expect stance_at(weather, [100], ewe, full_time) is none
  expect stance_at(weather, [99], ewe, full_time) is not none
}
