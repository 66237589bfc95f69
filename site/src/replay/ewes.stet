// Where the ewes are at each moment. They wander as the weather has it, and bolt from a tumble.
import ../wall/outline { column_mm }
import ../wall/stack { field_columns, field_mm }
import ../winters/weather { Winter }
import ./easing { ease, mix }
import ./footage { tumble_ends, tumble_starts }
import ./ticks { Season, year_of }

// A ewe who's this far past the edge of the field can't be seen, whichever way she's facing.
const out_of_sight_mm = 460

// `x` is in millimetres, `facing` is 1 for the right and -1 for the left, and `lean` runs from 0
// to 1. `stride` is how far her feet are from under her.
pub data Stance { x: Int, facing: Int, stride: Int, lean: F64 = 0.0, is_bolting: Bool = false }

// `ewe` is 0 for Barbara, whose side is the left, and 1 for Ewenice. `frights` has the years of the
// tumbles that she bolts from. This is none in the afternoon, and once she has run off.
pub fn stance_at(weather: [Winter], frights: [Int], ewe: Int, tick: Int) -> Stance? {
  spec has_bolted = frights.has(year_of(tick)) and tick > tumble_starts(year_of(tick))
  spec outward = if ewe == 0 { -1 } else { 1 }

  // She runs, facing her own side, only once a tumble has begun. Otherwise she's there, facing in.
  claim if result is some(seen) {
    seen.is_bolting == has_bolted and seen.facing == if has_bolted { outward } else { -outward }
  }

  claim if result is none { has_bolted or not 1 <= year_of(tick) <= weather.size }

  // Wherever in the field she was, she's gone once the stones have landed.
  claim if has_bolted and tick >= tumble_ends(year_of(tick)) and result is not none {
    not 0 <= weather[year_of(tick) - 1].ewes[ewe].column <= field_columns
  }

  year = year_of(tick)
  grazer = (try weather.get(year - 1)).ewes[ewe]
  (pasture, inward) = (grazer.column * column_mm, if ewe == 0 { 1 } else { -1 })
  refuge = if ewe == 0 { -out_of_sight_mm } else { field_mm + out_of_sight_mm }

  running_for = tick - tumble_starts(year)
  if frights.has(year) and running_for > 0 {
    run = run_mm(running_for)
    if run >= (pasture - refuge).abs() { return none }

    stride = mix(0, 90, (F64(running_for) / 3.0).sin())
    return Stance { x: pasture - inward * run, facing: -inward, stride, is_bolting: true }
  }

  came_from = if frights.has(year - 1) {
    refuge
  } else {
    weather[max(0, year - 2)].ewes[ewe].column * column_mm
  }

  x = mix(came_from, pasture, ease(Season.frost.progress(tick), 0.0, 1.0))
  Stance {
    x,
    facing: inward,
    stride: mix(0, 35, (F64(x) / 30.0).sin()),
    lean: if grazer.lean_kg > 0 { Season.grazing.strength(tick) } else { 0.0 },
  }
}

// She gathers speed, and could cross the whole field in the time that the stones take to land.
fn run_mm(ticks_gone: Int) -> Int { 3 * ticks_gone + ticks_gone * ticks_gone / 10 }

// A running ewe always gains ground, never jumps, and doesn't vanish while she could be seen.
pub proof fn runs_smoothly(weather: [Winter], frights: [Int], ewe: Int, tick: Int) {
  spec year = year_of(tick)

  require 1 <= year <= weather.size and 0 <= ewe < weather[year - 1].ewes.size
  require 0 <= weather[year - 1].ewes[ewe].column <= field_columns

  claim if stance_at(weather, frights, ewe, tick) is some(before) and before.is_bolting {
    match stance_at(weather, frights, ewe, tick + 1) {
      some(after) => 0 < (after.x - before.x) * before.facing <= 50
      none => if ewe == 0 { before.x < -400 } else { before.x > field_mm + 400 }
    }
  }
}
