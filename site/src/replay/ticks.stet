// A tick names one moment of a match. The afternoon has a tick for each second, and the years
// follow.
import ../afternoon/clock
import ../winters/weather { winters }
import ./easing { ramp }

pub const first_winter = clock.tools_down + 240
const ticks_a_year = 1200
pub const full_time = first_winter + winters * ticks_a_year

// Any stones that are going to fall do so in the spring, once the frost and the sheep have had
// their go.
pub table Season | from: Int | to: Int {
  frost          | 0         | 576
  grazing        | 576       | 936
  spring         | 936       | 1200
}

pub fn is_afternoon(tick: Int) -> Bool { tick < first_winter }

// Years count from 1, and the afternoon is in year 0.
pub fn year_of(tick: Int) -> Int {
  claim 0 <= result <= winters

  if is_afternoon(tick) { 0 } else { min(winters, (tick - first_winter) / ticks_a_year + 1) }
}

// How many winters are over.
pub fn years_done(tick: Int) -> Int { max(0, tick - first_winter) / ticks_a_year }

pub fn Season.starts(self, year: Int) -> Int { first_winter + (year - 1) * ticks_a_year + @from }
pub fn Season.ends(self, year: Int) -> Int { @starts(year) + @to - @from }
pub fn Season.middle(self, year: Int) -> Int { (@starts(year) + @ends(year)) / 2 }

// How far the tick's own year is through this season, from 0 to 1.
pub fn Season.progress(self, tick: Int) -> F64 {
  ramp(F64(tick), F64(@starts(year_of(tick))), F64(@ends(year_of(tick))))
}

// This swells from 0 to 1 in the middle of the season, and dies away again.
pub fn Season.strength(self, tick: Int) -> F64 {
  if is_afternoon(tick) { 0.0 } else { 4.0 * @progress(tick) * (1.0 - @progress(tick)) }
}

pub fn label(tick: Int) -> Text {
  if tick == full_time { return "Full time" }
  if is_afternoon(tick) {
    clock.time_of_day(min(tick, clock.tools_down))
  } else {
    "Year {year_of(tick)}"
  }
}

expect [0, clock.tea, first_winter - 1, first_winter, Season.spring.ends(59), full_time].map(label)
  == ["1:00 pm", "3:00 pm", "6:00 pm", "Year 1", "Year 60", "Full time"]

expect Season.frost.strength(Season.frost.middle(7)) == 1.0
expect Season.frost.strength(Season.grazing.middle(7)) == 0.0
