// How a win and a gain are put, wherever the page gives one.
import ./figures { Figures }

// The first figures on which two walls differ, of those that decide a match. `wall`'s comes first.
pub fn deciding_figures(wall: Figures, other: Figures) -> Text {
  if wall.stone_years != other.stone_years {
    return "by {wall.stone_years.with_noun("stone-year")} lost to {other.stone_years.with_commas()}"
  }

  if wall.percent_standing() != other.percent_standing() { return standing_figures(wall, other) }
  if wall.belly_mm != other.belly_mm {
    return "on belly difference, {wall.belly_mm} mm to {other.belly_mm}"
  }

  "level on {wall.stone_years.with_noun("stone-year")} lost, {wall.percent_standing()}% standing and {wall.belly_mm} mm of belly"
}

pub fn standing_figures(wall: Figures, other: Figures) -> Text {
  "with {wall.percent_standing()}% standing to {other.percent_standing()}%"
}

pub fn signed(gain: Int) -> Text {
  sign = if gain > 0 { "+" } else if gain < 0 { "−" } else { "" }
  "{sign}{gain.abs().with_commas()}"
}

expect [1234, 0, -9].map(signed) == ["+1,234", "0", "−9"]
