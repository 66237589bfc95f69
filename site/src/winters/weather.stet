// A hundred winters of frost and sheep. They come from the match's seed alone, so nothing about a
// wall can change them.
import random { Rng }
import ../afternoon/moves { wall_end, wall_start }
import ../wall/stack { field_columns }

pub const winters = 100
pub const ewe_names: List<Text> = ["Barbara", "Ewenice"]

// A frost has a severity from 1 to 10, and lifts the ground most at `column`.
pub data Frost { severity: Int, column: Int, reach: Int }

// Where a ewe spends the spring, and how many kilograms she leans with, if she leans at all.
pub data Ewe { column: Int, lean_kg: Int }

pub data Winter { frost: Frost, ewes: List<Ewe> }

pub fn forecast(seed: Int) -> List<Winter> {
  var rng = random.stream(seed, 1), weather = List<Winter>()
  var ewes: List<Ewe> = [Ewe { column: 70, lean_kg: 0 }, Ewe { column: 330, lean_kg: 0 }]
  for _ in 0..winters {
    // Each ewe keeps to her own half of the field.
    ewes = [wander(edit rng, ewes[0], 20, 155), wander(edit rng, ewes[1], 245, 380)]
    weather.push(Winter { frost: random_frost(edit rng), ewes })
  }

  weather
}

fn random_frost(edit rng: Rng) -> Frost {
  Frost {
    severity: if rng.chance(0.13) { 7 + rng.below(4) } else { 1 + rng.below(4) },
    column: wall_start + rng.below(wall_end - wall_start),
    reach: 90 + rng.below(70),
  }
}

fn wander(edit rng: Rng, ewe: Ewe, from: Int, to: Int) -> Ewe {
  column = (ewe.column + rng.below(61) - 30).clamp(from, to)
  leans = rng.chance(0.2) and wall_start < column < wall_end
  Ewe { column, lean_kg: if leans { 20 + rng.below(41) } else { 0 } }
}

pub fn Frost.heave_mm(self) -> Int { @severity * 3 }

// The height of the ground in each column, when the frost is at `percent` of its worst.
pub fn Frost.ground(self, percent: Int) -> List<Int> {
  claim every height in result { height >= 0 }

  List.filled_by(field_columns, column => {
    away = min(1.0, F64((column - @column).abs()) / F64(@reach))
    (F64(@heave_mm() * percent) / 100.0 * (1.0 - away * away).powi(2)).round()
      .to_int_clamped(0, Int.max_value())
  })
}

// How many kilograms of sheep a stone in this column feels. A ewe's flank is felt for 60 columns.
pub fn Winter.lean_at(self, column: Int) -> Int {
  @ewes.sum(ewe => ewe.lean_kg * max(0, 60 - (column - ewe.column).abs()) / 60)
}
