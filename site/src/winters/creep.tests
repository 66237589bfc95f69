import ../wall/outline { Outline }
import ../wall/resting { Daylight }
import ../wall/samples { brick, stack_of }
import ./weather { Ewe, Frost }

// What the footing of a sound tower does to the stone on top of it, which is at the wall's waist.
fn nudge_from_footing(frost_column: Int, ewe_column: Int) -> (Int, Int) {
  wall = stack_of([brick(100, 41, 470), brick(100, 41, 500)])
  winter = Winter {
    frost: Frost { severity: 5, column: frost_column, reach: 10 },
    ewes: [Ewe { column: ewe_column, lean_kg: 60 }],
  }

  found = nudges(wall, grip.neighbours(wall), winter, 2)
  nudge = found.first_where(any_nudge => any_nudge.stone == 1 and any_nudge.rocker == 0)
    else panic("they touch")
  (nudge.by_frost, nudge.by_sheep)
}

test "it matters where the frost strikes, and where the ewe stands" {
  // On level ground the footing's looseness is 10, and 80% of that is felt.
  expect nudge_from_footing(300, 300) == (8 * 2, 0)
  expect nudge_from_footing(300, 120) == (8 * 2, 8 * 5)

  // Heaved by 15 mm at its middle, it has 30 mm of daylight under its two ends, which makes
  // that 910.
  expect nudge_from_footing(120, 300) == (728 * 2, 0)
}

test "slope is the main flaw only when it does more than daylight, whichever way it runs" {
  (slope, mm, flaw) = each(
    (0, 0, Flaw.daylight),
    (20, 10, Flaw.daylight),
    (21, 10, Flaw.slope),
    (90, 200, Flaw.daylight),
    (91, 200, Flaw.slope),
  )
  rise = slope * each(-1, 1)
  level = stack_of([brick(100, 21, 100)]).pieces[0]
  outline = Outline { ..level.outline, low: List.filled_by(21, i => (i - 5) * rise / 10) }
  piece = Piece { ..level, outline, daylight: Daylight { left: mm, right: 0 } }
  expect Flaw.slope.amount(piece) == slope and main_flaw(piece) == flaw
}
