test "a frost lifts the ground most at its centre, and not at all beyond its reach" {
  frost = Frost { severity: 8, column: 200, reach: 100 }
  expect [100, 150, 200, 250, 399].map(column => frost.ground(100)[column]) == [0, 14, 24, 14, 0]
  expect frost.ground(50)[200] == 12 and frost.ground(0).all(mm => mm == 0)
}

test "a ewe is felt less the further off she is" {
  frost = Frost { severity: 1, column: 0, reach: 1 }
  winter = Winter {
    frost,
    ewes: [Ewe { column: 100, lean_kg: 40 }, Ewe { column: 300, lean_kg: 0 }],
  }

  expect [40, 70, 100, 145, 300].map(column => winter.lean_at(column)) == [0, 20, 40, 10, 0]
}

expect forecast(7).size == 100 and forecast(7) == forecast(7) and forecast(7) != forecast(8)
