import ./samples { at, two_modules }

test "air is thin under 85% of normal pressure" {
  var air = Air.new(two_modules(), 0)
  cell = at(2, 2).cell()
  _ = air.leak(cell, full_cell * 15 / 100)
  expect sample(air, cell).pressure == 850 and not sample(air, cell).is_thin()
  _ = air.leak(cell, 1)
  expect sample(air, cell).is_thin()
}

test "air is stale when over 3.5% of it is" {
  var air = Air.new(two_modules(), 0)
  cell = at(2, 2).cell()
  air.spoil(cell, full_cell * 35 / 1000)
  expect sample(air, cell).staleness == 35 and not sample(air, cell).is_stale()
  air.spoil(cell, full_cell / 1000)
  expect sample(air, cell).is_stale()
}
