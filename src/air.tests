import ./samples { at, two_modules }

test "no more air is taken from a place than it holds" {
  var air = Air.new(two_modules(), 50)
  (here, there) = (at(2, 2).cell(), at(3, 2).cell())
  expect air.move(here, there, 3 * full_cell) == full_cell
  expect air.move(here, there, 1) == 0
  expect air.refill(here, 80) == 50
  expect air.leak(here, 20) == 20 and air.leak(here, 99) == 30
  expect (air.units[here], air.units[there], air.reserve, air.lost) == (0, 2 * full_cell, 0, 50)
}

test "moving air carries its share of stale air, unless it's scrubbed" {
  var air = Air.new(two_modules(), 0)
  (here, there) = (at(2, 2).cell(), at(3, 2).cell())
  air.spoil(here, 4000)
  _ = air.move(here, there, full_cell / 4)
  expect (air.stale[here], air.stale[there]) == (3000, 1000)
  _ = air.move(here, there, full_cell / 4, is_scrubbed: true)
  expect (air.stale[here], air.stale[there]) == (2000, 1000)
}
