import ./samples { at, panel, two_modules }

test "a hatch shuts, seals both its modules and opens again" {
  var station = Station.new(two_modules(), [])
  expect station.is_open(at(9, 4)) and not station.is_sealed(0)
  station.toggle_hatch(0)
  expect not station.is_open(at(9, 4)) and station.is_sealed(0) and station.is_sealed(1)
  station.toggle_hatch(0)
  expect station.is_open(at(9, 4)) and not station.is_sealed(1)
}

test "each fan has its own switch" {
  var station = Station.new(two_modules(), [])
  station.toggle_fan(1)
  expect station.is_fan_on(0) and not station.is_fan_on(1)
}

test "a patch has to go on the hole's own cell" {
  hole = Hole { panel: panel(13, 1, :north), kind: :crack }
  var station = Station.new(two_modules(), [hole])
  expect station.patch(at(14, 1)) is none
  expect station.patch(at(13, 1)) == hole
  expect station.patch(at(13, 1)) is none
  expect station.leaks.is_empty() and station.patched == [hole]
}
