import ./air { Air }
import ./generate { ModuleCount, random_station }
import ./samples { at, panel, two_modules }
import ./station { Hole, HoleKind }

fn settled_currents(station: Station) -> Currents {
  var supply = Air.new(station.layout, 100 * air.full_cell), currents = Currents.still()
  for _ in 0..30 { airflow.advance(station, edit supply, edit currents) }
  currents
}

type Fate = afloat(Spot) | taken_at(Spot)

// What has become of a crumb after half a minute.
fn fate(station: Station, currents: Currents, start: Spot) -> Fate {
  crumb = Crumb { x: start.x * scale + scale / 2, y: start.y * scale + scale / 2 }
  fate_after(600, crumb, station, currents)
}

fn fate_after(ticks: Int, start: Crumb, station: Station, currents: Currents) -> Fate {
  var crumb = start
  for _ in 0..ticks {
    crumb = crumb.drifted(station, currents) else return :taken_at(crumb.spot())
  }

  :afloat(crumb.spot())
}

test "a running fan hides a pinhole, and so does an open hatch" {
  var station = Station.new(two_modules(), [Hole { panel: panel(15, 1, :north), kind: :pinhole }])
  (vent, middle) = (at(16, 7), at(14, 4))
  expect fate(station, settled_currents(station), middle) == :taken_at(vent)
  station.toggle_fan(1)
  expect fate(station, settled_currents(station), middle) == :taken_at(vent)
  station.toggle_hatch(0)
  expect fate(station, settled_currents(station), middle) == :taken_at(at(15, 1))
  station.toggle_fan(1)
  expect fate(station, settled_currents(station), middle) == :taken_at(vent)
}

test "a crumb follows a leak through an open hatch, and hangs still behind a shut one" {
  var station = Station.new(two_modules(), [Hole { panel: panel(17, 3, :east), kind: :puncture }])
  for id in 0..2 { station.toggle_fan(id) }
  expect fate(station, settled_currents(station), at(6, 3)) == :taken_at(at(17, 3))
  station.toggle_hatch(0)
  expect fate(station, settled_currents(station), at(6, 3)) == :afloat(at(6, 3))
}

test "a pinhole draws a crumb out of the farthest corner, and out of a dead end" {
  var station = Station.new(two_modules(), [Hole { panel: panel(15, 1, :north), kind: :pinhole }])
  station.toggle_hatch(0)
  station.toggle_fan(1)
  (x, y) =
    each((11 * scale, 8 * scale - 1), (18 * scale - 1, 8 * scale - 1), (10 * scale, 4 * scale))
  expect fate_after(1800, Crumb { x, y }, station, settled_currents(station))
    == :taken_at(at(15, 1))
}

test "the fastest crumb bounces off a shut hatch" {
  var station = Station.new(two_modules(), [])
  station.toggle_hatch(0)
  crumb = Crumb { x: 9 * scale - 1, y: 4 * scale, dx: max_speed }
  expect crumb.drifted(station, Currents.still()) is some(after)
    and after.spot() == at(8, 4)
    and after.dx < 0
}

test "in a still, sealed module a crumb finds the hole" (
  seed: Int,
  size: ModuleCount,
  kind: HoleKind,
) {
  var rng = random.new(seed)
  var station = random_station(edit rng, size, [kind])
  hole = station.leaks[0].panel.spot
  :floor(id) = station.layout.tile(hole) else panic("a hole is beside a floor")
  for hatch in 0..station.layout.hatches.size { station.toggle_hatch(hatch) }
  station.toggle_fan(id)
  expect fate(station, settled_currents(station), station.layout.modules[id].hub) == :taken_at(hole)
}
