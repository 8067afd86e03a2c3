import /test/controls { tick }
import ./generate { ModuleCount, random_station }
import ./rig { Rig }
import ./samples { at, panel, two_modules }
import ./station { Hole, HoleKind }

fn settled_currents(station: Station) -> Currents {
  var rig = Rig.new(station)
  rig.wait(1.5s)
  rig.currents
}

type Fate = afloat(Spot) | taken_at(Spot)

// What has become of a crumb after half a minute.
fn fate(station: Station, currents: Currents, start: Spot) -> Fate {
  crumb = Crumb { x: start.x * scale + scale / 2, y: start.y * scale + scale / 2 }
  fate_after(600, crumb, station, currents)
}

fn fate_after(ticks: Int, start: Crumb, station: Station, currents: Currents) -> Fate {
  var crumb = start
  for _ in 0..ticks {
    crumb = crumb.drifted(station, currents) else return :taken_at(crumb.spot())
  }

  :afloat(crumb.spot())
}

test "a running fan hides a pinhole, and so does an open hatch" {
  var station = Station.new(two_modules(), [Hole { panel: panel(15, 1, :north), kind: :pinhole }])
  (vent, middle) = (at(16, 7), at(14, 4))
  expect fate(station, settled_currents(station), middle) == :taken_at(vent)
  station.toggle_fan(1)
  expect fate(station, settled_currents(station), middle) == :taken_at(vent)
  station.toggle_hatch(0)
  expect fate(station, settled_currents(station), middle) == :taken_at(at(15, 1))
  station.toggle_fan(1)
  expect fate(station, settled_currents(station), middle) == :taken_at(vent)
}

test "a crumb follows a leak through an open hatch, and hangs still behind a shut one" {
  var station = Station.new(two_modules(), [Hole { panel: panel(17, 3, :east), kind: :puncture }])
  for id in 0..2 { station.toggle_fan(id) }
  expect fate(station, settled_currents(station), at(6, 3)) == :taken_at(at(17, 3))
  station.toggle_hatch(0)
  expect fate(station, settled_currents(station), at(6, 3)) == :afloat(at(6, 3))
}

test "a pinhole draws a crumb out of the farthest corner, and out of a dead end" {
  var station = Station.new(two_modules(), [Hole { panel: panel(15, 1, :north), kind: :pinhole }])
  station.toggle_hatch(0)
  station.toggle_fan(1)
  (x, y) =
    each((11 * scale, 8 * scale - 1), (18 * scale - 1, 8 * scale - 1), (10 * scale, 4 * scale))
  expect fate_after(1800, Crumb { x, y }, station, settled_currents(station))
    == :taken_at(at(15, 1))
}

test "a crumb that's tossed from beside a hole is last seen in the hole's own cell" {
  var station = Station.new(two_modules(), [Hole { panel: panel(15, 1, :north), kind: :crack }])
  station.toggle_hatch(0)
  station.toggle_fan(1)
  currents = settled_currents(station)
  from = each(at(14, 1), at(16, 1))
  var rng = random.new(1)
  for _ in 0..500 {
    expect fate_after(600, Crumb.tossed(edit rng, from), station, currents) == :taken_at(at(15, 1))
  }
}

test "the fastest crumb bounces off a shut hatch" {
  var station = Station.new(two_modules(), [])
  station.toggle_hatch(0)
  crumb = Crumb { x: 9 * scale - 1, y: 4 * scale, dx: max_speed }
  expect crumb.drifted(station, Currents.still()) is some(after)
    and after.spot() == at(8, 4)
    and after.dx < 0
}

test "in a still, sealed module a crumb finds the hole" (
  seed: Int,
  size: ModuleCount,
  kind: HoleKind,
) {
  var rng = random.new(seed)
  var station = random_station(edit rng, size, [kind])
  hole = station.leaks[0].panel.spot
  :floor(id) = station.layout.tile(hole) else panic("a hole is beside a floor")
  for hatch in 0..station.layout.hatches.size { station.toggle_hatch(hatch) }
  station.toggle_fan(id)
  expect fate(station, settled_currents(station), station.layout.modules[id].hub) == :taken_at(hole)
}

// Every fan runs for up to two seconds first.
type Stirring = Int where 0 <= it <= 40

// A drawn station with as many holes as modules, so that most have both a sound module and one with
// several holes. It has just been sealed and stilled all through, with its air still swirling.
fn just_stilled(seed: Int, size: ModuleCount, ticks_of_stirring: Stirring) -> Rig {
  var rng = random.new(seed)
  kinds = List.filled_by(size, _ => HoleKind.all[rng.below(HoleKind.all.size)])
  var rig = Rig.new(random_station(edit rng, size, kinds))
  rig.wait(tick * ticks_of_stirring)
  for hatch in 0..rig.station.layout.hatches.size { rig.station.toggle_hatch(hatch) }
  for id in 0..size { rig.station.toggle_fan(id) }
  rig
}

// Tosses a crumb from every cell of the modules that have a hole, or of those that don't.
fn Rig.toss(edit self, seed: Int, has_hole: Bool) {
  var rng = random.new(seed)
  plan = @station.layout
  leaky = @station.leaks.map(hole => plan.tile(hole.panel.spot))
  for spot in grid.whole.spots() {
    if plan.tile(spot) is :floor(_) and leaky.has(plan.tile(spot)) == has_hole {
      @crumbs.push(Crumb.tossed(edit rng, spot))
    }
  }
}

test "in any still, sealed module that's sound, crumbs hang still within three seconds" (
  seed: Int,
  size: ModuleCount,
  ticks_of_stirring: Stirring,
) {
  set_time_limit(120s)
  var rig = just_stilled(seed, size, ticks_of_stirring)
  rig.toss(seed, has_hole: false)
  tossed = rig.crumbs.size
  rig.wait(3s)
  hanging = rig.crumbs
  expect hanging.size == tossed
  for _ in 0..20 {
    rig.wait(tick)
    expect rig.crumbs == hanging
  }
}

test "in any still, sealed module that leaks, every crumb goes, and every hole takes some" (
  seed: Int,
  size: ModuleCount,
  ticks_of_stirring: Stirring,
) {
  set_time_limit(120s)
  var rig = just_stilled(seed, size, ticks_of_stirring)
  rig.toss(seed, has_hole: true)
  var last_seen = Set<Spot>()
  for _ in 0..2400 {
    if rig.crumbs.is_empty() { break }
    before = rig.crumbs
    rig.wait(tick)
    if rig.crumbs.size == before.size { continue }
    gone = before.filter(each => each.drifted(rig.station, rig.currents) is none)
    last_seen.extend(gone.map(each => each.spot()))
  }

  expect rig.crumbs.is_empty()
  expect last_seen == Set.of(rig.station.leaks.map(hole => hole.panel.spot))
}
