import ./air { Air }
import ./generate { ModuleCount, random_station }
import ./samples { at, panel, two_modules }
import ./station { Hole, HoleKind }

fn settled_currents(station: Station) -> Currents {
  var supply = Air.new(station.layout, 100 * air.full_cell), currents = Currents.still()
  for _ in 0..30 { airflow.advance(station, edit supply, edit currents) }
  currents
}

type Fate = afloat(Spot) | taken_at(Spot)

// What has become of a crumb after half a minute.
fn fate(station: Station, currents: Currents, start: Spot) -> Fate {
  crumb = Crumb { x: start.x * scale + scale / 2, y: start.y * scale + scale / 2 }
  fate_after(600, crumb, station, currents)
}

fn fate_after(ticks: Int, start: Crumb, station: Station, currents: Currents) -> Fate {
  var crumb = start
  for _ in 0..ticks {
    crumb = crumb.drifted(station, currents) else return :taken_at(crumb.spot())
  }

  :afloat(crumb.spot())
}

test "a running fan hides a pinhole, and so does an open hatch" {
  var station = Station.new(two_modules(), [Hole { panel: panel(15, 1, :north), kind: :pinhole }])
  (vent, middle) = (at(16, 7), at(14, 4))
  expect fate(station, settled_currents(station), middle) == :taken_at(vent)
  station.toggle_fan(1)
  expect fate(station, settled_currents(station), middle) == :taken_at(vent)
  station.toggle_hatch(0)
  expect fate(station, settled_currents(station), middle) == :taken_at(at(15, 1))
  station.toggle_fan(1)
  expect fate(station, settled_currents(station), middle) == :taken_at(vent)
}

test "a crumb follows a leak through an open hatch, and hangs still behind a shut one" {
  var station = Station.new(two_modules(), [Hole { panel: panel(17, 3, :east), kind: :puncture }])
  for id in 0..2 { station.toggle_fan(id) }
  expect fate(station, settled_currents(station), at(6, 3)) == :taken_at(at(17, 3))
  station.toggle_hatch(0)
  expect fate(station, settled_currents(station), at(6, 3)) == :afloat(at(6, 3))
}

test "a pinhole draws a crumb out of the farthest corner, and out of a dead end" {
  var station = Station.new(two_modules(), [Hole { panel: panel(15, 1, :north), kind: :pinhole }])
  station.toggle_hatch(0)
  station.toggle_fan(1)
  (x, y) =
    each((11 * scale, 8 * scale - 1), (18 * scale - 1, 8 * scale - 1), (10 * scale, 4 * scale))
  expect fate_after(1800, Crumb { x, y }, station, settled_currents(station))
    == :taken_at(at(15, 1))
}

test "a crumb that's tossed from beside a hole is last seen in the hole's own cell" {
  var station = Station.new(two_modules(), [Hole { panel: panel(15, 1, :north), kind: :crack }])
  station.toggle_hatch(0)
  station.toggle_fan(1)
  currents = settled_currents(station)
  from = each(at(14, 1), at(16, 1))
  var rng = random.new(1)
  for _ in 0..500 {
    expect fate_after(600, Crumb.tossed(edit rng, from), station, currents) == :taken_at(at(15, 1))
  }
}

test "the fastest crumb bounces off a shut hatch" {
  var station = Station.new(two_modules(), [])
  station.toggle_hatch(0)
  crumb = Crumb { x: 9 * scale - 1, y: 4 * scale, dx: max_speed }
  expect crumb.drifted(station, Currents.still()) is some(after)
    and after.spot() == at(8, 4)
    and after.dx < 0
}

test "in a still, sealed module a crumb finds the hole" (
  seed: Int,
  size: ModuleCount,
  kind: HoleKind,
) {
  var rng = random.new(seed)
  var station = random_station(edit rng, size, [kind])
  hole = station.leaks[0].panel.spot
  :floor(id) = station.layout.tile(hole) else panic("a hole is beside a floor")
  for hatch in 0..station.layout.hatches.size { station.toggle_hatch(hatch) }
  station.toggle_fan(id)
  expect fate(station, settled_currents(station), station.layout.modules[id].hub) == :taken_at(hole)
}

// Every fan runs for up to two seconds first.
type Stirring = Int where 0 <= it <= 40

// A drawn station with as many holes as modules, so that most have both a sound module and one with
// several holes. It has just been sealed and stilled all through, with its air still swirling.
data Scatter { station: Station, supply: Air, currents: Currents, crumbs: List<Crumb> = [] }

fn Scatter.new(seed: Int, size: ModuleCount, ticks_of_stirring: Stirring) -> Scatter {
  var rng = random.new(seed)
  kinds = List.filled_by(size, _ => HoleKind.all[rng.below(HoleKind.all.size)])
  station = random_station(edit rng, size, kinds)
  supply = Air.new(station.layout, 100 * air.full_cell)
  var scatter = Scatter { station, supply, currents: Currents.still() }
  scatter.wait(ticks_of_stirring)
  for hatch in 0..station.layout.hatches.size { scatter.station.toggle_hatch(hatch) }
  for id in 0..size { scatter.station.toggle_fan(id) }
  scatter
}

// Tosses a crumb from every cell of the modules that have a hole, or of those that don't.
fn Scatter.toss(edit self, seed: Int, has_hole: Bool) {
  var rng = random.new(seed)
  plan = @station.layout
  leaky = @station.leaks.map(hole => plan.tile(hole.panel.spot))
  for spot in grid.whole.spots() {
    if plan.tile(spot) is :floor(_) and leaky.has(plan.tile(spot)) == has_hole {
      @crumbs.push(Crumb.tossed(edit rng, spot))
    }
  }
}

fn Scatter.wait(edit self, ticks: Int) {
  for _ in 0..ticks {
    airflow.advance(@station, edit @supply, edit @currents)
    @crumbs = drift_all(@crumbs, @station, @currents)
  }
}

test "in any still, sealed module that's sound, crumbs hang still within three seconds" (
  seed: Int,
  size: ModuleCount,
  ticks_of_stirring: Stirring,
) {
  set_time_limit(120s)
  var scatter = Scatter.new(seed, size, ticks_of_stirring)
  scatter.toss(seed, has_hole: false)
  tossed = scatter.crumbs.size
  scatter.wait(60)
  hanging = scatter.crumbs
  expect hanging.size == tossed
  for _ in 0..20 {
    scatter.wait(1)
    expect scatter.crumbs == hanging
  }
}

test "in any still, sealed module that leaks, every crumb goes, and every hole takes some" (
  seed: Int,
  size: ModuleCount,
  ticks_of_stirring: Stirring,
) {
  set_time_limit(120s)
  var scatter = Scatter.new(seed, size, ticks_of_stirring)
  scatter.toss(seed, has_hole: true)
  var last_seen = Set<Spot>()
  for _ in 0..2400 {
    if scatter.crumbs.is_empty() { break }
    before = scatter.crumbs
    scatter.wait(1)
    if scatter.crumbs.size == before.size { continue }
    gone = before.filter(each => each.drifted(scatter.station, scatter.currents) is none)
    last_seen.extend(gone.map(each => each.spot()))
  }

  expect scatter.crumbs.is_empty()
  expect last_seen == Set.of(scatter.station.leaks.map(hole => hole.panel.spot))
}
