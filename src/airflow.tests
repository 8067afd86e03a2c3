import random
import /test/controls { tick }
import ./generate { ModuleCount, random_station }
import ./rig { Rig, air_in, full_tanks }
import ./samples { at, panel, two_modules }
import ./station { Hole, HoleKind }

const lab_crack = Hole { panel: panel(15, 1, :north), kind: :crack }

fn small_rig(take holes: List<Hole>) -> Rig { Rig.new(Station.new(two_modules(), holes)) }

fn Rig.draft_into_lab(self) -> Int { @currents.leaving(at(9, 4).cell(), :east) }

test "the draft in a hatch turns around when the upwind fan stops, and ends when it shuts" {
  var rig = small_rig([])
  rig.wait(3s)
  expect rig.draft_into_lab() > 50_000
  rig.station.toggle_fan(0)
  rig.wait(3s)
  expect rig.draft_into_lab() < -40_000
  rig.station.toggle_hatch(0)
  rig.wait(tick)
  expect rig.draft_into_lab() == 0
}

test "with the fans stopped, what a hole takes comes from the tanks through the hatch" {
  var rig = small_rig([lab_crack])
  for id in 0..2 { rig.station.toggle_fan(id) }
  rig.wait(10s)
  leaking = rig.currents.leaving(at(15, 1).cell(), :north)
  expect 7_900 < leaking <= 8_000
  expect (rig.draft_into_lab() - leaking).abs() < leaking / 100
  expect (rig.currents.leaving(at(1, 6).cell(), :west) + leaking).abs() < leaking / 100
}

test "a tick leaves the currents of its last pass" {
  var rig = small_rig([lab_crack]), by_pass = small_rig([lab_crack])
  rig.wait(tick)
  for _ in 0..16 {
    run_pass(by_pass.station, edit by_pass.air, edit by_pass.currents)
  }

  expect rig.currents == by_pass.currents and rig.air.units == by_pass.air.units
}

test "a sealed module with a hole loses just what leaks out" {
  var rig = small_rig([lab_crack])
  rig.station.toggle_hatch(0)
  before = air_in(rig.station, rig.air, 1)
  rig.wait(2s)
  expect air_in(rig.station, rig.air, 1) == before - rig.air.lost
  expect rig.air.lost > 0 and rig.air.reserve == full_tanks
}

test "a sealed module with no hole keeps its air, even beside the tanks' outlet" {
  var rig = small_rig([lab_crack])
  rig.wait(tick * each(1, 7, 50))
  rig.station.toggle_hatch(0)
  if each(true, false) { rig.station.toggle_fan(0) }
  before = air_in(rig.station, rig.air, 0)
  rig.wait(5s)
  expect air_in(rig.station, rig.air, 0) == before
}

test "air settles within three seconds of the fan stopping" {
  var rig = small_rig([])
  rig.wait(2s)
  rig.station.toggle_hatch(0)
  rig.station.toggle_fan(1)
  rig.wait(3s)
  for spot in rig.station.layout.modules[1].floor.spots() {
    for side in Side.all { expect rig.currents.leaving(spot.cell(), side) == 0 }
  }
}

// How much air goes clockwise around the square of four cells that has `corner` at its top left.
fn Rig.whirl(self, corner: Spot) -> Int? {
  var spot = corner, units = 0
  for side in [Side.east, :south, :west, :north] {
    if not @station.is_open(spot) { return none }
    units += @currents.leaving(spot.cell(), side)
    spot = spot.next(side)
  }

  units
}

// Pressure can't drive air in a ring. Rounding can add under a unit at each of four sides in a
// pass, and friction takes a 32nd of that. A pinhole's draft is 5,000 units.
test "the currents hold no whirl, whatever is switched" (seed: Int, size: ModuleCount) {
  var rng = random.new(seed)
  var rig = Rig.new(random_station(edit rng, size, [HoleKind.puncture, :pinhole]))
  for _ in 0..8 {
    rig.wait(tick * (1 + rng.below(10)))
    expect grid.whole.spots().filter_map(spot => rig.whirl(spot)).all(units => units.abs() < 4 * 32)
    rig.station.toggle_fan(rng.below(size))
    rig.station.toggle_hatch(rng.below(rig.station.layout.hatches.size))
  }
}

// In parts per thousand.
fn Rig.lab_staleness(self) -> Int { @air.stale_part(at(14, 4).cell(), 1000) }

test "stale air collects behind a shut hatch, and clears when it opens" {
  var rig = small_rig([])
  rig.wait(60s)
  expect rig.lab_staleness() < 20
  rig.station.toggle_hatch(0)
  rig.wait(60s)
  expect rig.lab_staleness() > 45
  rig.station.toggle_hatch(0)
  rig.wait(60s)
  expect rig.lab_staleness() < 20
}

test "stale air collects when the fans stop" {
  var rig = small_rig([])
  for id in 0..2 { rig.station.toggle_fan(id) }
  rig.wait(60s)
  expect rig.lab_staleness() == 36
}
