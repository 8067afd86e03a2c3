// Works out how air flows through a station's openings, ducts and holes.
//
// A difference in pressure speeds up the flow between two cells, and friction slows it. Fans, holes
// and the tanks only add or remove air at one cell each, and every current follows from that.
import ./air { Air, full_cell, only_leaks }
import ./grid { Cell, Side, Spot, cell_count }
import ./layout { Layout, Panel, tank_module }
import ./station { Station }

// Pressure travels less than a cell in a pass, so it takes this many for currents to settle soon
// after a switch.
const passes_per_tick = 16

// What a fan draws in one pass, in parts per million of the air at a vent. It draws from its own
// module's vent, and from each neighbor's by a duct that runs through the hatch and shuts with it.
const own_duct_rate = 6_000
const upwind_duct_rate = 11_000
const downwind_duct_rate = 5_000

// In a pass, the tanks make up half of any shortfall at their outlet, which holds it close to
// normal pressure. They never take air back, so a larger part would spend more on each passing dip.
const top_up_divisor = 2

// The units in each cell that go stale in a tick, even with nobody there.
const fumes = 300

// The units that left each cell by each side in the last pass. Air that came in is negative.
pub type Currents { outflow: [[Int; 4]; cell_count] }

pub fn Currents.still() -> Currents { Currents { outflow: [[0; 4]; cell_count] } }

pub fn Currents.leaving(self, cell: Cell, side: Side) -> Int { @outflow[cell][Int(side)] }

fn Currents.record(edit self, cell: Cell, side: Side, units: Int) {
  @outflow[cell][Int(side)] += units
}

pub spec fn Currents.net_outflow(self, cell: Cell) -> Int {
  @leaving(cell, :north) + @leaving(cell, :east) + @leaving(cell, :south) + @leaving(cell, :west)
}

pub spec fn Currents.are_still_at(self, cell: Cell) -> Bool {
  every side: Side { @leaving(cell, side) == 0 }
}

// Whether some air is leaving a cell by this side or entering opposite it, and none is going back.
pub spec fn Currents.blow_toward(self, cell: Cell, side: Side) -> Bool {
  (ahead, behind) = (@leaving(cell, side), -@leaving(cell, side.opposite()))
  ahead >= 0 and behind >= 0 and ahead + behind > 0
}

// Between two open cells, what leaves one enters the other. Air crosses no other side of a cell,
// unless it's leaving by a hole or a working vent, or coming from a running fan or the tanks.
pub spec fn Currents.use_real_openings(self, station: Station) -> Bool {
  every cell: Cell, side: Side { @is_real(station, cell, side) }
}

spec fn Currents.is_real(self, station: Station, cell: Cell, side: Side) -> Bool {
  (spot, flow) = (Spot.of_cell(cell), @leaving(cell, side))
  if station.is_open(spot) and station.is_open(spot.next(side)) {
    return flow == -@leaving(spot.next(side).cell(), side.opposite())
  }

  panel = Panel { spot, side }
  flow == 0 or (flow > 0 and station.has_drain(panel)) or (flow < 0 and station.has_inlet(panel))
}

// Whether two cells are side by side, and neither is a wall or a shut hatch.
pub spec fn is_gap(station: Station, from: Cell, to: Cell) -> Bool {
  (a, b) = (Spot.of_cell(from), Spot.of_cell(to))
  station.is_open(a) and station.is_open(b) and (a.x - b.x).abs() + (a.y - b.y).abs() == 1
}

// Whether `from` is at a vent, and `to` is at a running fan: that of the same module, or of one
// that an open hatch joins it to.
pub spec fn is_open_duct(station: Station, from: Cell, to: Cell) -> Bool {
  any source, vented in station.layout.modules {
    vented.vent.spot == Spot.of_cell(from) and any target, blown in station.layout.modules {
      blown.fan.spot == Spot.of_cell(to)
        and not station.stopped_fans.has(target)
        and station.are_joined(source, target)
    }
  }
}

// Whether a module has all its hatches shut, and no hole that still leaks.
pub spec fn is_tight(station: Station, module_id: Size) -> Bool {
  (every id, hatch in station.layout.hatches {
    if hatch.upwind == module_id or hatch.downwind == module_id { station.shut_hatches.has(id) }
  }) and every hole in station.leaks { station.layout.tile(hole.panel.spot) != :floor(module_id) }
}

pub spec fn tight_modules_keep_air(station: Station, before: Air, after: Air) -> Bool {
  every id: Size {
    if is_tight(station, id) {
      after.in_module(station.layout, id) == before.in_module(station.layout, id)
    }
  }
}

spec fn sealed_modules_only_leak(station: Station, before: Air, after: Air) -> Bool {
  every id: Size {
    if station.is_sealed(id) { only_leaks(station.layout, id, before, after, spoiled: 0) }
  }
}

// Whether a part of a pass has added to the currents all the air that it moved, and no more.
spec fn is_recorded(before: Air, after: Air, earlier: Currents, currents: Currents) -> Bool {
  every cell: Cell {
    currents.net_outflow(cell) - earlier.net_outflow(cell) == before.units[cell] - after.units[cell]
  }
}

// What each part of a pass promises. A sealed module gains no air, and loses only what its own
// holes let out. All the air that moves is added to the currents, and they still use only real
// openings.
spec fn moves_air_faithfully(
  station: Station,
  before: Air,
  after: Air,
  earlier: Currents,
  currents: Currents,
) -> Bool {
  tight_modules_keep_air(station, before, after)
    and sealed_modules_only_leak(station, before, after)
    and is_recorded(before, after, earlier, currents)
    and if earlier.use_real_openings(station) { currents.use_real_openings(station) }
}

// How much of a module's air can go stale in a tick, with nobody there.
pub spec fn fumes_in_module(plan: Layout, module_id: Size) -> Int {
  fumes * plan.tiles.count(tile => tile == :floor(module_id))
}

// Lets the air flow for one tick.
pub fn advance(station: Station, edit air: Air, edit currents: Currents) {
  claim tight_modules_keep_air(station, old air, air)
  claim currents.use_real_openings(station)
  claim every id: Size {
    if station.is_sealed(id) {
      only_leaks(station.layout, id, old air, air, fumes_in_module(station.layout, id))
    }
  }

  for _ in 0..passes_per_tick { run_pass(station, edit air, edit currents) }
  go_stale(station, edit air)
  spread_stale_air(station, edit air)
}

fn run_pass(station: Station, edit air: Air, edit currents: Currents) {
  claim tight_modules_keep_air(station, old air, air)
  claim sealed_modules_only_leak(station, old air, air)
  claim currents.use_real_openings(station)

  // The currents out of each cell add up to just the air that it lost.
  claim every cell: Cell {
    currents.net_outflow(cell) == old air.units[cell] - air.units[cell]
  }

  previous = replace(edit currents, Currents.still())
  flow_through_openings(station, previous, edit air, edit currents)
  run_fans(station, edit air, edit currents)
  leak(station, edit air, edit currents)
  top_up(station, edit air, edit currents)
}

// The flow keeps most of its speed. Adding over half of the difference would make it unstable.
fn next_flow(flow: Int, pressure_difference: Int) -> Int {
  (31 * flow + 12 * pressure_difference) / 32
}

fn share(units: Size, parts_per_million: Size) -> Size { units * parts_per_million / 1_000_000 }

fn flow_through_openings(
  station: Station,
  previous: Currents,
  edit air: Air,
  edit currents: Currents,
) {
  claim moves_air_faithfully(station, old air, air, old currents, currents)

  // Every flow follows from the pressures at the start of the pass. Fresher ones make it unstable.
  pressure = air.units
  for opening in station.layout.openings {
    if station.blocks(opening) { continue }

    (from, to) = (opening.from, opening.to)
    wanted = next_flow(previous.leaving(from, opening.side), pressure[from] - pressure[to])
    moved: Int = if wanted >= 0 { air.move(from, to, wanted) } else { -air.move(to, from, -wanted) }
    currents.record(from, opening.side, moved)
    currents.record(to, opening.side.opposite(), -moved)
  }
}

fn run_fans(station: Station, edit air: Air, edit currents: Currents) {
  claim moves_air_faithfully(station, old air, air, old currents, currents)

  for id in 0..station.layout.modules.size {
    pump(station, Duct { from: id, to: id, rate: own_duct_rate }, edit air, edit currents)
  }

  for id, hatch in station.layout.hatches {
    if station.is_shut(id) { continue }
    (up, down) = (hatch.upwind, hatch.downwind)
    pump(station, Duct { from: down, to: up, rate: upwind_duct_rate }, edit air, edit currents)
    pump(station, Duct { from: up, to: down, rate: downwind_duct_rate }, edit air, edit currents)
  }
}

// Runs from one module's vent to the fan of the same module, or of a neighbor. Only a duct
// between two modules has a scrubber, so a sealed module's fan just stirs its stale air.
data Duct { from: Size, to: Size, rate: Size }

fn pump(station: Station, duct: Duct, edit air: Air, edit currents: Currents) {
  proved require station.are_joined(duct.from, duct.to)
  claim moves_air_faithfully(station, old air, air, old currents, currents)

  if not station.is_fan_on(duct.to) { return }
  vent = station.layout.modules[duct.from].vent
  fan = station.layout.modules[duct.to].fan
  (from, to) = (vent.spot.cell(), fan.spot.cell())
  moved = air.move(from, to, share(air.units[from], duct.rate), is_scrubbed: duct.from != duct.to)
  currents.record(from, vent.side, moved)
  currents.record(to, fan.side, -moved)
}

fn leak(station: Station, edit air: Air, edit currents: Currents) {
  claim moves_air_faithfully(station, old air, air, old currents, currents)

  for hole in station.leaks {
    cell = hole.panel.spot.cell()
    currents.record(cell, hole.panel.side, air.leak(cell, share(air.units[cell], hole.kind.rate)))
  }
}

// The tanks make up a part of any shortfall at their outlet. Their valve shuts if its module is
// sealed.
fn top_up(station: Station, edit air: Air, edit currents: Currents) {
  claim moves_air_faithfully(station, old air, air, old currents, currents)

  outlet = station.layout.tank_outlet
  cell = outlet.spot.cell()
  shortfall = full_cell - air.units[cell]
  if shortfall <= 0 or station.is_sealed(tank_module) { return }
  currents.record(cell, outlet.side, -air.refill(cell, shortfall / top_up_divisor))
}

fn go_stale(station: Station, edit air: Air) {
  claim air.units == old air.units
  claim every id: Size {
    only_leaks(station.layout, id, old air, air, fumes_in_module(station.layout, id))
  }

  for cell in 0..cell_count {
    invariant every id: Size {
      only_leaks(
        station.layout,
        id,
        old air,
        air,
        fumes * station.layout.tiles[..cell].count(tile => tile == :floor(id)),
      )
    }

    air.spoil(cell, fumes)
  }
}

fn spread_stale_air(station: Station, edit air: Air) {
  claim air.units == old air.units
  claim sealed_modules_only_leak(station, old air, air)

  for opening in station.layout.openings {
    if not station.blocks(opening) { air.mingle(opening.from, opening.to) }
  }
}
