// Makes a random station, and hides holes in it.
import random { Rng }
import ./grid { Area, Side, Spot }
import ./layout { Hatch, Layout, Module, Panel, tank_module }
import ./station { Hole, HoleKind, Station }

// Modules sit in two rows of slots, and a Spot also names a slot by its column and row.
const slot_rows = 2
const slot_height = 10
const max_slot_width = 14

pub type ModuleCount = Int where 2 <= it <= 8

const names = [
  "GALLEY", "LAB", "BUNKS", "GARDEN", "CUPOLA", "STORES", "GYM", "DOCK", "RADIO", "CLINIC",
]

spec fn are_apart(a: Spot, b: Spot) -> Bool { (a.x - b.x).abs() + (a.y - b.y).abs() > 3 }

spec fn are_spread_out(holes: [Hole]) -> Bool {
  every later in 0..holes.size {
    every earlier in 0..later {
      are_apart(holes[later].panel.spot, holes[earlier].panel.spot)
    }
  }
}

// The holes of `kinds` leak from the start. Those of `meteors` are placed now too, and open later.
pub fn random_station(
  edit rng: Rng,
  module_count: ModuleCount,
  kinds: [HoleKind],
  meteors: [HoleKind] = [],
) -> Station {
  // Even the smallest module has room for one hole.
  require kinds.size + meteors.size <= module_count
  claim result.leaks.map(hole => hole.kind) == kinds
  claim result.meteors.map(hole => hole.kind) == meteors
  claim are_spread_out(result.leaks + result.meteors)

  plan = random_layout(edit rng, module_count)
  var hiding_places = plan.modules.flat_map(room => bare_panels(plan, room)), holes = List<Hole>()
  for kind in kinds + meteors {
    invariant every hole in holes {
      every place in hiding_places { are_apart(place.spot, hole.panel.spot) }
    }

    panel = pick(edit rng, hiding_places)
    holes.push(Hole { panel, kind })

    // Holes that were closer would look like one.
    hiding_places.retain(other => other.spot.distance(panel.spot) > 3)
  }

  Station.new(plan, holes[..kinds.size], holes[kinds.size..])
}

fn pick<T: Copy>(edit rng: Rng, choices: [T]) -> T {
  rng.choice(choices) else panic("a station always has room for its parts")
}

fn random_layout(edit rng: Rng, module_count: ModuleCount) -> Layout {
  slot_columns = min(module_count / slot_rows + 1, 4)
  slots = grow_slots(edit rng, module_count, slot_columns)
  spaces = slots.map(slot => largest_floor(slot, slot_columns))
  labels = ["TANKS"] + rng.sample(names, module_count - 1)

  var modules = List<Module>()
  for id, space in spaces { modules.push(random_module(edit rng, labels[id], space)) }

  hatches = connect(edit rng, slots, spaces)
  tanks = modules[tank_module]
  outlet = pick(edit rng, mounts(tanks.floor, tanks.hub).filter(panel => is_clear(tanks, panel)))
  Layout.new(modules, hatches, outlet)
}

// Chooses slots so that each is beside an earlier one.
fn grow_slots(edit rng: Rng, count: ModuleCount, slot_columns: Int) -> List<Spot> {
  all_slots = Area { left: 0, top: 0, right: slot_columns - 1, bottom: slot_rows - 1 }.spots()
  var slots: List<Spot> = [pick(edit rng, all_slots)]
  while slots.size < count {
    free = all_slots.filter(slot => not slots.has(slot))
    slots.push(pick(edit rng, free.filter(slot => slots.any(used => used.distance(slot) == 1))))
  }

  slots
}

// This leaves room for the hull, and for a hatch between each slot and the next.
fn largest_floor(slot: Spot, slot_columns: Int) -> Area {
  width = min((grid.columns + 1) / slot_columns, max_slot_width)
  left = (grid.columns + 1 - width * slot_columns) / 2 + slot.x * width + 1
  top = slot.y * slot_height + 1
  Area { left, top, right: left + width - 4, bottom: top + slot_height - 4 }
}

fn middle(area: Area) -> Spot {
  Spot { x: (area.left + area.right) / 2, y: (area.top + area.bottom) / 2 }
}

// Joins each module to one earlier neighbor, and sometimes to the others too, which makes loops.
fn connect(edit rng: Rng, slots: [Spot], spaces: [Area]) -> List<Hatch> {
  var hatches = List<Hatch>()
  for id, slot in slots {
    var is_joined = false
    for other in 0..id {
      if slots[other].distance(slot) != 1 or (is_joined and rng.chance(0.4)) { continue }
      (upwind, downwind) = if rng.chance(0.5) { (id, other) } else { (other, id) }
      hatches.push(Hatch { spot: gap_between(spaces[id], spaces[other]), upwind, downwind })
      is_joined = true
    }
  }

  hatches
}

fn gap_between(a: Area, b: Area) -> Spot {
  if a.top == b.top {
    Spot { x: min(a.right, b.right) + 2, y: middle(a).y }
  } else {
    Spot { x: middle(a).x, y: min(a.bottom, b.bottom) + 2 }
  }
}

fn random_module(edit rng: Rng, name: Str, space: Area) -> Module {
  floor = Area {
    left: space.left + inset(edit rng),
    top: space.top + inset(edit rng),
    right: space.right - inset(edit rng),
    bottom: space.bottom - inset(edit rng),
  }

  // The vent faces the fan, so that the current sweeps the whole module.
  hub = middle(space)
  fan = pick(edit rng, mounts(floor, hub))
  vent = pick(edit rng, mounts(floor, hub).filter(panel => panel.side == fan.side.opposite()))
  Module { name, floor, hub, fan, vent }
}

fn inset(edit rng: Rng) -> Int {
  if rng.chance(0.3) { 1 } else { 0 }
}

fn wall_panels(floor: Area) -> List<Panel> {
  var panels = List<Panel>()
  for spot in floor.edge() {
    for side in Side.all {
      if not floor.has(spot.next(side)) { panels.push(Panel { spot, side }) }
    }
  }

  panels
}

// Where a fitting may go. The middle of each wall is kept for a hatch or the module's name.
fn mounts(floor: Area, hub: Spot) -> List<Panel> {
  wall_panels(floor)
    .filter(panel => (panel.spot.x - hub.x).abs() > 1 and (panel.spot.y - hub.y).abs() > 1)
}

fn is_clear(room: Module, panel: Panel) -> Bool {
  panel.spot != room.fan.spot and panel.spot != room.vent.spot
}

// Where a hole may be: in plain hull, with space behind it.
fn bare_panels(plan: Layout, room: Module) -> List<Panel> {
  wall_panels(room.floor).filter(panel => {
    faces_space =
      plan.tile(panel.wall()) is :hull and plan.tile(panel.wall().next(panel.side)) is :space
    faces_space and is_clear(room, panel) and panel.spot != plan.tank_outlet.spot
  })
}
