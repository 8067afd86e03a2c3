// A station as it is now: which hatches are shut, which fans are stopped, which holes still leak
// and which are yet to open.
import ./grid { Spot }
import ./layout { Layout, Opening, Panel, Tile }

// `rate` is how much of the air in front of it a hole takes in one pass, in parts per million.
pub table HoleKind | rate: Size {
  pinhole          | 500
  crack            | 800
  puncture         | 1400
}

pub data Hole { panel: Panel, kind: HoleKind }

pub type Station {
  pub readonly layout: Layout,
  pub readonly leaks: List<Hole>,
  // The hole that each meteor that's still due will open, soonest first.
  pub readonly meteors: List<Hole>,
  pub readonly patched: List<Hole> = [],
  pub readonly shut_hatches: Set<Size> = Set(),
  pub readonly stopped_fans: Set<Size> = Set(),
}
  claim every hole in @leaks { @layout.is_wall(hole.panel) }
  claim every hole in @meteors { @layout.is_wall(hole.panel) }

// Every hatch starts open, and every fan running.
pub fn Station.new(
  take plan: Layout,
  take leaks: List<Hole>,
  take meteors: List<Hole> = [],
) -> Station {
  require leaks.all(hole => plan.is_wall(hole.panel))
  require meteors.all(hole => plan.is_wall(hole.panel))

  Station { layout: plan, leaks, meteors }
}

pub fn Station.is_shut(self, hatch_id: Size) -> Bool { @shut_hatches.has(hatch_id) }

pub fn Station.is_fan_on(self, module_id: Size) -> Bool { not @stopped_fans.has(module_id) }

// Whether air, crumbs and the mechanic can enter such a tile.
fn Station.lets_through(self, tile: Tile) -> Bool {
  match tile {
    :floor(_) => true
    :hatchway(id) => not @is_shut(id)
    :hull | :space => false
  }
}

pub fn Station.is_open(self, spot: Spot) -> Bool {
  claim result
    == (@layout.tile(spot) is :floor(_)
      or (@layout.tile(spot) is :hatchway(id) and not @shut_hatches.has(id)))

  @lets_through(@layout.tile(spot))
}

pub fn Station.blocks(self, opening: Opening) -> Bool {
  not (@lets_through(@layout.tiles[opening.from]) and @lets_through(@layout.tiles[opening.to]))
}

// Whether two modules are the same one, or have an open hatch between them.
pub spec fn Station.are_joined(self, a: Int, b: Int) -> Bool {
  a == b or any id, hatch in @layout.hatches {
    not @shut_hatches.has(id)
      and ((hatch.upwind == a and hatch.downwind == b)
        or (hatch.upwind == b and hatch.downwind == a))
  }
}

// Whether a running fan can draw from a module's vent.
spec fn Station.is_vent_working(self, module_id: Int) -> Bool {
  any id in 0..@layout.modules.size { not @stopped_fans.has(id) and @are_joined(module_id, id) }
}

// Whether a working vent or a hole that still leaks is in this piece of wall.
pub spec fn Station.has_drain(self, panel: Panel) -> Bool {
  (any id, room in @layout.modules { room.vent == panel and @is_vent_working(id) })
    or any hole in @leaks { hole.panel == panel }
}

// Whether a running fan or the tanks' outlet is in this piece of wall.
pub spec fn Station.has_inlet(self, panel: Panel) -> Bool {
  panel == @layout.tank_outlet
    or any id, room in @layout.modules { room.fan == panel and not @stopped_fans.has(id) }
}

// Whether all of a module's hatches are shut.
pub fn Station.is_sealed(self, module_id: Size) -> Bool {
  claim result == every id, hatch in @layout.hatches {
    if hatch.upwind == module_id or hatch.downwind == module_id { @shut_hatches.has(id) }
  }

  for id, hatch in @layout.hatches {
    if hatch.joins(module_id) and not @is_shut(id) { return false }
  }

  true
}

fn toggle(edit ids: Set<Size>, id: Size) {
  if ids.has(id) { _ = ids.swap_remove(id) } else { ids.add(id) }
}

pub fn Station.toggle_hatch(edit self, hatch_id: Size) { toggle(edit @shut_hatches, hatch_id) }

pub fn Station.toggle_fan(edit self, module_id: Size) { toggle(edit @stopped_fans, module_id) }

// Starts every fan if any is stopped, and otherwise stops them all.
pub fn Station.toggle_all_fans(edit self) {
  if @stopped_fans.is_empty() {
    for id in 0..@layout.modules.size { @stopped_fans.add(id) }
  } else {
    @stopped_fans = Set()
  }
}

pub fn Station.is_ventilated(self) -> Bool { @shut_hatches.is_empty() and @stopped_fans.is_empty() }

// Opens every hatch and starts every fan.
pub fn Station.ventilate(edit self) {
  @shut_hatches = Set()
  @stopped_fans = Set()
}

// Opens the next meteor's hole.
pub fn Station.strike(edit self) {
  require not @meteors.is_empty()

  @leaks.push(@meteors.remove(0))
}

// Patches the hole in the wall beside a floor cell, if there is one.
pub fn Station.patch(edit self, spot: Spot) -> Hole? {
  claim (result is none) == (old @leaks).all(hole => hole.panel.spot != spot)
  claim every hole in old @leaks { hole.panel.spot == spot or @leaks.has(hole) }
  claim @leaks.size == old @leaks.size - if result is none { 0 } else { 1 }

  index = try @leaks.find_where(hole => hole.panel.spot == spot)
  found = @leaks.remove(index)
  @patched.push(found)
  found
}
