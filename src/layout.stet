// The parts of a station that never change: its walls, handrails, hatchways and fittings.
import ./grid { Area, Cell, Side, Spot, cell_count }

// A floor has the number of its module, and a hatchway has the number of its hatch.
pub type Tile = space | hull | floor(Size) | hatchway(Size)

// One piece of wall, named by the floor cell in front of it and the side that it's on.
pub data Panel { spot: Spot, side: Side }

pub fn Panel.wall(self) -> Spot { @spot.next(@side) }

// A handrail runs around the edge of `floor`, and another from `hub` to each hatch.
pub data Module { name: Text, floor: Area, hub: Spot, fan: Panel, vent: Panel }

// While both modules' fans run, the draft in the hatch blows from `upwind` to `downwind`.
pub data Hatch { spot: Spot, upwind: Size, downwind: Size }

pub fn Hatch.joins(self, module_id: Size) -> Bool { @upwind == module_id or @downwind == module_id }

// Two neighboring cells with no wall between them. `to` is on that `side` of `from`.
pub data Opening { from: Cell, to: Cell, side: Side }

// The reserve tanks feed this module, and the mechanic starts in it.
pub const tank_module = 0

pub type Layout {
  pub readonly tiles: [Tile; cell_count],
  pub readonly modules: List<Module>,
  pub readonly hatches: List<Hatch>,
  pub readonly openings: List<Opening>,
  pub readonly tank_outlet: Panel,
  rails: Set<Spot>,
}
  where openings.all(opening => is_airtight(tiles[opening.from], tiles[opening.to], hatches))
    and openings.all(opening => opening.joins_neighbors())
    and (every cell, tile in tiles {
      if tile.is_inside() { is_enclosed(tiles, Spot.of_cell(cell), hatches) }
    })
    and (every id, each in modules {
      is_on_wall(tiles, each.fan, id) and is_on_wall(tiles, each.vent, id)
    })
    and is_on_wall(tiles, tank_outlet, tank_module)

fn Opening.joins_neighbors(self) -> Bool { Spot.of_cell(@from).next(@side) == Spot.of_cell(@to) }

// A module's floor may only meet more of its floor, or one of its own hatches.
fn is_airtight(a: Tile, b: Tile, hatches: [Hatch]) -> Bool {
  match (a, b) {
    (:floor(first), :floor(second)) => first == second
    (:floor(id), :hatchway(hatch)) | (:hatchway(hatch), :floor(id)) =>
      hatch < hatches.size and hatches[hatch].joins(id)
    else => false
  }
}

// The same goes for all that's next to a cell, whether or not an opening is listed there.
fn is_enclosed(tiles: [Tile; cell_count], spot: Spot, hatches: [Hatch]) -> Bool {
  here = tile_at(tiles, spot)
  (east, south) = (tile_at(tiles, spot.next(:east)), tile_at(tiles, spot.next(:south)))
  (not east.is_inside() or is_airtight(here, east, hatches))
    and (not south.is_inside() or is_airtight(here, south, hatches))
}

// Whether a panel is a piece of hull that faces this module's floor.
fn is_on_wall(tiles: [Tile; cell_count], panel: Panel, module_id: Size) -> Bool {
  tile_at(tiles, panel.spot) == :floor(module_id) and tile_at(tiles, panel.wall()) is :hull
}

fn tile_at(tiles: [Tile; cell_count], spot: Spot) -> Tile {
  if spot.is_on_grid() { tiles[spot.cell()] } else { :space }
}

pub fn Tile.is_inside(self) -> Bool { self is :floor(_) | :hatchway(_) }

// Lays each module's floor and a tunnel to each of its hatches, and wraps it all in a hull. A hatch
// has to be in line with the hubs of both its modules.
pub fn Layout.new(
  take modules: List<Module>,
  take hatches: List<Hatch>,
  tank_outlet: Panel,
) -> Layout {
  var tiles = [Tile.space; cell_count], rails = Set<Spot>()
  for id, room in modules {
    tunnels = hatches
      .filter(hatch => hatch.joins(id))
      .flat_map(hatch => Area.between(room.hub, hatch.spot).spots())
    for spot in room.floor.spots() + tunnels { tiles[spot.cell()] = :floor(id) }
    rails.extend(room.floor.edge() + tunnels)
  }

  for id, hatch in hatches { tiles[hatch.spot.cell()] = :hatchway(id) }

  var openings = List<Opening>()
  for spot in grid.whole.spots().filter(each => tiles[each.cell()].is_inside()) {
    for near in Area.around(spot).spots() {
      if tiles[near.cell()] is :space { tiles[near.cell()] = :hull }
    }

    for side in [Side.east, Side.south] {
      to = spot.next(side).cell()
      if tiles[to].is_inside() { openings.push(Opening { from: spot.cell(), to, side }) }
    }
  }

  Layout { tiles, modules, hatches, openings, tank_outlet, rails }
}

pub fn Layout.tile(self, spot: Spot) -> Tile { tile_at(@tiles, spot) }

pub fn Layout.is_wall(self, panel: Panel) -> Bool {
  @tile(panel.spot) is :floor(_) and @tile(panel.wall()) is :hull
}

pub fn Layout.has_rail(self, spot: Spot) -> Bool { @rails.has(spot) }
