// The count of air, in whole units. Air can only be moved from one place to another.
import ./grid { Cell, cell_count }
import ./layout { Layout, Tile }

// The units in one cell at normal pressure. They're small so that the faintest draft still moves
// many.
pub const full_cell = 10_000_000

pub type Air {
  pub readonly units: List<Size>,
  pub readonly reserve: Size,
  pub readonly lost: Size,
  pub readonly at_start: Size,
}
  claim @units.size == cell_count
  // No air appears or vanishes.
  claim @units.sum() + @reserve + @lost == @at_start

// Fills a station to normal pressure.
pub fn Air.new(plan: Layout, reserve: Size) -> Air {
  units: List<Size> = plan.tiles.map(tile => if tile.is_inside() { full_cell } else { 0 })
  Air { at_start: units.sum() + reserve, units, reserve, lost: 0 }
}

// The air in one module. A hatchway belongs to neither of its modules.
pub spec fn Air.in_module(self, plan: Layout, module_id: Size) -> Int {
  range_list(0, cell_count)
    .sum(cell => if plan.tiles[cell] == :floor(module_id) { @units[cell] } else { 0 })
}

// Moves as much of `wanted` as there is, and returns how much that was. So do `leak` and `refill`.
pub fn Air.move(edit self, from: Cell, to: Cell, wanted: Size) -> Size {
  claim every plan: Layout, id: Size {
    if (plan.tiles[from] == :floor(id)) == (plan.tiles[to] == :floor(id)) {
      @in_module(plan, id) == (old self).in_module(plan, id)
    }
  }

  moved = min(wanted, @units[from])
  @units[from] -= moved
  @units[to] += moved
  moved
}

pub fn Air.leak(edit self, from: Cell, wanted: Size) -> Size {
  moved = min(wanted, @units[from])
  @units[from] -= moved
  @lost += moved
  moved
}

pub fn Air.refill(edit self, to: Cell, wanted: Size) -> Size {
  moved = min(wanted, @reserve)
  @reserve -= moved
  @units[to] += moved
  moved
}
