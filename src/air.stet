// The count of air, in whole units. Air can only be moved from one place to another.
import ./grid { Cell, cell_count }
import ./layout { Layout, Tile }

// The units in one cell at normal pressure. They're small so that the faintest draft still moves
// many.
pub const full_cell = 10_000_000

// Two cells that mingle trade a sixth of the difference in their stale air. That's small enough for
// a cell to trade with all four of its neighbors in a tick, and still keep some of its excess. It
// also sets how long her breath hangs around her, so with a smaller part she'd faint sooner.
const mingle_divisor = 6

pub type Air {
  pub readonly units: List<Size>,
  // How many of each cell's units are stale.
  pub readonly stale: List<Size>,
  pub readonly reserve: Size,
  pub readonly lost: Size,
  pub readonly at_start: Size,
  // How much of what's lost left from each cell.
  lost_at: ProofOnly<List<Size>>,
}
  claim @units.size == cell_count and @stale.size == cell_count
  claim every cell in 0..cell_count { @stale[cell] <= @units[cell] }
  claim @lost_at.size == cell_count and @lost_at.sum() == @lost
  // No air appears or vanishes.
  claim @units.sum() + @reserve + @lost == @at_start

// Fills a station with fresh air at normal pressure.
pub fn Air.new(plan: Layout, reserve: Size) -> Air {
  units: List<Size> = plan.tiles.map(tile => if tile.is_inside() { full_cell } else { 0 })
  Air {
    at_start: units.sum() + reserve,
    units,
    stale: List.filled(cell_count, Size(0)),
    reserve,
    lost: 0,
    lost_at: proof_only(List.filled(cell_count, Size(0))),
  }
}

pub spec fn Air.total(self) -> Int { @units.sum() + @reserve + @lost }

// Adds up an amount for each of a module's cells. A hatchway belongs to neither of its modules.
spec fn module_total(plan: Layout, module_id: Size, amounts: [Size]) -> Int {
  require amounts.size == cell_count

  range_list(0, cell_count)
    .sum(cell => if plan.tiles[cell] == :floor(module_id) { amounts[cell] } else { 0 })
}

proof fn one_cell_changes_one_module(
  plan: Layout,
  module_id: Size,
  amounts: [Size],
  cell: Cell,
  amount: Size,
) {
  about module_total(plan, module_id, amounts.with_item_at(cell, amount))

  require amounts.size == cell_count

  claim module_total(plan, module_id, amounts.with_item_at(cell, amount))
    == module_total(plan, module_id, amounts)
      + if plan.tiles[cell] == :floor(module_id) { amount - amounts[cell] } else { 0 }
}

pub spec fn Air.in_module(self, plan: Layout, module_id: Size) -> Int {
  module_total(plan, module_id, @units)
}

pub spec fn Air.stale_in_module(self, plan: Layout, module_id: Size) -> Int {
  module_total(plan, module_id, @stale)
}

pub spec fn Air.fresh_in_module(self, plan: Layout, module_id: Size) -> Int {
  @in_module(plan, module_id) - @stale_in_module(plan, module_id)
}

// All that a module's own holes have let out so far.
pub spec fn Air.lost_from_module(self, plan: Layout, module_id: Size) -> Int {
  module_total(plan, module_id, @lost_at)
}

// Whether a module has lost just what its own holes let out, and gained no air, fresh or stale. Up
// to `spoiled` units may have gone stale where they were.
pub spec fn only_leaks(
  plan: Layout,
  module_id: Size,
  before: Air,
  after: Air,
  spoiled: Int,
) -> Bool {
  before.in_module(plan, module_id) - after.in_module(plan, module_id)
      == after.lost_from_module(plan, module_id) - before.lost_from_module(plan, module_id)
    and after.fresh_in_module(plan, module_id) <= before.fresh_in_module(plan, module_id)
    and after.stale_in_module(plan, module_id) <= before.stale_in_module(plan, module_id) + spoiled
}

// Whether all the other cells have the same air as before, both fresh and stale.
spec fn Air.differs_only_at(self, before: Air, a: Cell, b: Cell) -> Bool {
  every cell: Cell {
    cell == a
      or cell == b
      or (@units[cell] == before.units[cell] and @stale[cell] == before.stale[cell])
  }
}

// Moves as much of `wanted` as there is, and returns how much that was. So do `leak` and `refill`.
// Air that's scrubbed on the way arrives fresh.
pub fn Air.move(edit self, from: Cell, to: Cell, wanted: Size, is_scrubbed: Bool = false) -> Size {
  claim @differs_only_at(old self, from, to)
  claim every plan: Layout, id: Size {
    if (plan.tiles[from] == :floor(id)) == (plan.tiles[to] == :floor(id)) {
      @in_module(plan, id) == (old self).in_module(plan, id)
    }
  }

  claim every plan: Layout, id: Size {
    if (plan.tiles[from] == :floor(id)) == (plan.tiles[to] == :floor(id))
        and not (is_scrubbed and plan.tiles[to] == :floor(id)) {
      @stale_in_module(plan, id) == (old self).stale_in_module(plan, id)
    }
  }

  moved = min(wanted, @units[from])
  stale = @stale_part(from, moved)
  @units[from] -= moved
  @stale[from] -= stale
  @units[to] += moved
  if not is_scrubbed { @stale[to] += stale }
  moved
}

pub fn Air.leak(edit self, from: Cell, wanted: Size) -> Size {
  claim @differs_only_at(old self, from, from)
  claim every plan: Layout, id: Size { only_leaks(plan, id, old self, self, spoiled: 0) }

  moved = min(wanted, @units[from])
  @stale[from] -= @stale_part(from, moved)
  @units[from] -= moved
  @lost += moved
  @lost_at = proof_only(@lost_at.with_item_at(from, @lost_at[from] + moved))
  moved
}

pub fn Air.refill(edit self, to: Cell, wanted: Size) -> Size {
  claim @differs_only_at(old self, to, to)
  claim every plan: Layout, id: Size {
    if plan.tiles[to] != :floor(id) { only_leaks(plan, id, old self, self, spoiled: 0) }
  }

  moved = min(wanted, @reserve)
  @reserve -= moved
  @units[to] += moved
  moved
}

// How many units are stale in a sample of a cell's air.
pub fn Air.stale_part(self, cell: Cell, sample: Size) -> Size {
  claim if sample <= @units[cell] {
    result <= min(sample, @stale[cell]) and sample - result <= @units[cell] - @stale[cell]
  }

  if @units[cell] == 0 { 0 } else { sample * @stale[cell] / @units[cell] }
}

fn Air.fresh(self, cell: Cell) -> Size { @units[cell] - @stale[cell] }

// Turns fresh air stale, as far as there is any.
pub fn Air.spoil(edit self, cell: Cell, wanted: Size) {
  claim @differs_only_at(old self, cell, cell)
  claim every plan: Layout, id: Size {
    only_leaks(plan, id, old self, self, if plan.tiles[cell] == :floor(id) { wanted } else { 0 })
  }

  @stale[cell] += min(wanted, @fresh(cell))
}

// Trades stale air for fresh between two cells, so that it spreads even where nothing flows.
pub fn Air.mingle(edit self, a: Cell, b: Cell) {
  claim @differs_only_at(old self, a, b)
  claim every plan: Layout, id: Size {
    if (plan.tiles[a] == :floor(id)) == (plan.tiles[b] == :floor(id)) {
      @stale_in_module(plan, id) == (old self).stale_in_module(plan, id)
    }
  }

  (from, to) = if @stale[a] >= @stale[b] { (a, b) } else { (b, a) }
  traded = min((@stale[from] - @stale[to]) / mingle_divisor, @fresh(to))
  @stale[from] -= traded
  @stale[to] += traded
}
