// Whiffs of air from the tanks: when O gives one, what it does and how it spreads.
part of game

const whiffs_per_station = 3
const ticks_between_whiffs = 2 * ticks_per_second

pub type WhiffRefusal = none_left | not_dizzy | tanks_too_low | sealed_in

// She never gets more than three whiffs, or two that are under two seconds of play apart.
spec fn whiffs_are_rationed(taken_at: [Size]) -> Bool {
  taken_at.size <= 3 and every later in 1..taken_at.size {
    taken_at[later] - taken_at[later - 1] >= 2 * ticks_per_second
  }
}

spec fn Game.is_too_soon_to_whiff(self) -> Bool {
  @whiffs_taken.last() is some(at) and @ticks < at + 2 * ticks_per_second
}

spec fn Game.can_whiff(self) -> Bool {
  @can_act()
    and @whiffs_taken.size < 3
    and not @is_too_soon_to_whiff()
    and @dizziness > 0
    and @air.reserve > 2 * (@full_tanks / 100)
    and not (@station.layout.tile(@mechanic) is :floor(id) and @station.is_sealed(id))
}

// O spends a whiff to clear her head, and moves a hundredth of the full tanks into the station. Her
// cell is left with no less air, and no more that's stale. No other key does any of that, and nor
// does an O that's refused.
spec fn whiff_comes_just_when_allowed(before: Game, action: Action, after: Game) -> Bool {
  if action is :whiff and before.can_whiff() {
    (cell, whiff) = (after.mechanic.cell(), after.full_tanks / 100)
    after.whiffs_taken == before.whiffs_taken + [after.ticks]
      and after.dizziness == 0
      and after.air.reserve == before.air.reserve - whiff
      and after.air.units.sum() == before.air.units.sum() + whiff
      and after.air.stale.sum() == before.air.stale.sum()
      and after.air.units[cell] >= before.air.units[cell]
      and after.air.stale[cell] <= before.air.stale[cell]
  } else {
    after.whiffs_taken == before.whiffs_taken
      and after.dizziness == before.dizziness
      and after.air == before.air
  }
}

// For two seconds after a whiff, O does and says nothing, and doesn't lengthen the wait.
spec fn early_whiff_is_ignored(before: Game, action: Action, after: Game) -> Bool {
  if action is :whiff and before.is_too_soon_to_whiff() { identical(after, before) }
}

// A key always leaves more in the tanks than it takes.
spec fn tanks_keep_more_than_is_taken(before: Game, after: Game) -> Bool {
  if before.air.reserve > 0 { after.air.reserve > before.air.reserve - after.air.reserve }
}

// No key changes the air in a sealed module.
spec fn sealed_modules_get_no_whiff(before: Game, after: Game) -> Bool {
  every cell: Cell {
    if after.station.layout.tiles[cell] is :floor(id) and before.station.is_sealed(id) {
      after.air.units[cell] == before.air.units[cell]
        and after.air.stale[cell] == before.air.stale[cell]
    }
  }
}

// A whiff comes out in her own cell.
spec fn whiff_may_come_out(game: Game, at: Cell) -> Bool { Spot.of_cell(at) == game.mechanic }

// It passes no wall or shut hatch as it spreads.
spec fn whiff_may_spread(game: Game, from: Cell, to: Cell) -> Bool {
  is_gap(game.station, from, to)
}

// No tick gives a whiff back, even after a faint.
spec fn no_whiff_comes_back(before: Game, after: Game) -> Bool {
  after.whiffs_taken == before.whiffs_taken
}

pub fn Game.whiffs_left(self) -> Size { whiffs_per_station - @whiffs_taken.size }

fn Game.whiff_units(self) -> Size { @full_tanks / 100 }

// O is ignored just after a whiff, so that a repeating key doesn't spend the rest.
pub fn Game.has_just_whiffed(self) -> Bool {
  @whiffs_taken.last() is some(at) and @ticks - at < ticks_between_whiffs
}

// Why she can't have a whiff, even if O isn't ignored.
pub fn Game.whiff_refusal(self) -> WhiffRefusal? {
  if @whiffs_left() == 0 { return :none_left }
  if @dizziness == 0 { return :not_dizzy }
  if @air.reserve <= 2 * @whiff_units() { return :tanks_too_low }

  // A sealed module with no leak has to keep exactly the air that it had. One that leaks is refused
  // too, or the answer would give its hole away.
  if @current_module() is some(id) and @station.is_sealed(id) { :sealed_in } else { none }
}

fn Game.take_whiff(edit self) {
  if @has_just_whiffed() { return }
  if @whiff_refusal() is some(reason) { return @report(:whiff_refused(reason)) }
  @whiffs_taken.push(@ticks)
  let_out_whiff(@station, edit @air, @mechanic.cell(), @whiff_units())
  @dizziness = 0
  @report(:whiff_taken)
}

spec fn is_sealed_in(station: Station, cell: Cell) -> Bool {
  station.layout.tiles[cell] is :floor(id) and station.is_sealed(id)
}

// Whether a route leaves `start` for good, by open cells that are side by side and not sealed in.
spec fn leads_from(station: Station, start: Cell, route: [Cell]) -> Bool {
  route.size > 0
    and route[0] == start
    and (every cell in route {
      not is_sealed_in(station, cell) and station.is_open(Spot.of_cell(cell))
    })
    and every step in 1..route.size {
      is_gap(station, route[step - 1], route[step]) and route[step] != start
    }
}

// Lets air from the tanks out in one cell, and shares it at once among all that are open to that
// cell. Left in one place, it would slosh about the station, and the tanks would top up each trough
// as it passed their outlet.
fn let_out_whiff(station: Station, edit air: Air, at: Cell, units: Size) {
  proved require station.is_open(Spot.of_cell(at)) and not is_sealed_in(station, at)
  claim air.reserve == old air.reserve - min(units, old air.reserve)
  claim air.stale.sum() == old air.stale.sum() and air.stale[at] <= old air.stale[at]
  claim every cell: Cell { air.units[cell] >= old air.units[cell] }
  claim every cell: Cell {
    if is_sealed_in(station, cell) {
      air.units[cell] == old air.units[cell] and air.stale[cell] == old air.stale[cell]
    }
  }

  routes = routes_from(station, at)
  portion = air.refill(at, units) / routes.size
  for done, route in routes {
    invariant air.units[at] >= old air.units[at] + (routes.size - done) * portion

    push_along(edit air, route, portion)
  }
}

spec fn is_moved(before: Air, after: Air, from: Cell, to: Cell, units: Int) -> Bool {
  every cell: Cell {
    after.units[cell] - before.units[cell]
      == (if cell == to { units } else { 0 }) - (if cell == from { units } else { 0 })
  }
}

// A portion pushes the old air ahead of it, so the fresh air stays near the start of its route.
fn push_along(edit air: Air, route: [Cell], portion: Size) {
  proved require route.size > 0 and air.units[route[0]] >= portion
  claim is_moved(old air, air, route[0], route[route.size - 1], portion)
  claim air.stale.sum() == old air.stale.sum()
  claim every cell: Cell { route.has(cell) or air.stale[cell] == old air.stale[cell] }
  claim if every step in 1..route.size { route[step] != route[0] } {
    air.stale[route[0]] <= old air.stale[route[0]]
  }

  for step in 1..route.size {
    invariant is_moved(old air, air, route[0], route[step - 1], portion)

    _ = air.move(route[step - 1], route[step], portion)
  }
}

// A shortest route from `start` to each cell that air can get to, with both its ends. The first is
// to `start` itself.
fn routes_from(station: Station, start: Cell) -> List<List<Cell>> {
  proved require station.is_open(Spot.of_cell(start)) and not is_sealed_in(station, start)
  claim result.size > 0 and every route in result { leads_from(station, start, route) }

  var routes: List<List<Cell>> = [[start]], seen = Set.of([start]), done = 0
  while done < routes.size {
    invariant seen.has(start) and every each in routes { leads_from(station, start, each) }

    route = routes[done]
    for side in Side.all {
      invariant seen.has(start) and every each in routes { leads_from(station, start, each) }

      next = Spot.of_cell(route[route.size - 1]).next(side)
      if not station.is_open(next) or seen.has(next.cell()) { continue }
      seen.add(next.cell())
      routes.push(route + [next.cell()])
    }

    done += 1
  }

  routes
}
