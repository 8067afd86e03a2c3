// How a whiff spreads from the cell where it comes out.
import ./air { Air }
import ./airflow { is_gap }
import ./grid { Cell, Side, Spot }
import ./station { Station }

spec fn is_sealed_in(station: Station, cell: Cell) -> Bool {
  station.layout.tiles[cell] is :floor(id) and station.is_sealed(id)
}

// Whether a route leaves `start` for good, by open cells that are side by side and not sealed in.
spec fn leads_from(station: Station, start: Cell, route: [Cell]) -> Bool {
  route.size > 0
    and route[0] == start
    and (every cell in route {
      not is_sealed_in(station, cell) and station.is_open(Spot.of_cell(cell))
    })
    and every step in 1..route.size {
      is_gap(station, route[step - 1], route[step]) and route[step] != start
    }
}

// Lets air from the tanks out in one cell, and shares it at once among all that are open to that
// cell. Left in one place, it would slosh about the station, and the tanks would top up each trough
// as it passed their outlet.
pub fn let_out_whiff(station: Station, edit air: Air, at: Cell, units: Size) {
  proved require station.is_open(Spot.of_cell(at)) and not is_sealed_in(station, at)
  claim air.reserve == old air.reserve - min(units, old air.reserve)
  claim air.stale.sum() == old air.stale.sum() and air.stale[at] <= old air.stale[at]
  claim every cell: Cell { air.units[cell] >= old air.units[cell] }
  claim every cell: Cell {
    if is_sealed_in(station, cell) {
      air.units[cell] == old air.units[cell] and air.stale[cell] == old air.stale[cell]
    }
  }

  routes = routes_from(station, at)
  portion = air.refill(at, units) / routes.size
  for done, route in routes {
    invariant air.units[at] >= old air.units[at] + (routes.size - done) * portion

    push_along(edit air, route, portion)
  }
}

spec fn is_moved(before: Air, after: Air, from: Cell, to: Cell, units: Int) -> Bool {
  every cell: Cell {
    after.units[cell] - before.units[cell]
      == (if cell == to { units } else { 0 }) - (if cell == from { units } else { 0 })
  }
}

// A portion pushes the old air ahead of it, so the fresh air stays near the start of its route.
fn push_along(edit air: Air, route: [Cell], portion: Size) {
  proved require route.size > 0 and air.units[route[0]] >= portion
  claim is_moved(old air, air, route[0], route[route.size - 1], portion)
  claim air.stale.sum() == old air.stale.sum()
  claim every cell: Cell { route.has(cell) or air.stale[cell] == old air.stale[cell] }
  claim if every step in 1..route.size { route[step] != route[0] } {
    air.stale[route[0]] <= old air.stale[route[0]]
  }

  for step in 1..route.size {
    invariant is_moved(old air, air, route[0], route[step - 1], portion)

    _ = air.move(route[step - 1], route[step], portion)
  }
}

// A shortest route from `start` to each cell that air can get to, with both its ends. The first is
// to `start` itself.
fn routes_from(station: Station, start: Cell) -> List<List<Cell>> {
  proved require station.is_open(Spot.of_cell(start)) and not is_sealed_in(station, start)
  claim result.size > 0 and every route in result { leads_from(station, start, route) }

  var routes: List<List<Cell>> = [[start]], seen = Set.of([start]), done = 0
  while done < routes.size {
    invariant seen.has(start) and every each in routes { leads_from(station, start, each) }

    route = routes[done]
    for side in Side.all {
      invariant seen.has(start) and every each in routes { leads_from(station, start, each) }

      next = Spot.of_cell(route[route.size - 1]).next(side)
      if not station.is_open(next) or seen.has(next.cell()) { continue }
      seen.add(next.cell())
      routes.push(route + [next.cell()])
    }

    done += 1
  }

  routes
}
