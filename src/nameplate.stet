// Finds a place for a module's name. It isn't told where the hidden holes are, so it can't give one
// away.
import ./grid { Spot }
import ./layout { Layout, Module }

// Where a name's first letter goes, with two columns to a cell. Its plate has a column of plain
// wall at each end, unless that would cover a handrail.
pub data Place { column: Int, row: Int, has_ends: Bool = true }

// `marks` are the cells that show a fitting, a patch or a marked hole.
pub fn place(plan: Layout, room: Module, marks: [Spot]) -> Place {
  (floor, size) = (room.floor, room.name.size)
  is_in_top_row = room.hub.y < grid.rows / 2
  (above, below) = (floor.top - 1, floor.bottom + 1)

  // The best place is the middle of the wall that faces away from the other row of modules. The
  // worst sticks out past a corner, by a cell at most.
  (best_column, best_row) =
    (2 * room.hub.x + 1 - size / 2, if is_in_top_row { above } else { below })
  var places = List<Place>()
  for row in [above, below] {
    for column in 2 * (floor.left - 2) + 1..2 * (floor.right + 3) - size {
      places.push(Place { column, row })
    }
  }

  on_wall = places
    .filter(each => each.is_clear(size, plan, marks))
    .min_by(
      each => (each.overhang(size, plan), each.row != best_row, (each.column - best_column).abs())
    )

  // Marks can leave a small module no stretch of wall that's long enough. No handrail crosses this
  // row of its floor, since those from the hub only lead sideways or toward the other modules.
  on_wall else Place {
    column: floor.left + floor.right - size / 2,
    row: if is_in_top_row { floor.top + 1 } else { floor.bottom - 1 },
    has_ends: size + 2 < 2 * (floor.right - floor.left),
  }
}

// The cell of each column from `first` up to `end`.
fn cells(first: Int, end: Int, row: Int) -> List<Spot> {
  List.filled_by(end - first, offset => Spot { x: (first + offset).floor_div(2), y: row })
}

// The cells under a name and the plain wall at its ends.
fn Place.plate(self, size: Size) -> List<Spot> { cells(@column - 1, @column + size + 1, @row) }

fn Place.overhang(self, size: Size, plan: Layout) -> Size {
  @plate(size).count(spot => plan.tile(spot) is :space)
}

fn Place.is_clear(self, size: Size, plan: Layout, marks: [Spot]) -> Bool {
  @plate(size).all(spot => can_hold_plate(plan, spot) and not marks.has(spot))
    and cells(@column, @column + size, @row)
      .all(spot => not marks.has(spot.next(:north)) and not marks.has(spot.next(:south)))
}

// A plate mustn't fill a narrow gap between two modules, where the other's plate could be too.
fn can_hold_plate(plan: Layout, spot: Spot) -> Bool {
  is_in_gap = plan.tile(spot.next(:east)) is :hull and plan.tile(spot.next(:west)) is :hull
  match plan.tile(spot) {
    :hull => true
    :space => spot.is_on_grid() and not is_in_gap
    :floor(_) | :hatchway(_) => false
  }
}
