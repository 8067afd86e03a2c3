// The square cells that a station is laid out on.

// At two characters for each cell, this fits an 80 by 24 terminal with room for the gauges.
pub const columns = 39
pub const rows = 19
pub const cell_count = columns * rows

// A cell's position in an array that has an item for each, row by row.
pub type Cell = Int where 0 <= it < cell_count

pub table Side | dx: Int | dy: Int {
  north        | 0       | -1
  east         | 1       | 0
  south        | 0       | 1
  west         | -1      | 0
}

pub fn Side.opposite(self) -> Side {
  match self {
    :north => :south
    :east => :west
    :south => :north
    :west => :east
  }
}

// A cell's column and row. It may be off the grid.
pub data Spot { x: Int, y: Int }

pub fn Spot.of_cell(cell: Cell) -> Spot { Spot { x: cell % columns, y: cell / columns } }

pub fn Spot.is_on_grid(self) -> Bool { 0 <= @x < columns and 0 <= @y < rows }

pub fn Spot.cell(self) -> Cell {
  require @is_on_grid()

  @y * columns + @x
}

pub fn Spot.next(self, side: Side) -> Spot { Spot { x: @x + side.dx, y: @y + side.dy } }

// Counts steps along rows and columns.
pub fn Spot.distance(self, other: Spot) -> Int { (@x - other.x).abs() + (@y - other.y).abs() }

// A rectangle of cells, which includes its edges.
pub data Area { left: Int, top: Int, right: Int, bottom: Int }

pub const whole = Area { left: 0, top: 0, right: columns - 1, bottom: rows - 1 }

pub fn Area.between(a: Spot, b: Spot) -> Area {
  Area { left: min(a.x, b.x), top: min(a.y, b.y), right: max(a.x, b.x), bottom: max(a.y, b.y) }
}

pub fn Area.around(spot: Spot) -> Area {
  Area { left: spot.x - 1, top: spot.y - 1, right: spot.x + 1, bottom: spot.y + 1 }
}

pub fn Area.has(self, spot: Spot) -> Bool {
  @left <= spot.x <= @right and @top <= spot.y <= @bottom
}

pub fn Area.spots(self) -> List<Spot> {
  var spots = List<Spot>()
  for y in @top..=@bottom {
    for x in @left..=@right { spots.push(Spot { x, y }) }
  }

  spots
}

pub fn Area.edge(self) -> List<Spot> {
  @spots()
    .filter(spot => spot.x == @left or spot.x == @right or spot.y == @top or spot.y == @bottom)
}

expect Spot.of_cell(Spot { x: 38, y: 18 }.cell()) == Spot { x: 38, y: 18 }
expect Area.around(Spot { x: 0, y: 0 }).edge().size == 8

test "a step to the opposite side goes back" {
  side = each(Side.all)
  start = Spot { x: 3, y: 5 }
  expect start.next(side).distance(start) == 1
  expect start.next(side).next(side.opposite()) == start
}
