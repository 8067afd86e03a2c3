// A small station that the tests share. layout.tests has a picture of it.
import random
import ./air { full_cell }
import ./game { Game }
import ./grid { Area, Side, Spot }
import ./layout { Hatch, Layout, Module, Panel }
import ./station { Hole, Station }

pub fn at(x: Int, y: Int) -> Spot { Spot { x, y } }

pub fn panel(x: Int, y: Int, side: Side) -> Panel { Panel { spot: at(x, y), side } }

fn room(name: Str, left: Int) -> Module {
  Module {
    name,
    floor: Area { left, top: 1, right: left + 6, bottom: 7 },
    hub: at(left + 3, 4),
    fan: panel(left, 2, :west),
    vent: panel(left + 5, 7, :south),
  }
}

pub fn two_modules() -> Layout {
  hatch = Hatch { spot: at(9, 4), upwind: 0, downwind: 1 }
  Layout.new([room("TANKS", 1), room("LAB", 11)], [hatch], panel(1, 6, :west))
}

// The mechanic starts at (4, 4), and there's a crack in the lab's north wall, beside (11, 1).
pub fn small_game(reserve_cells: Size = 100) -> Game {
  crack = Hole { panel: panel(11, 1, :north), kind: :crack }
  Game.new(Station.new(two_modules(), [crack]), reserve_cells * full_cell, random.new(1))
}

// The same, and meteors will hole the north walls beside (17, 1) and then (7, 1).
pub fn small_storm(reserve_cells: Size = 100) -> Game {
  meteors = [17, 7].map(x => Hole { panel: panel(x, 1, :north), kind: :crack })
  stormy = Station.new(two_modules(), small_game().station.leaks, meteors)
  Game.new(stormy, reserve_cells * full_cell, random.new(1))
}
