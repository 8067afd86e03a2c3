// The stations that a player works through, each larger than the last, and then the storm.
import random
import ./air { full_cell }
import ./game { Game }
import ./generate { ModuleCount, random_station }
import ./station { HoleKind }

pub const first_storm = 6
pub const last = 8
pub type Level = Int where 1 <= it <= last

// The reserve is counted in cells of air.
data Recipe {
  modules: ModuleCount,
  holes: List<HoleKind>,
  meteors: List<HoleKind> = [],
  reserve: Size,
}

const recipes: List<Recipe> = [
  Recipe { modules: 3, holes: [:puncture, :crack], reserve: 150 },
  Recipe { modules: 4, holes: [:puncture, :crack, :pinhole], reserve: 160 },
  Recipe { modules: 5, holes: [:crack, :pinhole, :pinhole], reserve: 120 },
  Recipe { modules: 6, holes: [:crack, :crack, :pinhole, :pinhole], reserve: 150 },
  Recipe { modules: 8, holes: [:puncture, :crack, :pinhole, :pinhole, :pinhole], reserve: 210 },
  Recipe { modules: 4, holes: [:crack], meteors: [:puncture, :crack], reserve: 180 },
  Recipe { modules: 6, holes: [:crack], meteors: [:crack, :pinhole, :puncture], reserve: 180 },
  Recipe {
    modules: 8,
    holes: [:puncture, :crack],
    meteors: [:crack, :pinhole, :crack],
    reserve: 260,
  },
]

pub fn start(level: Level, seed: Int) -> Game {
  recipe = recipes[level - 1]
  var rng = random.stream(seed, level)
  leaky = random_station(edit rng, recipe.modules, recipe.holes, recipe.meteors)
  Game.new(leaky, recipe.reserve * full_cell, rng)
}
