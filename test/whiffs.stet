// Checks what a whiff costs on every handrail. This is a script so that it can use every core.
import cores
import /src/game { Game, ticks_per_second }
import /src/level as levels
import ./controls { follow, routes }

// The most that O puts the tanks behind within five seconds, in thousandths of a whiff.
fn cost_of_whiff(take without: Game) -> Int {
  var game = copy without, most = 0
  game.act(:whiff)
  if game.air.reserve == without.air.reserve { panic("O was refused") }
  for _ in 0..5 * ticks_per_second {
    game.tick()
    without.tick()
    most = max(most, without.air.reserve - game.air.reserve)
  }

  (1000 * most).ceil_div(game.full_tanks / 100)
}

fn main() {
  for level in 1..=levels.last {
    var dizzy = levels.start(level, 3)
    dizzy.act(:work_master_switch)
    while dizzy.dizziness == 0 { dizzy.tick() }

    ways = routes(dizzy).entry_list()
    costs = cores.map(ways, way => {
      var game = copy dizzy
      follow(edit game, way.value)
      cost_of_whiff(game)
    })

    if costs.find_where(cost => cost > 1200) is some(index) {
      panic("at level {level}, a whiff at {ways[index].key} cost {costs[index]} thousandths of one")
    }
  }
}
