// Checks that guessing is a poor plan. This is a script so that its 100 games can use every core.
import cores
import /src/game { Game }
import /src/grid { Side, Spot }
import /src/level
import ./controls { press, routes }

fn route_to_untried_wall(game: Game, tried: Set<Spot>) -> List<Side> {
  for spot, route in routes(game) {
    is_at_wall = Side.all.any(side => game.station.layout.tile(spot.next(side)) is :hull)
    if is_at_wall and not tried.has(spot) { return route }
  }

  panic("she would have won by trying every wall")
}

// Uses no crumbs, and always patches the nearest piece of wall that she hasn't tried.
fn wins_by_guessing(seed: Int) -> Bool {
  var game = level.start(1, seed), tried = Set<Spot>()
  while game.outcome() is none {
    for side in route_to_untried_wall(game, tried) { press(edit game, :move(side)) }
    press(edit game, :patch)
    tried.add(game.mechanic)
  }

  game.outcome() == :won
}

fn main() {
  seeds = List.filled_by(100, index => index + 1)
  wins = cores.map(seeds, seed => wins_by_guessing(seed)).count(is_won => is_won)
  if wins > 10 { panic("guessing won {wins} of the 100 stations") }
}
