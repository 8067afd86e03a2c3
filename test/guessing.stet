// Checks that guessing is a poor plan. This is a script so that its 100 games can use every core.
import cores
import /src/game { Action, Game, ticks_per_second }
import /src/grid { Side, Spot }
import /src/level

// She presses five keys a second.
fn press(edit game: Game, action: Action) {
  game.act(action)
  for _ in 0..ticks_per_second / 5 { game.tick() }
  while game.activity is not :free and game.outcome() is none { game.tick() }
}

fn route_to_untried_wall(game: Game, tried: Set<Spot>) -> List<Side> {
  plan = game.station.layout
  var seen = Set<Spot>(), waiting = Deque<(Spot, List<Side>)>()
  waiting.push_back((game.mechanic, []))
  while waiting.pop_front() is some((spot, route)) {
    if seen.has(spot) or not plan.has_rail(spot) { continue }
    is_at_wall = Side.all.any(side => plan.tile(spot.next(side)) is :hull)
    if is_at_wall and not tried.has(spot) { return route }
    seen.add(spot)
    for side in Side.all { waiting.push_back((spot.next(side), route + [side])) }
  }

  panic("she would have won by trying every wall")
}

// Uses no crumbs, and always patches the nearest piece of wall that she hasn't tried.
fn wins_by_guessing(seed: Int) -> Bool {
  var game = level.start(1, seed), tried = Set<Spot>()
  while game.outcome() is none {
    for side in route_to_untried_wall(game, tried) { press(edit game, :move(side)) }
    press(edit game, :patch)
    tried.add(game.mechanic)
  }

  game.outcome() == :won
}

fn main() {
  seeds = List.filled_by(100, index => index + 1)
  wins = cores.map(seeds, seed => wins_by_guessing(seed)).count(is_won => is_won)
  if wins > 10 { panic("guessing won {wins} of the 100 stations") }
}
