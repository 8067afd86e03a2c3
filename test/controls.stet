// How the tests and the simulated players work a Game: by waiting, pressing keys and walking.
import /src/game { Action, Game, ticks_per_second }
import /src/grid { Side, Spot }

pub const tick = 1s / ticks_per_second

pub fn ticks_in(time: Duration) -> Int {
  require time >= 0s and time.ms() % tick.ms() == 0

  time.ms() / tick.ms()
}

pub fn wait(edit game: Game, time: Duration) {
  for _ in 0..ticks_in(time) { game.tick() }
}

// Runs the game to a time of play that it hasn't yet passed, unless it ends sooner.
pub fn wait_until(edit game: Game, time: Duration) { wait(edit game, time - tick * game.ticks) }

pub fn wait_until_free(edit game: Game) {
  while game.activity is not :free and game.outcome() is none { game.tick() }
}

// A player presses five keys a second, and waits out any patch or faint.
pub fn press(edit game: Game, action: Action) {
  game.act(action)
  wait(edit game, 200ms)
  wait_until_free(edit game)
}

// This takes no time, and nor does `follow`.
pub fn go(edit game: Game, side: Side, steps: Int) {
  for _ in 0..steps { game.act(:move(side)) }
}

pub fn follow(edit game: Game, route: [Side]) {
  for side in route { game.act(:move(side)) }
}

// The moves to each spot that she can get to, nearest first.
pub fn routes(game: Game) -> Map<Spot, List<Side>> {
  var found = Map<Spot, List<Side>>(), waiting = Deque<(Spot, List<Side>)>()
  waiting.push_back((game.mechanic, []))
  while waiting.pop_front() is some((spot, route)) {
    if found.has(spot) or not game.station.layout.has_rail(spot) or not game.station.is_open(spot) {
      continue
    }

    for side in Side.all { waiting.push_back((spot.next(side), route + [side])) }
    found[spot] = route
  }

  found
}
