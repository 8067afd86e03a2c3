import /test/controls { tick, wait, wait_until }
import ../samples { at, small_storm }

fn Game.leaking_spots(self) -> List<Spot> { @station.leaks.map(hole => hole.panel.spot) }

test "each meteor opens its own hole, 45 seconds after the one before" {
  var game = small_storm()
  wait_until(edit game, 45s - tick)
  expect game.leaking_spots() == [at(11, 1)]
  game.tick()
  expect game.leaking_spots() == [at(11, 1), at(17, 1)] and game.latest() == :meteor_struck
  wait_until(edit game, 90s - tick)
  expect game.station.leaks.size == 2
  game.tick()
  expect game.leaking_spots() == [at(11, 1), at(17, 1), at(7, 1)]
  wait(edit game, 46s)
  expect game.station.leaks.size == 3 and game.outcome() is none
}

test "mending the only hole cuts a longer wait to 5 seconds, and doesn't win" {
  (mended_at, struck_at) = each((4s, 9s), (39s, 44s), (40s, 45s), (43s, 45s))
  var game = small_storm()
  game.go_to_crack()
  wait_until(edit game, mended_at - 4s)
  game.act(:patch)
  wait_until(edit game, struck_at - tick)
  expect game.station.leaks.is_empty() and game.outcome() is none
  game.tick()
  expect game.leaking_spots() == [at(17, 1)] and game.ticks_to_strike == 45 * ticks_per_second
}

test "a hole that's mended just as another opens wasn't the only one, and doesn't hide the bang" {
  var game = small_storm()
  game.go_to_crack()
  wait_until(edit game, 41s)
  expect game.time_patch() == 4.0 and game.latest() == :meteor_struck
  expect game.leaking_spots() == [at(17, 1)] and game.ticks_to_strike == 45 * ticks_per_second
}

test "a meteor that's due just as the tanks run out doesn't strike" {
  var idle = small_storm()
  wait(edit idle, 45s)
  units_to_spare = each(0, 1)
  var game = small_storm()
  game.drain_tanks_to(idle.full_tanks - idle.air.reserve + units_to_spare)
  wait(edit game, 46s)
  expect game.outcome() == :lost and game.ticks == idle.ticks + units_to_spare
  expect game.station.leaks.size == 1 + units_to_spare
}
