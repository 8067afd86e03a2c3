import /test/controls { follow, go, routes, tick, wait, wait_until }
import ./samples { at, panel, small_game, small_storm, two_modules }

fn Game.latest(self) -> Event? { @news.map(news => news.0) }

fn Game.go_to_crack(edit self) {
  go(edit self, :east, 7)
  go(edit self, :north, 3)
}

test "the packet runs out" {
  var game = small_game()
  for _ in 0..17 { game.act(:crumble) }
  expect game.crumbs.size == 16 * crumbs_in_cracker and game.latest() == :packet_empty
}

test "a closing hatch crushes only the crumbs in its way" {
  var game = small_game()
  go(edit game, :east, 5)
  game.act(:crumble)
  go(edit game, :east, 1)
  game.act(:crumble)
  game.act(:work_hatch)
  expect game.crumbs.size == crumbs_in_cracker
  wait(edit game, 1s)
  expect not game.crumbs.is_empty() and game.crumbs.all(each => each.spot().x > 9)
}

// Returns how many seconds the patch took, which is 0 if it was refused.
fn Game.time_patch(edit self) -> F64 {
  started = @ticks
  @act(:patch)
  while @activity is :patching(_) and @outcome() is none { @tick() }
  F64(@ticks - started) / F64(ticks_per_second)
}

// Lets air out of the tanks and straight into space, until they hold this much.
fn Game.drain_tanks_to(edit self, units: Size) {
  outside = at(0, 0).cell()
  drained = @air.refill(outside, @air.reserve - units)
  expect @air.leak(outside, drained) == drained and @air.reserve == units
}
