// The helpers that the tests in game/ share.
import /test/controls { go }
import ./samples { at }

fn Game.latest(self) -> Event? { @news.map(news => news.0) }

fn Game.go_to_crack(edit self) {
  go(edit self, :east, 7)
  go(edit self, :north, 3)
}

// Returns how many seconds the patch took, which is 0 if it was refused.
fn Game.time_patch(edit self) -> F64 {
  started = @ticks
  @act(:patch)
  while @activity is :patching(_) and @outcome() is none { @tick() }
  F64(@ticks - started) / F64(ticks_per_second)
}

// Lets air out of the tanks and straight into space, until they hold this much.
fn Game.drain_tanks_to(edit self, units: Size) {
  outside = at(0, 0).cell()
  drained = @air.refill(outside, @air.reserve - units)
  expect @air.leak(outside, drained) == drained and @air.reserve == units
}
