import /test/controls { follow, go, routes, tick, wait, wait_until }
import ./level
import ./samples { at, panel, small_game, small_storm, two_modules }

fn Game.latest(self) -> Event? { @news.map(news => news.0) }

fn Game.go_to_crack(edit self) {
  go(edit self, :east, 7)
  go(edit self, :north, 3)
}

test "the mechanic keeps to the handrails, and stops at a shut hatch" {
  var game = small_game()
  go(edit game, :north, 1)
  expect game.mechanic == at(4, 4)
  go(edit game, :east, 2)
  game.act(:work_hatch)
  go(edit game, :east, 9)
  expect game.mechanic == at(8, 4)
  game.act(:work_hatch)
  go(edit game, :east, 9)
  expect game.mechanic == at(14, 4) and game.current_module() == 1
}

test "a hatch can't be shut from too far away, or from inside it" {
  var game = small_game()
  go(edit game, :east, 1)
  game.act(:work_hatch)
  expect game.latest() == :no_hatch_in_reach
  go(edit game, :east, 4)
  game.act(:work_hatch)
  expect game.latest() == :in_hatchway and not game.station.is_shut(0)
}

test "a fan can only be worked from nearby, in its own module" {
  var game = small_game()
  go(edit game, :east, 3)
  go(edit game, :north, 2)
  game.act(:work_fan)
  expect game.latest() == :no_fan_in_reach
  go(edit game, :south, 2)
  go(edit game, :east, 5)
  game.act(:work_fan)
  expect game.station.stopped_fans.is_empty()
  go(edit game, :west, 1)
  game.act(:work_fan)
  expect game.latest() == :fan_stopped and game.station.stopped_fans.keys() == [1]
}

test "the master switch works as far as the end of TANKS' tunnel, and moves no hatch" {
  var game = small_game()
  go(edit game, :east, 4)
  game.act(:work_hatch)
  game.act(:work_master_switch)
  expect game.station.stopped_fans.keys() == [0, 1] and game.station.is_shut(0)
  game.act(:work_master_switch)
  expect game.station.stopped_fans.is_empty() and game.station.is_shut(0)

  game.act(:work_hatch)
  go(edit game, :east, each(1, 2))
  game.act(:work_master_switch)
  expect game.station.stopped_fans.is_empty() and game.latest() == :no_switch_in_reach
}

test "the master switch does nothing during a patch" {
  var game = small_game()
  go(edit game, :east, 4)
  game.act(:patch)
  game.act(:work_master_switch)
  expect game.station.stopped_fans.is_empty() and game.latest() is none
}

test "the packet runs out" {
  var game = small_game()
  for _ in 0..17 { game.act(:crumble) }
  expect game.crumbs.size == 16 * crumbs_in_cracker and game.latest() == :packet_empty
}

test "a closing hatch crushes only the crumbs in its way" {
  var game = small_game()
  go(edit game, :east, 5)
  game.act(:crumble)
  go(edit game, :east, 1)
  game.act(:crumble)
  game.act(:work_hatch)
  expect game.crumbs.size == crumbs_in_cracker
  wait(edit game, 1s)
  expect not game.crumbs.is_empty() and game.crumbs.all(each => each.spot().x > 9)
}

test "the mechanic's head stays clear while the air circulates" {
  var game = small_game()
  wait(edit game, 120s)
  expect game.dizziness == 0
}

test "sealed in, she faints, and wakes with the hatches open and the fans running" {
  var game = small_game()
  go(edit game, :east, 7)
  game.act(:work_fan)
  go(edit game, :west, 4)
  game.act(:work_hatch)
  wait(edit game, 25s)
  expect game.dizziness > 0 and game.activity is :free

  wait(edit game, 25s)
  go(edit game, :north, 1)
  expect game.activity is :fainted(_) and game.mechanic == at(7, 4)
  expect not game.station.is_shut(0) and game.station.is_fan_on(1)

  wait(edit game, 15s)
  expect game.activity is :free and game.latest() == :woke
  wait(edit game, 60s)
  expect game.dizziness == 0
}

test "a faint spoils a patch that's under way, and she wakes clear-headed 15 seconds later" {
  var game = small_game()
  go(edit game, :east, 7)
  game.act(:work_hatch)
  go(edit game, :north, 3)
  while game.dizziness < max_dizziness - 200 { game.tick() }
  game.act(:patch)
  expect game.activity is :patching(_)
  while game.activity is :patching(_) { game.tick() }

  fainted_at = game.ticks
  while game.activity is :fainted(_) { game.tick() }
  expect game.ticks - fainted_at == 15 * ticks_per_second
  expect game.station.leaks.size == 1 and game.dizziness < 100
}

// Returns how many seconds the patch took, which is 0 if it was refused.
fn Game.time_patch(edit self) -> F64 {
  started = @ticks
  @act(:patch)
  while @activity is :patching(_) and @outcome() is none { @tick() }
  F64(@ticks - started) / F64(ticks_per_second)
}

test "with everything open and running, she stays well in a corner that the fans don't sweep" {
  var game = level.start(2, 64)
  go(edit game, :west, 21)
  go(edit game, :north, 2)
  go(edit game, :west, 9)
  expect game.mechanic == at(1, 2)
  while game.outcome() is none {
    game.tick()
    expect game.dizziness == 0
  }
}

test "in a sealed, still module she faints in 40 to 65 seconds" {
  var game = level.start(1, 3)
  go(edit game, :east, 5)
  go(edit game, :south, 2)
  go(edit game, :west, 8)
  game.act(:work_fan)
  go(edit game, :east, 8)
  go(edit game, :north, 2)
  game.act(:work_hatch)
  expect game.station.is_sealed(tank_module) and not game.station.is_fan_on(tank_module)
  while game.activity is :free { game.tick() }
  expect 40 * ticks_per_second <= game.ticks <= 65 * ticks_per_second
}

test "her breath collects as soon as any hatch is shut or any fan is stopped" {
  var game = small_game()
  go(edit game, :east, 7)
  game.act(each(Action.work_fan, :work_hatch))
  go(edit game, :east, 3)
  game.tick()
  expect game.air.stale[game.mechanic.cell()] > breathing.breath
}

// Lets air out of the tanks and straight into space, until they hold this much.
fn Game.drain_tanks_to(edit self, units: Size) {
  outside = at(0, 0).cell()
  drained = @air.refill(outside, @air.reserve - units)
  expect @air.leak(outside, drained) == drained and @air.reserve == units
}
