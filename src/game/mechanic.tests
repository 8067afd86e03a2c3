import /test/controls { go, wait }
import ../level
import ../samples { at, small_game }

test "the mechanic keeps to the handrails, and stops at a shut hatch" {
  var game = small_game()
  go(edit game, :north, 1)
  expect game.mechanic == at(4, 4)
  go(edit game, :east, 2)
  game.act(:work_hatch)
  go(edit game, :east, 9)
  expect game.mechanic == at(8, 4)
  game.act(:work_hatch)
  go(edit game, :east, 9)
  expect game.mechanic == at(14, 4) and game.current_module() == 1
}

test "the mechanic's head stays clear while the air circulates" {
  var game = small_game()
  wait(edit game, 120s)
  expect game.dizziness == 0
}

test "with everything open and running, she stays well in a corner that the fans don't sweep" {
  var game = level.start(2, 64)
  go(edit game, :west, 21)
  go(edit game, :north, 2)
  go(edit game, :west, 9)
  expect game.mechanic == at(1, 2)
  while game.outcome() is none {
    game.tick()
    expect game.dizziness == 0
  }
}

test "her breath collects as soon as any hatch is shut or any fan is stopped" {
  var game = small_game()
  go(edit game, :east, 7)
  game.act(each(Action.work_fan, :work_hatch))
  go(edit game, :east, 3)
  game.tick()
  expect game.air.stale[game.mechanic.cell()] > breathing.breath
}

test "in a sealed, still module she faints in 40 to 65 seconds" {
  var game = level.start(1, 3)
  go(edit game, :east, 5)
  go(edit game, :south, 2)
  go(edit game, :west, 8)
  game.act(:work_fan)
  go(edit game, :east, 8)
  go(edit game, :north, 2)
  game.act(:work_hatch)
  expect game.station.is_sealed(tank_module) and not game.station.is_fan_on(tank_module)
  while game.activity is :free { game.tick() }
  expect 40 * ticks_per_second <= game.ticks <= 65 * ticks_per_second
}

test "sealed in, she faints, and wakes with the hatches open and the fans running" {
  var game = small_game()
  go(edit game, :east, 7)
  game.act(:work_fan)
  go(edit game, :west, 4)
  game.act(:work_hatch)
  wait(edit game, 25s)
  expect game.dizziness > 0 and game.activity is :free

  wait(edit game, 25s)
  go(edit game, :north, 1)
  expect game.activity is :fainted(_) and game.mechanic == at(7, 4)
  expect not game.station.is_shut(0) and game.station.is_fan_on(1)

  wait(edit game, 15s)
  expect game.activity is :free and game.latest() == :woke
  wait(edit game, 60s)
  expect game.dizziness == 0
}

test "a faint spoils a patch that's under way, and she wakes clear-headed 15 seconds later" {
  var game = small_game()
  go(edit game, :east, 7)
  game.act(:work_hatch)
  go(edit game, :north, 3)
  while game.dizziness < max_dizziness - 200 { game.tick() }
  game.act(:patch)
  expect game.activity is :patching(_)
  while game.activity is :patching(_) { game.tick() }

  fainted_at = game.ticks
  while game.activity is :fainted(_) { game.tick() }
  expect game.ticks - fainted_at == 15 * ticks_per_second
  expect game.station.leaks.size == 1 and game.dizziness < 100
}
