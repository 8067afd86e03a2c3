import /test/controls { follow, go, routes, tick, wait, wait_until }
import ./air { full_cell }
import ./level
import ./samples { at, panel, small_game, small_storm, two_modules }
import ./station { Hole }

fn Game.latest(self) -> Event? { @news.map(news => news.0) }

fn Game.go_to_crack(edit self) {
  go(edit self, :east, 7)
  go(edit self, :north, 3)
}

test "the mechanic keeps to the handrails, and stops at a shut hatch" {
  var game = small_game()
  go(edit game, :north, 1)
  expect game.mechanic == at(4, 4)
  go(edit game, :east, 2)
  game.act(:work_hatch)
  go(edit game, :east, 9)
  expect game.mechanic == at(8, 4)
  game.act(:work_hatch)
  go(edit game, :east, 9)
  expect game.mechanic == at(14, 4) and game.current_module() == 1
}

test "a hatch can't be shut from too far away, or from inside it" {
  var game = small_game()
  go(edit game, :east, 1)
  game.act(:work_hatch)
  expect game.latest() == :no_hatch_in_reach
  go(edit game, :east, 4)
  game.act(:work_hatch)
  expect game.latest() == :in_hatchway and not game.station.is_shut(0)
}

test "a fan can only be worked from nearby, in its own module" {
  var game = small_game()
  go(edit game, :east, 3)
  go(edit game, :north, 2)
  game.act(:work_fan)
  expect game.latest() == :no_fan_in_reach
  go(edit game, :south, 2)
  go(edit game, :east, 5)
  game.act(:work_fan)
  expect game.station.stopped_fans.is_empty()
  go(edit game, :west, 1)
  game.act(:work_fan)
  expect game.latest() == :fan_stopped and game.station.stopped_fans.keys() == [1]
}

test "the master switch works as far as the end of TANKS' tunnel, and moves no hatch" {
  var game = small_game()
  go(edit game, :east, 4)
  game.act(:work_hatch)
  game.act(:work_master_switch)
  expect game.station.stopped_fans.keys() == [0, 1] and game.station.is_shut(0)
  game.act(:work_master_switch)
  expect game.station.stopped_fans.is_empty() and game.station.is_shut(0)

  game.act(:work_hatch)
  go(edit game, :east, each(1, 2))
  game.act(:work_master_switch)
  expect game.station.stopped_fans.is_empty() and game.latest() == :no_switch_in_reach
}

test "the master switch does nothing during a patch" {
  var game = small_game()
  go(edit game, :east, 4)
  game.act(:patch)
  game.act(:work_master_switch)
  expect game.station.stopped_fans.is_empty() and game.latest() is none
}

test "the packet runs out" {
  var game = small_game()
  for _ in 0..17 { game.act(:crumble) }
  expect game.crumbs.size == 16 * crumbs_in_cracker and game.latest() == :packet_empty
}

test "a closing hatch crushes only the crumbs in its way" {
  var game = small_game()
  go(edit game, :east, 5)
  game.act(:crumble)
  go(edit game, :east, 1)
  game.act(:crumble)
  game.act(:work_hatch)
  expect game.crumbs.size == crumbs_in_cracker
  wait(edit game, 1s)
  expect not game.crumbs.is_empty() and game.crumbs.all(each => each.spot().x > 9)
}

test "a patch needs a wall, and a wrong guess only costs time" {
  var game = small_game()
  game.act(:patch)
  expect game.latest() == :no_hull_in_reach
  go(edit game, :east, 4)
  game.act(:patch)
  go(edit game, :west, 1)
  wait(edit game, 4s)
  expect game.mechanic == at(8, 4) and game.latest() == :patch_missed and game.outcome() is none
}

test "patching the last hole wins, and stops the clock" {
  var game = small_game()
  game.go_to_crack()
  game.act(:patch)
  wait(edit game, 9s)
  expect game.outcome() == :won and game.latest() == :patched(:crack)
  expect game.ticks == 4 * ticks_per_second
}

test "the last patch has to be done before the tanks run out" {
  var idle = small_game(reserve_cells: 1)
  wait(edit idle, 9s)
  expect idle.outcome() == :lost and idle.air.reserve == 0

  ticks_to_spare = each(0, 1)
  var game = small_game(reserve_cells: 1)
  game.go_to_crack()
  wait_until(edit game, tick * (idle.ticks - ticks_to_spare) - 4s)
  game.act(:patch)
  wait(edit game, 9s)
  expect game.outcome() == if ticks_to_spare > 0 { Outcome.won } else { Outcome.lost }
}

test "the mechanic's head stays clear while the air circulates" {
  var game = small_game()
  wait(edit game, 120s)
  expect game.dizziness == 0
}

test "sealed in, she faints, and wakes with the hatches open and the fans running" {
  var game = small_game()
  go(edit game, :east, 7)
  game.act(:work_fan)
  go(edit game, :west, 4)
  game.act(:work_hatch)
  wait(edit game, 25s)
  expect game.dizziness > 0 and game.activity is :free

  wait(edit game, 25s)
  go(edit game, :north, 1)
  expect game.activity is :fainted(_) and game.mechanic == at(7, 4)
  expect not game.station.is_shut(0) and game.station.is_fan_on(1)

  wait(edit game, 15s)
  expect game.activity is :free and game.latest() == :woke
  wait(edit game, 60s)
  expect game.dizziness == 0
}

test "a faint spoils a patch that's under way, and she wakes clear-headed 15 seconds later" {
  var game = small_game()
  go(edit game, :east, 7)
  game.act(:work_hatch)
  go(edit game, :north, 3)
  while game.dizziness < max_dizziness - 200 { game.tick() }
  game.act(:patch)
  expect game.activity is :patching(_)
  while game.activity is :patching(_) { game.tick() }

  fainted_at = game.ticks
  while game.activity is :fainted(_) { game.tick() }
  expect game.ticks - fainted_at == 15 * ticks_per_second
  expect game.station.leaks.size == 1 and game.dizziness < 100
}

// Three holes, in the lab's north wall and in its south one.
fn game_with_three_holes() -> Game {
  panels = [panel(11, 1, :north), panel(17, 1, :north), panel(11, 7, :south)]
  holes = panels.map(each => Hole { panel: each, kind: :pinhole })
  Game.new(Station.new(two_modules(), holes), 1000 * full_cell, random.new(1))
}

// Returns how many seconds the patch took, which is 0 if it was refused.
fn Game.time_patch(edit self) -> F64 {
  started = @ticks
  @act(:patch)
  while @activity is :patching(_) and @outcome() is none { @tick() }
  F64(@ticks - started) / F64(ticks_per_second)
}

test "a patch takes four seconds, plus four for each earlier miss" (walks: [Side?; 8]) {
  var game = game_with_three_holes(), misses = 0
  go(edit game, :east, 7)
  for walk in walks {
    if walk is some(side) { go(edit game, side, 6) }
    (holes, is_refused) = (game.station.leaks.size, not game.is_beside_hull())
    expect game.time_patch() == if is_refused { 0.0 } else { F64(4 + 4 * misses) }
    if game.outcome() is not none { break }
    if not is_refused and game.station.leaks.size == holes { misses += 1 }
  }
}

test "three misses at one wall take 4, 8 and 12 seconds" {
  var game = level.start(1, 3)
  go(edit game, :east, 5)
  go(edit game, :north, 1)
  for seconds in [4.0, 8.0, 12.0] {
    expect game.time_patch() == seconds and game.latest() == :patch_missed
  }

  expect game.patch_seconds() == 16
}

test "a refused patch isn't a miss" {
  var game = level.start(1, 3)
  expect game.time_patch() == 0.0 and game.latest() == :no_hull_in_reach
  go(edit game, :east, 5)
  go(edit game, :north, 1)
  expect game.time_patch() == 4.0
}

test "patching a mended hole again is a miss" {
  var game = game_with_three_holes()
  game.go_to_crack()
  expect game.time_patch() == 4.0 and game.latest() == :patched(:pinhole)
  expect game.time_patch() == 4.0 and game.latest() == :patch_missed
  expect game.time_patch() == 8.0
}

test "a patch that a faint spoils isn't a miss, but one that's done just as she faints is" {
  var game = small_game()
  go(edit game, :east, 4)
  expect game.time_patch() == 4.0 and game.latest() == :patch_missed
  game.act(:work_hatch)
  var idle = copy game
  while idle.activity is :free { idle.tick() }

  (ticks_late, next_seconds) = each((1, 8.0), (0, 12.0))
  wait_until(edit game, tick * (idle.ticks + ticks_late) - 8s)
  _ = game.time_patch()
  expect game.activity is :fainted(_)
  wait(edit game, 15s)
  expect game.time_patch() == next_seconds
}

test "with everything open and running, she stays well in a corner that the fans don't sweep" {
  var game = level.start(2, 64)
  go(edit game, :west, 21)
  go(edit game, :north, 2)
  go(edit game, :west, 9)
  expect game.mechanic == at(1, 2)
  while game.outcome() is none {
    game.tick()
    expect game.dizziness == 0
  }
}

test "in a sealed, still module she faints in 40 to 65 seconds" {
  var game = level.start(1, 3)
  go(edit game, :east, 5)
  go(edit game, :south, 2)
  go(edit game, :west, 8)
  game.act(:work_fan)
  go(edit game, :east, 8)
  go(edit game, :north, 2)
  game.act(:work_hatch)
  expect game.station.is_sealed(tank_module) and not game.station.is_fan_on(tank_module)
  while game.activity is :free { game.tick() }
  expect 40 * ticks_per_second <= game.ticks <= 65 * ticks_per_second
}

test "her breath collects as soon as any hatch is shut or any fan is stopped" {
  var game = small_game()
  go(edit game, :east, 7)
  game.act(each(Action.work_fan, :work_hatch))
  go(edit game, :east, 3)
  game.tick()
  expect game.air.stale[game.mechanic.cell()] > breathing.breath
}

fn Game.leaking_spots(self) -> List<Spot> { @station.leaks.map(hole => hole.panel.spot) }

test "each meteor opens its own hole, 45 seconds after the one before" {
  var game = small_storm()
  wait_until(edit game, 45s - tick)
  expect game.leaking_spots() == [at(11, 1)]
  game.tick()
  expect game.leaking_spots() == [at(11, 1), at(17, 1)] and game.latest() == :meteor_struck
  wait_until(edit game, 90s - tick)
  expect game.station.leaks.size == 2
  game.tick()
  expect game.leaking_spots() == [at(11, 1), at(17, 1), at(7, 1)]
  wait(edit game, 46s)
  expect game.station.leaks.size == 3 and game.outcome() is none
}

test "mending the only hole cuts a longer wait to 5 seconds, and doesn't win" {
  (mended_at, struck_at) = each((4s, 9s), (39s, 44s), (40s, 45s), (43s, 45s))
  var game = small_storm()
  game.go_to_crack()
  wait_until(edit game, mended_at - 4s)
  game.act(:patch)
  wait_until(edit game, struck_at - tick)
  expect game.station.leaks.is_empty() and game.outcome() is none
  game.tick()
  expect game.leaking_spots() == [at(17, 1)] and game.ticks_to_strike == 45 * ticks_per_second
}

test "a hole that's mended just as another opens wasn't the only one, and doesn't hide the bang" {
  var game = small_storm()
  game.go_to_crack()
  wait_until(edit game, 41s)
  expect game.time_patch() == 4.0 and game.latest() == :meteor_struck
  expect game.leaking_spots() == [at(17, 1)] and game.ticks_to_strike == 45 * ticks_per_second
}

test "a meteor that's due just as the tanks run out doesn't strike" {
  var idle = small_storm()
  wait(edit idle, 45s)
  units_to_spare = each(0, 1)
  var game = small_storm()
  game.drain_tanks_to(idle.full_tanks - idle.air.reserve + units_to_spare)
  wait(edit game, 46s)
  expect game.outcome() == :lost and game.ticks == idle.ticks + units_to_spare
  expect game.station.leaks.size == 1 + units_to_spare
}

// Lets air out of the tanks and straight into space, until they hold this much.
fn Game.drain_tanks_to(edit self, units: Size) {
  outside = at(0, 0).cell()
  drained = @air.refill(outside, @air.reserve - units)
  expect @air.leak(outside, drained) == drained and @air.reserve == units
}
