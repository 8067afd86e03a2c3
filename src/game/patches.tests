import /test/controls { go, tick, wait, wait_until }
import ../air { full_cell }
import ../level
import ../samples { at, panel, small_game, two_modules }

// Three holes, in the lab's north wall and in its south one.
fn game_with_three_holes() -> Game {
  panels = [panel(11, 1, :north), panel(17, 1, :north), panel(11, 7, :south)]
  holes = panels.map(each => Hole { panel: each, kind: :pinhole })
  Game.new(Station.new(two_modules(), holes), 1000 * full_cell, random.new(1))
}

test "a patch needs a wall, and a wrong guess only costs time" {
  var game = small_game()
  game.act(:patch)
  expect game.latest() == :no_hull_in_reach
  go(edit game, :east, 4)
  game.act(:patch)
  go(edit game, :west, 1)
  wait(edit game, 4s)
  expect game.mechanic == at(8, 4) and game.latest() == :patch_missed and game.outcome() is none
}

test "patching the last hole wins, and stops the clock" {
  var game = small_game()
  game.go_to_crack()
  game.act(:patch)
  wait(edit game, 9s)
  expect game.outcome() == :won and game.latest() == :patched(:crack)
  expect game.ticks == 4 * ticks_per_second
}

test "the last patch has to be done before the tanks run out" {
  var idle = small_game(reserve_cells: 1)
  wait(edit idle, 9s)
  expect idle.outcome() == :lost and idle.air.reserve == 0

  ticks_to_spare = each(0, 1)
  var game = small_game(reserve_cells: 1)
  game.go_to_crack()
  wait_until(edit game, tick * (idle.ticks - ticks_to_spare) - 4s)
  game.act(:patch)
  wait(edit game, 9s)
  expect game.outcome() == if ticks_to_spare > 0 { Outcome.won } else { Outcome.lost }
}

test "a patch takes four seconds, plus four for each earlier miss" (walks: [Side?; 8]) {
  var game = game_with_three_holes(), misses = 0
  go(edit game, :east, 7)
  for walk in walks {
    if walk is some(side) { go(edit game, side, 6) }
    (holes, is_refused) = (game.station.leaks.size, not game.is_beside_hull())
    expect game.time_patch() == if is_refused { 0.0 } else { F64(4 + 4 * misses) }
    if game.outcome() is not none { break }
    if not is_refused and game.station.leaks.size == holes { misses += 1 }
  }
}

test "three misses at one wall take 4, 8 and 12 seconds" {
  var game = level.start(1, 3)
  go(edit game, :east, 5)
  go(edit game, :north, 1)
  for seconds in [4.0, 8.0, 12.0] {
    expect game.time_patch() == seconds and game.latest() == :patch_missed
  }

  expect game.patch_seconds() == 16
}

test "a refused patch isn't a miss" {
  var game = level.start(1, 3)
  expect game.time_patch() == 0.0 and game.latest() == :no_hull_in_reach
  go(edit game, :east, 5)
  go(edit game, :north, 1)
  expect game.time_patch() == 4.0
}

test "patching a mended hole again is a miss" {
  var game = game_with_three_holes()
  game.go_to_crack()
  expect game.time_patch() == 4.0 and game.latest() == :patched(:pinhole)
  expect game.time_patch() == 4.0 and game.latest() == :patch_missed
  expect game.time_patch() == 8.0
}

test "a patch that a faint spoils isn't a miss, but one that's done just as she faints is" {
  var game = small_game()
  go(edit game, :east, 4)
  expect game.time_patch() == 4.0 and game.latest() == :patch_missed
  game.act(:work_hatch)
  var idle = copy game
  while idle.activity is :free { idle.tick() }

  (ticks_late, next_seconds) = each((1, 8.0), (0, 12.0))
  wait_until(edit game, tick * (idle.ticks + ticks_late) - 8s)
  _ = game.time_patch()
  expect game.activity is :fainted(_)
  wait(edit game, 15s)
  expect game.time_patch() == next_seconds
}
