import /test/controls { go }
import ../samples { small_game }

test "a hatch can't be shut from too far away, or from inside it" {
  var game = small_game()
  go(edit game, :east, 1)
  game.act(:work_hatch)
  expect game.latest() == :no_hatch_in_reach
  go(edit game, :east, 4)
  game.act(:work_hatch)
  expect game.latest() == :in_hatchway and not game.station.is_shut(0)
}

test "a fan can only be worked from nearby, in its own module" {
  var game = small_game()
  go(edit game, :east, 3)
  go(edit game, :north, 2)
  game.act(:work_fan)
  expect game.latest() == :no_fan_in_reach
  go(edit game, :south, 2)
  go(edit game, :east, 5)
  game.act(:work_fan)
  expect game.station.stopped_fans.is_empty()
  go(edit game, :west, 1)
  game.act(:work_fan)
  expect game.latest() == :fan_stopped and game.station.stopped_fans.keys() == [1]
}

test "the master switch works as far as the end of TANKS' tunnel, and moves no hatch" {
  var game = small_game()
  go(edit game, :east, 4)
  game.act(:work_hatch)
  game.act(:work_master_switch)
  expect game.station.stopped_fans.keys() == [0, 1] and game.station.is_shut(0)
  game.act(:work_master_switch)
  expect game.station.stopped_fans.is_empty() and game.station.is_shut(0)

  game.act(:work_hatch)
  go(edit game, :east, each(1, 2))
  game.act(:work_master_switch)
  expect game.station.stopped_fans.is_empty() and game.latest() == :no_switch_in_reach
}

test "the master switch does nothing during a patch" {
  var game = small_game()
  go(edit game, :east, 4)
  game.act(:patch)
  game.act(:work_master_switch)
  expect game.station.stopped_fans.is_empty() and game.latest() is none
}
