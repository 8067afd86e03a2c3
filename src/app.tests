import /test/controls { tick }
import ./driver { Driver }
import ./samples { small_game }

test "a win leads to the next level, as far as the last" {
  (level, next) = each((1, 2), (5, 6), (7, 8))
  var driver = Driver.resume(small_game(), level)
  expect driver.press("\rdddDDD\x1b[Cww\x1b[Ap").contains("Patching... 4")
  expect driver.wait(4s).contains("Airtight in 0:04, with 16 crackers left")
  expect driver.screen().contains("Holes left 0")
  expect driver.press("\r").contains("Level {next}") and driver.app.game.outcome() is none
  expect driver.app.game.station == levels.start(next, 2).station
}

test "a loss leads to a new station at the same level" {
  var driver = Driver.resume(small_game(reserve_cells: 1), level: 3)
  expect driver.wait(6s).contains("The tanks are empty")
  expect driver.press("\r").contains("Level 3") and driver.app.seed == 2
}

test "seed 0 comes after the greatest" {
  var driver = Driver.playing(1, 4_294_967_295)
  expect not driver.wait_until(210s).contains("The tanks are empty")
  expect driver.wait_until(220s).contains("The tanks are empty")
  expect driver.press("\r?").contains("Level 1, seed 0")
}

test "the help opens by itself only when a win leads to level 6" {
  (level, is_won) = (each(4..=6), each(true, false))
  var driver = Driver.playing(level)
  if is_won { driver.win() } else { driver.lose() }
  is_help = level == 5 and is_won
  expect driver.press("\r").contains("meteor storm") == is_help
  _ = driver.wait(tick * 5)
  expect driver.app.game.ticks == if is_help { 0 } else { 5 }
}
