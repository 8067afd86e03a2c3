// What O does, says and shows on the screen.
import /test/controls { tick, ticks_in, wait_until_free }
import ./air { full_cell }
import ./driver { Driver }
import ./samples { small_game }

const cleared = "A whiff of fresh air clears your head."
const empty_gauge = "Dizzy ░░░░░░░░░░"
const way_to_last_hole = "wwddddssdddddp"

// Presses five keys a second, and waits for any patch to be done.
fn Driver.type_steadily(edit self, keys: Str) -> Text {
  for key in keys.chars {
    _ = @press("{key}")
    _ = @wait(200ms)
  }

  wait_until_free(edit @app.game)
  @screen()
}

// She has one hole left to mend, and is dizzy at the tanks' outlet as they first read this much.
fn Driver.dizzy_at_outlet(tanks_percent: Int) -> Driver {
  var driver = Driver.playing(1, 3)
  _ = driver.press("dddddddddwwp")
  _ = driver.wait_until(4s)
  _ = driver.press("ssaaaass")
  driver.wait_until_tanks_read(9)
  _ = driver.press("m")
  driver.wait_until_tanks_read(tanks_percent)
  driver
}

test "play starts with 3 whiffs and O unlit, and O only says that she isn't dizzy" {
  var driver = Driver.playing(1, 3)
  expect not driver.is_lit("O whiff 3")
  expect driver.press("o").contains("You aren't dizzy")
  expect not driver.is_lit("O whiff 3")
  expect driver.app.game.air.reserve == 150 * full_cell
}

test "each station starts with 3 whiffs, however many she took on the last" {
  var driver = Driver.playing(1, 3)
  _ = driver.press("m")
  for time in [55s, 70s] {
    _ = driver.wait_until(time)
    expect driver.press("o").contains(cleared)
  }

  _ = driver.press("m")
  _ = driver.mend_at(85s)
  expect driver.mend_at(100s).contains("Airtight") and not driver.is_lit("O whiff 1")
  expect driver.press("\r").contains("Level 2") and not driver.is_lit("O whiff 3")
  expect driver.wait_until(240s).contains("The tanks are empty")
  expect driver.press("\r").contains("100%  Holes") and not driver.is_lit("O whiff 3")
}

test "O is lit while she's dizzy, and empties the gauge until no whiffs are left" {
  var driver = Driver.playing(1, 3)
  _ = driver.press("m")
  expect not driver.wait_until(55s).contains(empty_gauge)
  for left in [3, 2, 1] {
    expect driver.is_lit("O whiff {left}")
    screen = driver.press(if left == 2 { "O" } else { "o" })
    expect screen.contains(cleared) and screen.contains(empty_gauge)
    expect not driver.is_lit("O whiff {left - 1}")

    // She isn't dizzy, and may have none left, but O doesn't say so yet.
    expect driver.press("o") == screen
    waiting = driver.wait(2s - tick)
    expect driver.press("o") == waiting
    _ = driver.wait(tick)
  }

  expect not driver.is_lit("O whiff 0")
  expect driver.press("o").contains("You have no whiffs left.")
}

test "holding O takes one whiff, and no more until two seconds of play have passed" {
  var driver = Driver.playing(1, 3)
  _ = driver.press("m")
  _ = driver.wait_until(55s)
  _ = driver.press("o")
  for _ in 1..ticks_in(2s) {
    _ = driver.wait(tick)
    expect driver.press("o").contains(cleared) and not driver.is_lit("O whiff 2")
  }

  _ = driver.press("?")
  _ = driver.wait(10s)
  _ = driver.press("\r")
  expect not driver.is_lit("O whiff 2")

  _ = driver.wait(tick)
  expect driver.app.game.ticks == ticks_in(57s)
  expect driver.is_lit("O whiff 2")
  expect driver.press("o").contains(empty_gauge) and not driver.is_lit("O whiff 1")
}

test "the wait after a whiff doesn't carry over to a new station" {
  var driver = Driver.resume(small_game(reserve_cells: 4))
  _ = driver.press("mdddddddh")
  _ = driver.wait_until(35s)

  // The lab has lost more air than the tanks hold.
  expect driver.press("ho").contains(cleared)
  expect driver.wait(2s - tick).contains("The tanks are empty")
  expect driver.press("\ro").contains("You aren't dizzy")
}

test "O is unlit and does nothing during a patch or a faint" {
  var driver = Driver.playing(1, 3)
  _ = driver.press("m")
  _ = driver.wait_until(55s)
  patching = driver.press("dddddwp")
  expect patching.contains("Patching... 4") and driver.press("o") == patching
  _ = driver.wait_until(59s - tick)
  expect driver.press("o").contains("Patching... 1")
  expect not driver.is_lit("O whiff 3")
  _ = driver.wait_until(59s)
  expect driver.is_lit("O whiff 3")

  while driver.app.game.activity is :free { driver.app.game.tick() }
  fainted = driver.screen()
  expect fainted.contains("You've fainted") and driver.press("o") == fainted
  expect not driver.is_lit("O whiff 3")
}

test "at the quit question O is unlit, and only goes back to the game" {
  var driver = Driver.playing(1, 3)
  _ = driver.press("m")
  _ = driver.wait_until(55s)
  _ = driver.press("q")
  expect not driver.is_lit("O whiff 3")
  _ = driver.press("o")
  expect driver.is_lit("O whiff 3")
}

test "O looks and answers the same in a sealed module, whether it's sound or leaks" {
  var driver = Driver.resume(small_game())
  _ = driver.press(each("dddh", "dddddddh"))
  _ = driver.wait_until(35s)
  expect not driver.is_lit("O whiff 3")
  expect driver.press("o").contains("A whiff can't get into a sealed module. Open a hatch first.")
  _ = driver.press("h")
  expect driver.is_lit("O whiff 3")
}

test "O is unlit and says why when the tanks are too low" {
  var game = small_game(reserve_cells: 12)
  game.act(:work_master_switch)
  while game.air.reserve > game.full_tanks / 100 { game.tick() }
  var driver = Driver.resume(game)
  expect not driver.is_lit("O whiff 3")
  expect driver.press("o").contains("The tanks are too low for a whiff.")
}

test "with Tanks at 2%, O is refused, and she can still win" {
  var driver = Driver.dizzy_at_outlet(tanks_percent: 2)
  expect not driver.is_lit("O whiff 3")
  expect driver.press("o").contains("The tanks are too low for a whiff.")
  expect not driver.is_lit("O whiff 3")
  expect driver.type_steadily(way_to_last_hole).contains("Airtight")
}

test "with Tanks at 3%, a whiff at the outlet leaves 2%, and she can still win" {
  var driver = Driver.dizzy_at_outlet(tanks_percent: 3)
  expect driver.press("o").contains(cleared)
  expect driver.wait(1s).contains("   2%  Holes left 1")
  expect driver.type_steadily(way_to_last_hole).contains("Airtight")
}
