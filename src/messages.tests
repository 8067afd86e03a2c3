import /test/controls { tick }
import ./driver { Driver }
import ./samples { small_game, small_storm }

const bang = "Bang! A meteor has holed the station."

test "H, F and P say what they did or why they can't, and that shows for four seconds" {
  var driver = Driver.playing(1, 3)
  for (keys, news) in [
    ("h", "There's no hatch within reach."),
    ("f", "There's no fan within reach."),
    ("p", "Move next to a wall to patch it."),
    ("dddddh", "The hatch clangs shut."),
    ("h", "The hatch swings open."),
    ("ddh", "Get out of the hatchway first."),
  ] {
    _ = driver.press(keys)
    expect driver.status_row() == news
  }

  _ = driver.wait(4s - tick)
  expect driver.status_row() == "Get out of the hatchway first."
  _ = driver.wait(tick)
  expect driver.status_row() == ""
}

test "a patch names the hole that it mends, and a win counts a last cracker in the singular" {
  var driver = Driver.playing(1, 3)
  _ = driver.press(" ".repeat(15) + "dddddddddwwp")
  _ = driver.wait(4s)
  expect driver.status_row() == "The patch sucks tight over a puncture!"
  _ = driver.press("ssssdddddp")
  _ = driver.wait(4s)
  expect driver.status_row() == "Airtight in 0:08, with 1 cracker left to eat! Enter: next station"
}

test "the help gives the cost of a miss, and each miss tells the next patch's time" {
  var driver = Driver.new(1, 3)
  expect driver.screen().contains("plus 4 for each earlier miss on this station")
  _ = driver.press("\rdddddw")
  for seconds in [4, 8, 12] {
    expect driver.bottom_row().contains("P patch {seconds}s")
    expect driver.press("p").contains("Patching... {seconds}")
    expect driver.wait(1s * seconds - tick).contains("Patching... 1")
    expect driver.bottom_row().contains("P patch {seconds}s")
    expect driver.wait(tick).contains("The next will take {seconds + 4} seconds.")
  }

  expect driver.bottom_row()
    == "Arrows move  Space crumble  F fan  M all  H hatch  P patch 16s  ? help  Q quit"
}

test "mending a hole leaves a patch's time as it was, and a new station starts it again" {
  var driver = Driver.playing(1, 3)
  _ = driver.press("dddddwp")
  _ = driver.wait(4s)
  expect driver.press("sddddwwp").contains("Patching... 8")
  expect driver.wait(8s).contains("Holes left 1")
  expect driver.press("ssssdddddp").contains("Patching... 8")
  expect driver.wait(8s).contains("Airtight in 0:20")
  _ = driver.press("\r")
  expect driver.bottom_row().contains("P patch 4s")
  expect driver.press("aaaawp").contains("Patching... 4")
}

test "the screen tells of a sealed module, stale air and fainting" {
  var driver = Driver.resume(small_game())
  expect driver.press("ddh").contains("TANKS: sealed, fan on")
  expect driver.wait(30s).contains("getting stale")
  expect driver.wait(12s).contains("Your head is swimming")
  expect driver.wait(8s).contains("You've fainted")
}

test "sealed in with a leak, she's warned of thin air, and is shown as z once she faints" {
  var driver = Driver.playing(1, 3)
  _ = driver.press("dddddddddh")
  expect driver.wait_until(40s).contains("The air here is getting thin.")
  awake = driver.wait_until(70s)
  expect awake.contains("Your head is swimming. Get to fresh air!")
  fainted = driver.wait_until(80s)
  expect fainted.contains("You've fainted!")

  (column, row) = (1 + 2 * driver.app.game.mechanic.x, 2 + driver.app.game.mechanic.y)
  expect awake.lines()[row].char_list()[column] == '@'
  expect fainted.lines()[row].char_list()[column] == 'z'
}

test "a bang shows for four seconds, even during a patch" {
  var driver = Driver.resume(small_storm())
  _ = driver.press("ddddp")
  _ = driver.wait_until(44s)
  expect driver.press("p").contains("Patching... 8")
  expect driver.wait_until(45s).contains(bang)
  expect driver.wait_until(49s - tick).contains(bang)
  expect driver.wait(tick).contains("Patching... 3")
}

test "newer news takes a bang's place" {
  var driver = Driver.resume(small_storm())
  expect driver.wait_until(46s).contains(bang) and driver.press("d").contains(bang)
  expect driver.press(" ").contains("Crunch.")
}

test "a meteor strikes during a faint, and M does nothing until she wakes" {
  var driver = Driver.playing(6, 1)

  // If the fans stop just then, she faints at 1:25.
  _ = driver.wait_until(29s - tick * 13)
  _ = driver.press("m")
  expect not driver.wait_until(85s - tick).contains("You've fainted")
  expect driver.wait(tick).contains("starts the fans... 15")
  expect driver.wait_until(90s).contains(bang) and driver.press("m").contains(bang)
  expect driver.wait_until(94s - tick).contains(bang)
  expect driver.wait(tick).contains("starts the fans... 6")
  _ = driver.wait_until(100s - tick)
  expect driver.press("m").contains("TANKS: open, fan on") and not driver.is_lit("M all")
  expect driver.wait(tick).contains("You come to")
    and driver.press("m").contains("TANKS: open, fan off")
}

test "a storm is only won once its last meteor's hole is mended" {
  var driver = Driver.playing(6, 1)
  expect driver.mend_at(30s).contains("Holes left 0")
  expect driver.press("\r").contains("Meteors 2, next 5s   Level 6")
  expect driver.wait_until(35s - tick).contains("Holes left 0")
  expect driver.wait(tick).contains(bang)
  expect driver.mend_at(77s).contains("Meteors 1, next 3s")
  expect driver.wait_until(80s - tick).contains("Holes left 0")
  expect driver.wait(tick).contains(bang)
  expect driver.mend_at(100s).contains("Airtight in 1:40")
  expect driver.press("\r").contains("Meteors 3, next 45s  Level 7")
}

test "the tanks can run out between meteors, with no hole to mark" {
  var driver = Driver.resume(small_storm(reserve_cells: 1))
  _ = driver.press("dddddddhwww")
  _ = driver.wait_until(10s)
  _ = driver.press("p")
  expect driver.wait_until(14s).contains("Holes left 0")

  // The lab has lost more air than the tanks hold.
  _ = driver.press("sssh")
  screen = driver.wait_until(20s)
  expect screen.contains(
    "The tanks are empty, and the storm isn't over. Enter: try another station"
  )
  expect not screen.contains("!!")
}
