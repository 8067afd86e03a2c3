// Q has its tests in quit_key.tests, and O in whiff_key.tests.
import /test/controls { tick }
import /test/player { watch }
import ./driver { Driver }
import ./grid { Spot }
import ./level { Level }
import ./samples { at, small_game }

test "the key that closes the help does nothing else" {
  var driver = Driver.new()
  expect driver.screen().contains("one packet of crackers")
  expect driver.press(" ").contains("Tanks ██████████ 100%  Holes left 2  Crackers 16")
  expect driver.press(" ").contains("Crackers 15")
}

test "each movement key takes the mechanic one cell its own way" {
  (key, x, y) = each(
    ("w", 7, 3),
    ("a", 6, 4),
    ("s", 7, 5),
    ("d", 8, 4),
    ("\x1b[A", 7, 3),
    ("\x1b[D", 6, 4),
    ("\x1b[B", 7, 5),
    ("\x1b[C", 8, 4),
  )
  var driver = Driver.resume(small_game())
  _ = driver.press("ddd{key}")
  expect driver.app.game.mechanic == at(x, y)
}

test "F works a fan, and a wrong guess with a patch is told as one" {
  var driver = Driver.resume(small_game())
  expect driver.press("dddddddf").contains("LAB: open, fan off")
  _ = driver.press("wp")
  expect driver.wait(4s).contains("There's no hole here")
}

test "M works all eight fans from TANKS, and none from a hatchway" {
  var driver = Driver.playing(5, 3)
  expect driver.press("m").contains("The master switch stops every fan.")
  expect driver.app.game.station.stopped_fans.size == 8
  expect driver.app.game.station.shut_hatches.is_empty() and driver.is_lit("M all")
  expect driver.press("M").contains("The master switch starts every fan.")
  expect driver.app.game.station.is_ventilated()

  expect driver.press("\x1b[D".repeat(3) + "f").contains("TANKS: open, fan off")
  expect driver.press("m").contains("The master switch starts every fan.")
  expect driver.app.game.station.is_ventilated()

  expect driver.press("\x1b[C".repeat(8)).contains("In a hatchway")
  expect not driver.is_lit("M all")
  expect driver.press("m").contains("The master switch is in TANKS.")
  expect driver.app.game.station.is_ventilated()
}

test "N, Tab and Enter do nothing in the middle of a game" {
  var driver = Driver.playing(1, 3)
  screen = driver.press("dd")
  before = copy driver.app.game
  for key in ["n", "\t", "\r"] { expect driver.press(key) == screen }
  after = driver.app.game
  expect after.mechanic == before.mechanic and after.news is none
  expect after.station == before.station and driver.app.mode is :playing
}

test "README's example leads to a first mended hole, whether she's quick or slow" {
  pause = each(0s, 1s, 5s, 12s)
  var driver = Driver.playing(1, 3)
  expect driver.wait(pause).contains("Holes left 2")
  _ = driver.press("m")
  _ = driver.wait(pause)
  expect driver.press("d".repeat(9)).contains("CUPOLA: open, fan off")
  _ = driver.wait(pause)
  _ = driver.press(" ")

  var watched = copy driver.app.game, last_seen = List<Spot?>()
  cupola = watched.current_module() else panic("she's through the hatch")
  _ = driver.wait(5s)
  loop {
    spot = watch(edit watched, cupola)
    if watched.ticks > driver.app.game.ticks { break }
    last_seen.push(spot)
  }

  _ = driver.wait(pause)
  _ = driver.press("ww")
  expect last_seen.has(driver.app.game.mechanic)
  _ = driver.wait(pause)
  _ = driver.press("p")
  expect driver.wait(4s).contains("The patch sucks tight over a puncture!")
  expect driver.top_row().contains("Holes left 1")
}

test "any keys leave the mechanic in sight and the air accounted for" (
  level: Level,
  seed: u32,
  choices: [u8; 24],
) {
  keys = ["w", "a", "s", "d", "wwww", "aaaa", "ssss", "dddd", " ", "h", "f", "m", "o"]
  var driver = Driver.playing(level, seed)
  for choice in choices {
    driver.session.send_keys(keys[choice % keys.size])
    expect driver.wait(tick).count("@") == 2
  }

  air = driver.app.game.air
  expect air.units.sum() + air.reserve + air.lost == air.at_start
}
