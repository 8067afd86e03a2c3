import /test/controls { tick }
import ../driver { Driver }

test "the help explains a patch's mark and the floor's tints, and all of it fits" {
  var driver = Driver.new(5, 4_294_967_295)
  screen = driver.screen()
  expect messages.help(:basics).lines().all(line => screen.contains(line))
  expect screen.contains("Level 5, seed 4294967295") and screen.contains("Press any key to play")
  expect screen.contains("▓▓ shut hatch") and screen.contains("Gray is a warning, purple makes")
  expect driver.bottom_row()
    == "++ patched hole    Air:    fresh     stuffy     stale     very stale"

  swatches =
    driver.frame().runs()[min_rows - 1].filter(each => each.style.background is :numbered(_))
  expect swatches[1..].map(each => each.style.background)
    == [234, 236, 53, 52].map(number => Color.numbered(u8(number)))
}

test "the help explains O, and the closing page leaves it out" {
  var driver = Driver.new(8, 1)
  help = driver.screen()
  expect help.contains("O                Clear a dizzy head with a whiff of air: 1% of full tanks.")
  expect help.contains("You get 3 a station. It won't work in a sealed module.")
  expect driver.press("\t").contains("If you get dizzy on the way, press O.")
  _ = driver.press("\r")
  driver.win()
  closing = driver.press("\r")
  expect closing.contains("The storm has passed") and not closing.contains("whiff")
}

test "Tab turns the help to a page on meteors, M and drafts, which fits and stops the clock too" {
  var driver = Driver.new(8, 4_294_967_295)
  expect driver.screen().contains("Tab for meteors and drafts, or Q to quit.")
  screen = driver.press("\t")
  expect messages.help(:storm).lines().all(line => screen.contains(line))
  expect screen.contains("Level 8, seed 4294967295") and screen.contains("or Q to quit.")
  expect driver.wait(tick * 5) == screen and driver.app.game.ticks == 0
  expect driver.press("\t").contains("Stop or start all the fans, from anywhere in TANKS.")
  expect driver.press("\tm").contains("TANKS: open, fan on")
}
