import /test/controls { tick }
import ../driver { Driver }

const table_head = "Level Seed Time Tanks left Crackers left Misses"

// The closing page's lines from its table's head to its count of losses, with single spaces.
fn Driver.summary(edit self) -> List<Text> {
  lines =
    @screen().lines().filter(line => not line.is_blank()).map(line => line.words().list().join(" "))
  lines[2..lines.size - 1]
}

test "the closing page lists this run's wins as they ended, and counts its losses" {
  var driver = Driver.playing(7, 10)
  expect driver.wait_until(300s).contains("The tanks are empty")

  _ = driver.press("\r  ")
  for time in [20s, 45s, 70s, 95s] { _ = driver.mend_at(time) }
  first_tanks = driver.app.game.tanks_percent()
  expect driver.top_row().contains(" {first_tanks}%  Holes left 0  Crackers 14")

  _ = driver.press("\r ")
  _ = driver.mend_at(20s)
  _ = driver.press("p")
  _ = driver.wait_until(24s)
  for time in [50s, 80s, 110s, 140s] { _ = driver.mend_at(time) }
  last_tanks = driver.app.game.tanks_percent()
  expect driver.top_row().contains(" {last_tanks}%  Holes left 0  Crackers 15")
  expect driver.wait(2s)
    .contains("Airtight in 2:20, with 15 crackers left to eat! Enter: see your run")

  _ = driver.press("\r")
  expect driver.summary() == [
    table_head,
    "7 11 1:35 {first_tanks}% 14 0",
    "8 12 2:20 {last_tanks}% 15 1",
    "1 station lost.",
  ]
}

test "N on the closing page starts a fresh run, which keeps nothing of the last" {
  var driver = Driver.playing(8, 4_294_967_286)
  driver.lose()
  _ = driver.press("\r")
  driver.win()
  expect driver.press("\rn").contains("Level 1  Tanks ██████████ 100%")

  var expected: List<Text> = [table_head]
  for level in 1..=8 {
    if level == 6 { _ = driver.press("\r") }
    driver.win()
    _ = driver.press("\r")
    expected.push("{level} {4_294_967_287 + level} 0:10 98% 16 0")
  }

  expect driver.summary() == expected + ["0 stations lost."]
}

test "on the closing page Q quits at once, and other keys do nothing" {
  var driver = Driver.playing(8, 1)
  driver.win()
  closing = driver.press("\r")
  expect closing.contains("Press N for a fresh run from level 1, or Q to quit.")
  for key in ["\r", "?", "\x1b", "\t", " ", "m", "w"] { expect driver.press(key) == closing }
  expect not driver.session.has_quit()
  _ = driver.press("q")
  expect driver.session.has_quit()
}

test "five quick Enters after the last win leave the closing page up, and N starts a fresh run" {
  var driver = Driver.playing(8, 207)
  for time in [20s, 45s, 70s, 95s, 120s] { _ = driver.mend_at(time) }
  tanks = driver.app.game.tanks_percent()
  for _ in 0..5 {
    _ = driver.press("\r")
    expect driver.wait(tick).contains("The storm has passed")
  }

  expect driver.summary() == [table_head, "8 207 2:00 {tanks}% 16 0", "0 stations lost."]
  expect driver.screen().contains("Press N for a fresh run from level 1, or Q to quit.")
  expect driver.press(each("n", "N")).contains("Level 1  Tanks ██████████ 100%")
  expect driver.press("?").contains("Level 1, seed 208")
  expect driver.press("q").contains("Paused. Press Q again to quit, or any other key to go on.")
}
