import /test/controls { go, tick, wait }
import ./driver { Driver }
import ./game { Action }
import ./grid { Side }
import ./samples { small_storm }

// The parts' tests draw lists of these.
type Step = act(Action) | walk(Side) | wait

fn take_step(edit game: Game, step: Step) {
  match step {
    :act(action) => game.act(action)
    :walk(side) => go(edit game, side, 5)
    :wait => wait(edit game, 2s)
  }
}

test "time stands still in the help, at the quit question and on a small screen" {
  var driver = Driver.new()
  _ = driver.wait(tick * 5)
  expect driver.press("\rq").contains("Press Q again") and not driver.session.has_quit()
  _ = driver.wait(tick * 5)
  expect driver.press("x?").contains("seed 1")
  _ = driver.wait(tick * 5)
  _ = driver.press("x")
  expect driver.resize(79, 24).contains("needs 80 columns")
  _ = driver.wait(tick * 5)
  expect driver.app.game.ticks == 0

  _ = driver.resize(120, 40)
  _ = driver.wait(tick * 5)
  expect driver.app.game.ticks == 5
}

test "the countdown is rounded up, and leaves the rest of its row whole and still" {
  var driver = Driver.resume(small_storm())
  expect driver.top_row()
    == "Meteors 2, next 45s  Level 1  Tanks ██████████ 100%  Holes left 1  Crackers 16"
  expect driver.wait(1s - tick).contains("Meteors 2, next 45s")
  expect driver.wait(tick).contains("Meteors 2, next 44s")
  expect driver.wait_until(45s - tick).contains("Meteors 2, next 1s   Level 1")
  expect driver.press(each("?", "q")).contains("Meteors 2, next 1s")
}

test "left alone, a storm strikes at 0:45 and 1:30 of play, and ends with three holes marked" {
  var driver = Driver.playing(6, 1)
  expect driver.screen().contains("Meteors 2, next 45s")
    and driver.top_row().contains("Holes left 1")
  _ = driver.wait_until(20s)
  _ = driver.press("?")
  _ = driver.wait(60s)
  expect driver.press("\r").contains("Meteors 2, next 25s")
  expect driver.wait(25s - tick).contains("Holes left 1")
  expect driver.wait(tick).contains("Holes left 2")
    and driver.top_row().contains("Meteors 1, next 45s")
  expect driver.wait_until(90s - tick).contains("Holes left 2")
  expect driver.wait(tick).contains("Holes left 3") and not driver.screen().contains("Meteors")
  expect not driver.wait_until(180s).contains("The tanks are empty")
  expect driver.wait_until(300s).contains("The tanks are empty")
  expect driver.screen().replace("!! marks", "").count("!!") == 3
}

test "on a terminal of 120 by 40, the whole picture moves 20 columns right and 8 rows down" {
  var driver = Driver.playing(1, 3)
  var moved = Frame.new((120, 40))
  moved.put_frame(20, 8, driver.frame())
  _ = driver.resize(120, 40)
  expect driver.frame().runs() == moved.runs()
}
