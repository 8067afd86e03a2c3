// When Q asks first, and where each answer leads.
import /test/controls { tick }
import ./driver { Driver }
import ./level { Level }

const asks_to_quit = "Paused. Press Q again to quit, or any other key to go on."

// Expects the usual quit question, and tries both answers.
fn Driver.expect_quit_question(edit self) {
  ticks = @app.game.ticks
  screen = @wait(tick * 5)
  expect not @session.has_quit() and @app.game.ticks == ticks
  expect screen.contains(asks_to_quit) and screen.contains("Holes left")
  if each(true, false) {
    _ = @press("q")
    expect @session.has_quit()
  } else {
    expect not @press("x").contains(asks_to_quit)
    _ = @wait(tick * 5)
    expect not @session.has_quit() and @app.game.ticks == ticks + 5
  }
}

table Input | keys: Str {
  q         | "q"
  capital_q | "Q"
  alt_q     | "\x1bq"
  enter     | "\r"
  escape    | "\x1b"
  help      | "?"
  tab       | "\t"
  n         | "n"
  x         | "x"
}

type Turn = press(Input) | resize | win | lose

fn Driver.take_turn(edit self, turn: Turn) {
  is_running = @app.mode is :playing and @app.game.outcome() is none
  match turn {
    :press(input) => _ = @press(input.keys)
    :resize => _ = @resize(if @is_small() { 80 } else { 79 }, 24)
    :win | :lose if not is_running or @is_small() => {}
    :win => @win()
    :lose => @lose()
  }
}

fn Driver.is_small(edit self) -> Bool { @screen().starts_with("Paused.") }

test "Q asks first on either page of the help, and so does Alt-Q" {
  var driver = Driver.playing(1, 3)
  _ = driver.press("dd")
  _ = driver.press(each("?q", "?\tQ", "\x1bq"))
  driver.expect_quit_question()
}

test "Q asks first in the help that opens on reaching level 6" {
  var driver = Driver.playing(5, 3)
  driver.win()
  expect driver.press("\r").contains("meteor storm")
  _ = driver.press("q")
  driver.expect_quit_question()
}

test "Esc pauses, and a second Q quits even on a small screen" {
  var driver = Driver.playing()
  _ = driver.press("\x1b")
  expect driver.wait(tick * 5).contains("Press any key")
  _ = driver.resize(80, 23)
  expect driver.press("q").contains(asks_to_quit) and not driver.session.has_quit()
  _ = driver.press("q")
  expect driver.session.has_quit()
}

test "Q asks first on a small screen, and another key withdraws the question" {
  var driver = Driver.playing(1, 3)
  _ = driver.press("dd")
  usual = driver.resize(79, 24)
  expect driver.press("q").trim() == asks_to_quit and not driver.session.has_quit()
  expect driver.press(each("x", "\r", "\t", "\x1b[A", "\x1b[1;5A", "\x18")) == usual
  expect driver.press("Q").trim() == asks_to_quit and not driver.session.has_quit()
  _ = driver.press("q")
  expect driver.session.has_quit()
}

test "a question that's withdrawn on a small screen leaves the game or the help as it was" {
  var driver = Driver.new(1, 3)
  before = driver.press(each("\rdd", "\r?", "\r?\t"))
  _ = driver.resize(79, 24)
  _ = driver.press("qx")
  expect driver.resize(80, 24) == before
}

test "a question that's asked on a small screen still stands when it grows" {
  var driver = Driver.new(1, 3)
  _ = driver.press(each("\rdd", "\r?"))
  _ = driver.resize(79, 24)
  _ = driver.press("q")
  _ = driver.resize(80, 24)
  driver.expect_quit_question()
}

test "whatever came before, a key quits just if it's a Q that was asked for or can lose no game" (
  level: Level,
  turns: [Turn; 16],
) {
  var driver = Driver.new(level), has_seen_game = false
  for turn in turns {
    screen = driver.screen()
    if screen.contains("Holes left") { has_seen_game = true }
    is_under_way = has_seen_game and driver.app.game.outcome() is none
    for input in Input.all {
      var trial = copy driver
      shown = trial.press(input.keys)
      match input {
        :q | :capital_q => {
          expect trial.session.has_quit() == (screen.contains(asks_to_quit) or not is_under_way)
          expect trial.session.has_quit() or shown.contains(asks_to_quit)
        }
        :alt_q => if is_under_way {
          expect not trial.session.has_quit() and shown.contains(asks_to_quit)
        }
        else => expect not trial.session.has_quit() and not shown.contains(asks_to_quit)
      }
    }

    var next = copy driver
    next.take_turn(turn)
    if not next.session.has_quit() { driver = next }
  }
}
