import /test/controls { go, tick, ticks_in, wait, wait_until_free }
import ./driver { Driver }
import ./game { Action }
import ./grid { Side }
import ./samples { at, small_game, small_storm }

test "time stands still in the help, at the quit prompt and on a small screen" {
  var driver = Driver.new()
  _ = driver.wait(tick * 5)
  expect driver.press("\rq").contains("Press Q again") and not driver.session.has_quit()
  _ = driver.wait(tick * 5)
  expect driver.press("x?").contains("seed 1")
  _ = driver.wait(tick * 5)
  _ = driver.press("x")
  expect driver.resize(79, 24).contains("needs 80 columns")
  _ = driver.wait(tick * 5)
  expect driver.app.game.ticks == 0

  _ = driver.resize(120, 40)
  _ = driver.wait(tick * 5)
  expect driver.app.game.ticks == 5
}

test "the gauge shows what's left in the tanks" {
  var driver = Driver.resume(small_game(reserve_cells: 2))
  while driver.app.game.air.reserve > driver.app.game.full_tanks / 2 { _ = driver.wait(tick) }
  expect driver.screen().contains("Tanks █████░░░░░  50%")
  expect driver.wait(6s).contains("Tanks ░░░░░░░░░░   0%")
}

test "the bottom row is whole when a patch takes 100 seconds" {
  set_time_limit(120s)
  var game = small_game(reserve_cells: 1000)
  go(edit game, :east, 4)
  for _ in 0..24 {
    game.act(:patch)
    wait_until_free(edit game)
  }

  var driver = Driver.resume(game)
  expect driver.bottom_row()
    == "Arrows move Space crumble F fan M all H hatch P patch 100s ? help Q quit"
}

test "H isn't lit in a hatchway, nor Space during a patch" {
  var driver = Driver.resume(small_game())
  _ = driver.press("ddddd")
  expect not driver.is_lit("H hatch") and driver.is_lit("Space")
  _ = driver.press("p")
  expect not driver.is_lit("Space")
}

type Step = act(Action) | walk(Side) | wait

fn take_step(edit game: Game, step: Step) {
  match step {
    :act(action) => game.act(action)
    :walk(side) => go(edit game, side, 5)
    :wait => wait(edit game, 2s)
  }
}

// The columns of the screen that a gauge takes up in this row.
fn gauge_columns(row: Str) -> List<Int> {
  chars = row.char_list()
  List.filled_by(chars.size, column => column).filter(column => chars[column] is '█' | '░')
}

test "the Dizzy gauge isn't right under the Tanks gauge" {
  var driver = Driver.playing(1, 3)
  screen = driver.screen()
  expect gauge_columns(screen.lines()[0]) != gauge_columns(screen.lines()[1])
}

test "both gauges are whole and apart, whatever the readings beside them" (
  steps: [Step; 24],
  has_storm: Bool,
) {
  var driver = Driver.resume(if has_storm { small_storm() } else { small_game() })
  for step in steps {
    take_step(edit driver.app.game, step)
    screen = driver.screen()
    (tanks, dizzy) = (gauge_columns(screen.lines()[0]), gauge_columns(screen.lines()[1]))
    expect tanks.size == 10 and dizzy.size == 10
    expect tanks.all(above => dizzy.all(below => (above - below).abs() > 1))
  }
}

test "the countdown is rounded up, and leaves the rest of its row whole and still" {
  var driver = Driver.resume(small_storm())
  expect driver.top_row()
    == "Meteors 2, next 45s  Level 1  Tanks ██████████ 100%  Holes left 1  Crackers 16"
  expect driver.wait(1s - tick).contains("Meteors 2, next 45s")
  expect driver.wait(tick).contains("Meteors 2, next 44s")
  expect driver.wait_until(45s - tick).contains("Meteors 2, next 1s   Level 1")
  expect driver.press(each("?", "q")).contains("Meteors 2, next 1s")
}

test "left alone, a storm strikes at 0:45 and 1:30 of play, and ends with three holes marked" {
  var driver = Driver.playing(6, 1)
  expect driver.screen().contains("Meteors 2, next 45s")
    and driver.top_row().contains("Holes left 1")
  _ = driver.wait_until(20s)
  _ = driver.press("?")
  _ = driver.wait(60s)
  expect driver.press("\r").contains("Meteors 2, next 25s")
  expect driver.wait(25s - tick).contains("Holes left 1")
  expect driver.wait(tick).contains("Holes left 2")
    and driver.top_row().contains("Meteors 1, next 45s")
  expect driver.wait_until(90s - tick).contains("Holes left 2")
  expect driver.wait(tick).contains("Holes left 3") and not driver.screen().contains("Meteors")
  expect not driver.wait_until(180s).contains("The tanks are empty")
  expect driver.wait_until(300s).contains("The tanks are empty")
  expect driver.screen().replace("!! marks", "").count("!!") == 3
}

// Each entry that can light up, and the keys that it stands for.
table Light | label: Str      | keys: Str {
  move      | "Arrows move"   | "wasd"
  crumble   | "Space crumble" | " "
  fan       | "F fan"         | "F"
  all_fans  | "M all"         | "M"
  hatch     | "H hatch"       | "H"
  patch     | "P patch"       | "P"
  whiff     | "O whiff"       | "o"
  help      | "? help"        | "?"
  quit      | "Q quit"        | "Q"
}

test "at the quit prompt only Q is lit, and H only goes back to the game" {
  var driver = Driver.playing(1, 3)
  _ = driver.press("dddddq")
  expect Light.all.filter(light => driver.is_lit(light.label)) == [Light.quit]
  expect driver.press("h").contains("TANKS: open")
  expect Light.all.filter(light => driver.is_lit(light.label))
    == [Light.move, :crumble, :all_fans, :hatch, :help, :quit]
}

// Whether a key leaves anything different from `idle`, which is what X, a key with no job, left.
// The news is left out, since a refusal is news too.
fn Driver.has_job(self, key: Char, idle: App) -> Bool {
  var pressed = copy self
  _ = pressed.press("{key}")
  (after, usual) = (pressed.app.game, idle.game)
  pressed.session.has_quit()
    or pressed.app.mode != idle.mode
    or (after.mechanic, after.activity) != (usual.mechanic, usual.activity)
    or (after.crackers, after.whiffs_left()) != (usual.crackers, usual.whiffs_left())
    or after.station != usual.station
}

fn Driver.expect_true_lights(edit self) {
  var idle = copy self
  _ = idle.press("x")
  for light in Light.all {
    expect @is_lit(light.label) == light.keys.chars.any(key => @has_job(key, idle.app))
  }

  expect @screen().lines()[1].ends_with("O whiff {@app.game.whiffs_left()}")
}

// Those with small tanks are about to be lost.
table Start              | reserve_cells: Size | has_storm: Bool | is_dizzy: Bool {
  fresh                  | 100                 | false           | false
  short_of_air           | 2                   | false           | false
  dizzy                  | 100                 | false           | true
  dizzy_and_short_of_air | 11                  | false           | true
  dizzy_in_storm         | 100                 | true            | true
}

fn Start.driver(self) -> Driver {
  game = if @has_storm { small_storm(@reserve_cells) } else { small_game(@reserve_cells) }
  var driver = Driver.resume(game)
  if @is_dizzy {
    _ = driver.press("mddd")
    _ = driver.wait_until(40s)
  }

  driver
}

test "in play or at the quit prompt, a key is lit just when pressing it does its job" (
  start: Start,
  steps: [Step; 24],
) {
  set_time_limit(120s)
  var driver = start.driver()
  driver.expect_true_lights()
  for step in steps {
    take_step(edit driver.app.game, step)
    driver.expect_true_lights()

    var asked = copy driver
    _ = asked.press("q")
    if not asked.session.has_quit() { asked.expect_true_lights() }
  }
}

test "the Tanks gauge stands still while TANKS is sealed, and the alarm can then empty the tanks" {
  var driver = Driver.playing(1, 3)
  _ = driver.press("ddddd")
  driver.wait_until_tanks_read(15)
  expect driver.press("h").contains("TANKS: sealed")
  while driver.app.game.activity is :free { driver.app.game.tick() }
  expect driver.top_row().contains(" 15%")
  expect driver.wait(2s).contains("The tanks are empty")
}

test "the count of crackers turns red at 2, and at 0 Space is unlit and says why" {
  var driver = Driver.playing(1, 3)
  for (presses, count, color) in [(13, "3", Color.usual), (1, "2", :red), (2, "0", :red)] {
    expect driver.press(" ".repeat(presses)).contains("Crackers {count}")
    expect driver.frame().runs()[0].last()
      == Run { text: count, style: Style { color, bold: true } }
  }

  expect not driver.is_lit("Space")
  _ = driver.press(" ")
  expect driver.status_row() == "The packet is empty."
}

test "the Tanks gauge is cyan at 26%, and red at 24%" {
  var driver = Driver.playing(1, 3)
  for (percent, color) in [(26, Color.cyan), (24, :red)] {
    driver.wait_until_tanks_read(percent)
    expect driver.top_row().contains("Tanks ███░░░░░░░  {percent}%")
    expect driver.frame().runs()[0].has(Run { text: "███░░░░░░░", style: Style { color } })
  }
}

test "on a terminal of 120 by 40, the whole picture moves 20 columns right and 8 rows down" {
  var driver = Driver.playing(1, 3)
  var moved = Frame.new((120, 40))
  moved.put_frame(20, 8, driver.frame())
  _ = driver.resize(120, 40)
  expect driver.frame().runs() == moved.runs()
}
