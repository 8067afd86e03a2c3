import /test/controls { go, wait_until_free }
import ../driver { Driver }
import ../samples { small_game, small_storm }

// Each entry that can light up, and the keys that it stands for.
table Light | label: Str      | keys: Str {
  move      | "Arrows move"   | "wasd"
  crumble   | "Space crumble" | " "
  fan       | "F fan"         | "F"
  all_fans  | "M all"         | "M"
  hatch     | "H hatch"       | "H"
  patch     | "P patch"       | "P"
  whiff     | "O whiff"       | "o"
  help      | "? help"        | "?"
  quit      | "Q quit"        | "Q"
}

// Whether a key leaves anything different from `idle`, which is what X, a key with no job, left.
// The news is left out, since a refusal is news too.
fn Driver.has_job(self, key: Char, idle: App) -> Bool {
  var pressed = copy self
  _ = pressed.press("{key}")
  (after, usual) = (pressed.app.game, idle.game)
  pressed.session.has_quit()
    or pressed.app.mode != idle.mode
    or (after.mechanic, after.activity) != (usual.mechanic, usual.activity)
    or (after.crackers, after.whiffs_left()) != (usual.crackers, usual.whiffs_left())
    or after.station != usual.station
}

fn Driver.expect_true_lights(edit self) {
  var idle = copy self
  _ = idle.press("x")
  for light in Light.all {
    expect @is_lit(light.label) == light.keys.chars.any(key => @has_job(key, idle.app))
  }

  expect @screen().lines()[1].ends_with("O whiff {@app.game.whiffs_left()}")
}

// Those with small tanks are about to be lost.
table Start              | reserve_cells: Size | has_storm: Bool | is_dizzy: Bool {
  fresh                  | 100                 | false           | false
  short_of_air           | 2                   | false           | false
  dizzy                  | 100                 | false           | true
  dizzy_and_short_of_air | 11                  | false           | true
  dizzy_in_storm         | 100                 | true            | true
}

fn Start.driver(self) -> Driver {
  game = if @has_storm { small_storm(@reserve_cells) } else { small_game(@reserve_cells) }
  var driver = Driver.resume(game)
  if @is_dizzy {
    _ = driver.press("mddd")
    _ = driver.wait_until(40s)
  }

  driver
}

test "H isn't lit in a hatchway, nor Space during a patch" {
  var driver = Driver.resume(small_game())
  _ = driver.press("ddddd")
  expect not driver.is_lit("H hatch") and driver.is_lit("Space")
  _ = driver.press("p")
  expect not driver.is_lit("Space")
}

test "at the quit question only Q is lit, and H only goes back to the game" {
  var driver = Driver.playing(1, 3)
  _ = driver.press("dddddq")
  expect Light.all.filter(light => driver.is_lit(light.label)) == [Light.quit]
  expect driver.press("h").contains("TANKS: open")
  expect Light.all.filter(light => driver.is_lit(light.label))
    == [Light.move, :crumble, :all_fans, :hatch, :help, :quit]
}

test "in play or at the quit question, a key is lit just when pressing it does its job" (
  start: Start,
  steps: [Step; 24],
) {
  set_time_limit(120s)
  var driver = start.driver()
  driver.expect_true_lights()
  for step in steps {
    take_step(edit driver.app.game, step)
    driver.expect_true_lights()

    var asked = copy driver
    _ = asked.press("q")
    if not asked.session.has_quit() { asked.expect_true_lights() }
  }
}

test "the bottom row is whole when a patch takes 100 seconds" {
  set_time_limit(120s)
  var game = small_game(reserve_cells: 1000)
  go(edit game, :east, 4)
  for _ in 0..24 {
    game.act(:patch)
    wait_until_free(edit game)
  }

  var driver = Driver.resume(game)
  expect driver.bottom_row()
    == "Arrows move Space crumble F fan M all H hatch P patch 100s ? help Q quit"
}
