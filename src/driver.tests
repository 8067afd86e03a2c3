// Runs the whole view with no terminal, so that a test can type keys and read the screen.
import extra/term_ui as ui
import extra/tui { Frame, Style }
import /test/controls { tick, ticks_in, wait_until }
import /test/player { go_near }
import ./app { App }
import ./game { Game }
import ./level { Level }
import ./samples { small_game }
import ./view

pub data Driver { app: App, session: ui.Session }

// Starts in the help, as the program does.
pub fn Driver.new(level: Level = 1, seed: u32 = 1) -> Driver {
  var driver = Driver { app: App.new(level, seed), session: ui.Session.new((80, 24)) }
  _ = driver.screen()
  driver
}

// Starts just after the Enter that closes the help.
pub fn Driver.playing(level: Level = 1, seed: u32 = 1) -> Driver {
  var driver = Driver.new(level, seed)
  _ = driver.press("\r")
  driver
}

// Plays this game in place of the level's own.
pub fn Driver.resume(take game: Game, level: Level = 1) -> Driver {
  var driver = Driver.playing(level)
  driver.app.game = game
  driver
}

pub fn Driver.frame(edit self) -> Frame {
  edit app = @app
  @session.render((edit provider) => with ui.View = edit provider { view.show(edit app) })
}

pub fn Driver.screen(edit self) -> Text { @frame().text() }

pub fn Driver.top_row(edit self) -> Text { @screen().lines()[0].trim() }

pub fn Driver.status_row(edit self) -> Text { @screen().lines()[21].trim() }

pub fn Driver.bottom_row(edit self) -> Text { @screen().lines()[23].trim() }

// Whether a key is lit. Its entry has to be on the screen, and to have the words of `label`.
pub fn Driver.is_lit(edit self, label: Str) -> Bool {
  rows = @frame().runs()
  entries = rows[1] + rows[23]
  entry = entries.first_where(run => " {run.text} ".contains(" {label} "))
    else panic("{label} isn't shown")
  entry.style == Style { bold: true }
}

// As in main, Alt and a letter are read as Esc and then that letter.
pub fn Driver.press(edit self, keys: Str) -> Text {
  @session.send_keys(keys, uses_alt: false)
  @screen()
}

pub fn Driver.resize(edit self, columns: Int, rows: Int) -> Text {
  @session.resize((columns, rows))
  @screen()
}

pub fn Driver.wait(edit self, time: Duration) -> Text {
  for _ in 0..ticks_in(time) {
    @session.advance(tick)
    _ = @screen()
  }

  @screen()
}

// Unlike `wait`, this ticks the game itself, and draws no screens on the way.
pub fn Driver.wait_until(edit self, time: Duration) -> Text {
  wait_until(edit @app.game, time)
  @screen()
}

pub fn Driver.wait_until_tanks_read(edit self, percent: Int) {
  while @app.game.tanks_percent() > percent { @app.game.tick() }
}

// Has her finish a patch on the oldest hole at a time of play.
pub fn Driver.mend_at(edit self, time: Duration) -> Text {
  while @app.game.station.leaks.is_empty() and @app.game.outcome() is none { @app.game.tick() }
  go_near(edit @app.game, @app.game.station.leaks[0].panel.spot)
  _ = @wait_until(time - 1s * @app.game.patch_seconds())
  _ = @press("p")
  @wait_until(time)
}

// Swaps the station for a small one, and wins that.
pub fn Driver.win(edit self) {
  @app.game = small_game()
  expect @mend_at(10s).contains("Airtight")
}

pub fn Driver.lose(edit self) {
  @app.game = small_game(reserve_cells: 1)
  expect @wait_until(10s).contains("The tanks are empty")
}
