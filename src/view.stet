// What the screen shows.
part view/help_page, view/closing_page, view/legend

import extra/term_ui as ui
import extra/tui { Color, Frame, Run, Style }
import ./app { App, HelpPage }
import ./breathing { max_dizziness }
import ./game { Game, ticks_per_second }
import ./keys { handle_key }
import ./level as levels
import ./messages { Tone }
import ./scene { Symbol, Tint }

const min_columns = 80
const min_rows = 24
const tick_length = 1s / ticks_per_second

const dimmed = Style { dim: true }
const strong = Style { bold: true }

pub fn show(edit app: App) {
  claim never uses ui.quit except [handle_key]

  ui.with_size((columns, rows) => {
    is_too_small = columns < min_columns or rows < min_rows
    ui.intercept_keys(event => {
      :key(key, mods) = event else return false
      handle_key(edit app, key, mods, is_too_small)

      // Ctrl-C, Ctrl-L and Ctrl-Z are left to the library.
      mods is :plain
    })

    if is_too_small {
      ui.text(
        if app.mode is :confirming_quit(_) {
          messages.quit_question
        } else {
          messages.too_small(min_columns, min_rows)
        }
      )
      return
    }

    if app.mode is :playing and app.game.outcome() is none and ui.every("tick", tick_length) {
      app.game.tick()
    }

    ui.canvas((edit frame) => {
      frame.put_frame(
        max(frame.columns - scene.width, 0) / 2,
        max(frame.rows - min_rows, 0) / 2,
        page(app),
      )
    })
  })
}

fn page(app: App) -> Frame {
  var frame = Frame.new((scene.width, min_rows))
  match app.mode {
    :help(shown, _) => draw_help(edit frame, app, shown)
    :playing | :confirming_quit(_) => draw_game(edit frame, app)
    :closing => draw_closing(edit frame, app)
  }

  frame
}

fn draw_game(edit frame: Frame, app: App) {
  frame.put_row(0, 0, [heading(app.game)] + supplies(app))
  frame.put_row(0, 1, surroundings(app.game) + [whiff_key(app)])
  var map = Frame.new((scene.width, scene.height))
  scene.draw(edit map, app.game)
  frame.put_frame(0, 2, map)
  frame.put_row(0, min_rows - 3, [status(app)])
  frame.put_row(0, min_rows - 2, legend())
  frame.put_row(0, min_rows - 1, key_help(app))
}

fn run(text: Str, style: Style = Style {}) -> Run { Run { text, style } }

// While meteors are due, their countdown takes the title's place.
fn heading(game: Game) -> Run {
  due = game.station.meteors.size
  seconds = game.ticks_to_strike.ceil_div(ticks_per_second)
  text = if due == 0 { "FOLLOW THE CRUMBS" } else { "Meteors {due}, next {seconds}s".pad_end(19) }
  run("{text}  ", Style { color: :yellow, bold: true })
}

table color_of(tone: Tone) -> Color {
  :plain  => :usual
  :good   => :green
  :urgent => :red
}

fn status(app: App) -> Run {
  if app.mode is :confirming_quit(_) { return run(messages.quit_question, strong) }

  (tone, text) = messages.status(app.game, is_last_level: app.level == levels.last)
  run(text, Style { color: color_of(tone), bold: true })
}

// A gauge only looks empty when it is.
fn gauge(amount: Size, whole: Size, color: Color) -> Run {
  lit = (amount * 10).ceil_div(whole)
  run("█".repeat(lit) + "░".repeat(10 - lit), Style { color })
}

fn reading(text: Str, is_bad: Bool) -> Run {
  run(text, Style { color: if is_bad { :red } else { :usual }, bold: true })
}

fn supplies(app: App) -> List<Run> {
  (game, full) = (app.game, app.game.full_tanks)
  [
    run("Level {app.level}  Tanks "),
    gauge(game.air.reserve, full, if game.air.reserve < full / 4 { :red } else { :cyan }),
    run("{game.tanks_percent()}%".pad_start(5), strong),
    run("  Holes left "),
    run("{game.station.leaks.size}", strong),
    run("  Crackers "),
    reading("{game.crackers}", game.crackers <= 2),
  ]
}

fn surroundings(game: Game) -> List<Run> {
  inhaled = breathing.sample(game.air, game.mechanic.cell())
  [
    run(whereabouts(game).pad_end(25)),
    run("Pressure "),
    reading("{(inhaled.pressure + 5) / 10}%".pad_end(5), inhaled.is_thin()),
    run(" Stale "),
    reading("{inhaled.staleness / 10}.{inhaled.staleness % 10}%".pad_end(6), inhaled.is_stale()),
    run("Dizzy "),
    gauge(game.dizziness, max_dizziness, :magenta),
  ]
}

fn takes_actions(app: App) -> Bool { app.mode is :playing and not app.game.ignores_actions() }

// The bottom row has no room for this key.
fn whiff_key(app: App) -> Run {
  game = app.game
  is_usable = takes_actions(app) and not game.has_just_whiffed() and game.whiff_refusal() is none
  run(" O whiff {game.whiffs_left()}", if is_usable { strong } else { dimmed })
}

fn whereabouts(game: Game) -> Text {
  id = game.current_module() else return "In a hatchway"
  hatches = if game.station.is_sealed(id) { "sealed" } else { "open" }
  fan = if game.station.is_fan_on(id) { "on" } else { "off" }
  "{game.station.layout.modules[id].name}: {hatches}, fan {fan}"
}

// A key lights up when it would do something.
fn key_help(app: App) -> List<Run> {
  game = app.game
  is_free = takes_actions(app)
  is_in_hatchway = game.current_module() is none
  entries = [
    ("Arrows move", is_free),
    ("Space crumble", is_free and game.crackers > 0),
    ("F fan", is_free and game.fan_in_reach() is not none),
    ("M all", is_free and game.is_switch_in_reach()),
    ("H hatch", is_free and game.hatch_in_reach() is not none and not is_in_hatchway),
    ("P patch {game.patch_seconds()}s", is_free and game.is_beside_hull()),
    ("? help", app.mode is :playing),
    ("Q quit", true),
  ]

  // The row is full, so it closes up to make room for a third digit in a patch's time.
  gap = if game.patch_seconds() < 100 { "  " } else { " " }
  entries.map(((text, is_usable)) => run("{text}{gap}", if is_usable { strong } else { dimmed }))
}
