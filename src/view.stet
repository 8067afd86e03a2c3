// Runs the clock, passes on the keys and puts the right page on the screen. Its parts in view/ draw
// the pages.
part view/help_page, view/game_page, view/closing_page, view/gauges, view/lights, view/legend

import extra/term_ui as ui
import extra/tui { Color, Frame, Run, Style }
import ./app { App, HelpPage }
import ./breathing { max_dizziness }
import ./game { Game, ticks_per_second }
import ./keys { handle_key }
import ./level as levels
import ./messages { Tone }
import ./scene { Symbol, Tint }

const min_columns = 80
const min_rows = 24
const tick_length = 1s / ticks_per_second

const dimmed = Style { dim: true }
const strong = Style { bold: true }

pub fn show(edit app: App) {
  claim never uses ui.quit except [handle_key]

  ui.with_size((columns, rows) => {
    is_too_small = columns < min_columns or rows < min_rows
    ui.intercept_keys(event => {
      :key(key, mods) = event else return false
      handle_key(edit app, key, mods, is_too_small)

      // Ctrl-C, Ctrl-L and Ctrl-Z are left to the library.
      mods is :plain
    })

    if is_too_small {
      ui.text(
        if app.mode is :confirming_quit(_) {
          messages.quit_question
        } else {
          messages.too_small(min_columns, min_rows)
        }
      )
      return
    }

    if app.mode is :playing and app.game.outcome() is none and ui.every("tick", tick_length) {
      app.game.tick()
    }

    ui.canvas((edit frame) => {
      frame.put_frame(
        max(frame.columns - scene.width, 0) / 2,
        max(frame.rows - min_rows, 0) / 2,
        page(app),
      )
    })
  })
}

fn page(app: App) -> Frame {
  var frame = Frame.new((scene.width, min_rows))
  match app.mode {
    :help(shown, _) => draw_help(edit frame, app, shown)
    :playing | :confirming_quit(_) => draw_game(edit frame, app)
    :closing => draw_closing(edit frame, app)
  }

  frame
}

fn run(text: Str, style: Style = Style {}) -> Run { Run { text, style } }

// While meteors are due, their countdown takes the title's place.
fn heading(game: Game) -> Run {
  due = game.station.meteors.size
  seconds = game.ticks_to_strike.ceil_div(ticks_per_second)
  text = if due == 0 { "FOLLOW THE CRUMBS" } else { "Meteors {due}, next {seconds}s".pad_end(19) }
  run("{text}  ", Style { color: :yellow, bold: true })
}
