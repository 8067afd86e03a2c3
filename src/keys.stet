// What each key does.
import extra/term_ui as ui
import extra/tui
import ./app { App }
import ./game { Action }

pub fn handle_key(edit app: App, key: tui.Key, mods: tui.Mods, is_too_small: Bool) {
  // Only Q quits, and only at the question if a game is under way.
  claim before ui.quit() {
    key is :char('q' | 'Q')
      and (old app.mode is :confirming_quit(_) or not (old app).is_under_way())
  }

  // A Q that doesn't quit asks. No other key asks, and any other plain key ends the question.
  claim if mods is :plain and key is :char('q' | 'Q') {
    ui.quit called or (app.mode is :confirming_quit(_) and old app.mode is not :confirming_quit(_))
  }

  claim if app.mode is :confirming_quit(_)
      and (mods is :plain or old app.mode is not :confirming_quit(_)) {
    key is :char('q' | 'Q')
  }

  // No key goes back to before play began.
  claim if app.is_before_play() { (old app).is_before_play() }

  // A run's wins are kept until N is pressed on the closing page, and N never opens that page. So
  // no key can lose them by repeating.
  spec is_n = key is :char('n' | 'N') and mods is :plain and not is_too_small
  claim (old app.wins).is_prefix_of(app.wins) or (old app.mode is :closing and is_n)
  claim if is_n {
    app.mode is not :closing
  } else if old app.mode is :closing {
    identical(app, old app)
  }

  if mods is :plain and key is :char('q' | 'Q') {
    if app.ask_to_quit() { ui.quit() }
  } else if is_too_small {
    app.withdraw_question()
  } else if mods is :plain {
    press(edit app, if key is :char(letter) { :char(letter.lower_ascii()) } else { key })
  }
}

fn press(edit app: App, key: tui.Key) {
  match app.mode {
    :help(_, _) if key is :tab => app.turn_help_page()
    :help(_, _) | :confirming_quit(_) => app.play()
    :playing if key is :char('?') | :escape => app.open_help(:basics)
    :playing if key is :enter => app.move_on()
    :playing => if action_for(key) is some(action) { app.game.act(action) }
    :closing => if key is :char('n') { app.start_over() }
  }
}

fn action_for(key: tui.Key) -> Action? {
  match key {
    :up | :char('w') => :move(:north)
    :right | :char('d') => :move(:east)
    :down | :char('s') => :move(:south)
    :left | :char('a') => :move(:west)
    :char(' ') => :crumble
    :char('h') => :work_hatch
    :char('f') => :work_fan
    :char('m') => :work_master_switch
    :char('p') => :patch
    :char('o') => :whiff
    else => none
  }
}
