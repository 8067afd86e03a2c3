// The keys as the screen lists them. Each is lit just when it would do its own job. At the quit
// question that's only Q, since any other key just goes back to the game.
part of view

fn key_row(app: App) -> List<Run> {
  game = app.game
  is_free = takes_actions(app)
  is_in_hatchway = game.current_module() is none
  entries = [
    ("Arrows move", is_free),
    ("Space crumble", is_free and game.crackers > 0),
    ("F fan", is_free and game.fan_in_reach() is not none),
    ("M all", is_free and game.is_switch_in_reach()),
    ("H hatch", is_free and game.hatch_in_reach() is not none and not is_in_hatchway),
    ("P patch {game.patch_seconds()}s", is_free and game.is_beside_hull()),
    ("? help", app.mode is :playing),
    ("Q quit", true),
  ]

  // The row is full, so it closes up to make room for a third digit in a patch's time.
  gap = if game.patch_seconds() < 100 { "  " } else { " " }
  entries.map(((text, is_lit)) => key_entry("{text}{gap}", is_lit))
}

// The bottom row has no room for this key.
fn whiff_key(app: App) -> Run {
  game = app.game
  is_lit = takes_actions(app) and not game.has_just_whiffed() and game.whiff_refusal() is none
  key_entry(" O whiff {game.whiffs_left()}", is_lit)
}

fn takes_actions(app: App) -> Bool { app.mode is :playing and not app.game.ignores_actions() }

fn key_entry(text: Str, is_lit: Bool) -> Run {
  run(text, if is_lit { strong } else { dimmed })
}
