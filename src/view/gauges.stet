// The two rows of readings above the map.
part of view

fn supplies(app: App) -> List<Run> {
  (game, full) = (app.game, app.game.full_tanks)
  [
    run("Level {app.level}  Tanks "),
    gauge(game.air.reserve, full, if game.air.reserve < full / 4 { :red } else { :cyan }),
    run("{game.tanks_percent()}%".pad_start(5), strong),
    run("  Holes left "),
    run("{game.station.leaks.size}", strong),
    run("  Crackers "),
    reading("{game.crackers}", game.crackers <= 2),
  ]
}

fn surroundings(game: Game) -> List<Run> {
  inhaled = breathing.sample(game.air, game.mechanic.cell())
  [
    run(whereabouts(game).pad_end(25)),
    run("Pressure "),
    reading("{(inhaled.pressure + 5) / 10}%".pad_end(5), inhaled.is_thin()),
    run(" Stale "),
    reading("{inhaled.staleness / 10}.{inhaled.staleness % 10}%".pad_end(6), inhaled.is_stale()),
    run("Dizzy "),
    gauge(game.dizziness, max_dizziness, :magenta),
  ]
}

fn whereabouts(game: Game) -> Text {
  id = game.current_module() else return "In a hatchway"
  hatches = if game.station.is_sealed(id) { "sealed" } else { "open" }
  fan = if game.station.is_fan_on(id) { "on" } else { "off" }
  "{game.station.layout.modules[id].name}: {hatches}, fan {fan}"
}

// A gauge only looks empty when it is.
fn gauge(amount: Size, whole: Size, color: Color) -> Run {
  lit = (amount * 10).ceil_div(whole)
  run("█".repeat(lit) + "░".repeat(10 - lit), Style { color })
}

fn reading(text: Str, is_bad: Bool) -> Run {
  run(text, Style { color: if is_bad { :red } else { :usual }, bold: true })
}
