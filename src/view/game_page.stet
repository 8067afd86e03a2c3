// The page that she plays on: the gauges, the map, the news, the legend and the keys.
part of view

fn draw_game(edit frame: Frame, app: App) {
  frame.put_row(0, 0, [heading(app.game)] + supplies(app))
  frame.put_row(0, 1, surroundings(app.game) + [whiff_key(app)])
  var map = Frame.new((scene.width, scene.height))
  scene.draw(edit map, app.game)
  frame.put_frame(0, 2, map)
  frame.put_row(0, min_rows - 3, [status(app)])
  frame.put_row(0, min_rows - 2, legend())
  frame.put_row(0, min_rows - 1, key_row(app))
}

fn status(app: App) -> Run {
  if app.mode is :confirming_quit(_) { return run(messages.quit_question, strong) }

  (tone, text) = messages.status(app.game, is_last_level: app.level == levels.last)
  run(text, Style { color: color_of(tone), bold: true })
}

table color_of(tone: Tone) -> Color {
  :plain  => :usual
  :good   => :green
  :urgent => :red
}
