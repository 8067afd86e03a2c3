// The help, which is up when the program starts and whenever she asks for it.
part of view

fn draw_help(edit frame: Frame, app: App, shown: HelpPage) {
  frame.put_row(0, 0, [heading(app.game), run("Level {app.level}, seed {app.seed}", dimmed)])
  for row, line in messages.help(shown).lines() { frame.put(0, 2 + row, line, Style {}) }
  frame.put(0, 20, messages.help_prompt(shown), strong)
  frame.put_row(0, min_rows - 2, legend())
  frame.put_row(0, min_rows - 1, rest_of_legend())
}
