// The page that sums up a run after its last win.
part of view

fn draw_closing(edit frame: Frame, app: App) {
  frame.put_row(0, 0, [heading(app.game)])
  frame.put(0, 2, messages.closing_news, Style { color: :green, bold: true })

  frame.put(0, 4, table_row(messages.closing_columns), strong)
  for row, win in app.wins {
    figures: List<Text> = [
      "{win.level}",
      "{win.seed}",
      messages.clock(win.ticks),
      "{win.tanks_percent}%",
      "{win.crackers}",
      "{win.misses}",
    ]
    frame.put(0, 5 + row, table_row(figures), Style {})
  }

  frame.put(0, 6 + app.wins.size, messages.stations_lost(app.losses), Style {})
  frame.put(0, 20, messages.closing_prompt, strong)
}

fn table_row(cells: [Text]) -> Text {
  widths = [5, 13, 9, 13, 16, 9]
  List.filled_by(widths.size, column => cells[column].pad_start(widths[column])).join("")
}
