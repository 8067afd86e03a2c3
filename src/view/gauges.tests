import /test/controls { tick }
import ../driver { Driver }
import ../samples { small_game, small_storm }

// The columns of the screen that a gauge takes up in this row.
fn gauge_columns(row: Str) -> List<Int> {
  chars = row.char_list()
  List.filled_by(chars.size, column => column).filter(column => chars[column] is '█' | '░')
}

test "the gauge shows what's left in the tanks" {
  var driver = Driver.resume(small_game(reserve_cells: 2))
  while driver.app.game.air.reserve > driver.app.game.full_tanks / 2 { _ = driver.wait(tick) }
  expect driver.screen().contains("Tanks █████░░░░░  50%")
  expect driver.wait(6s).contains("Tanks ░░░░░░░░░░   0%")
}

test "the Tanks gauge is cyan at 26%, and red at 24%" {
  var driver = Driver.playing(1, 3)
  for (percent, color) in [(26, Color.cyan), (24, :red)] {
    driver.wait_until_tanks_read(percent)
    expect driver.top_row().contains("Tanks ███░░░░░░░  {percent}%")
    expect driver.frame().runs()[0].has(Run { text: "███░░░░░░░", style: Style { color } })
  }
}

test "the Tanks gauge stands still while TANKS is sealed, and the alarm can then empty the tanks" {
  var driver = Driver.playing(1, 3)
  _ = driver.press("ddddd")
  driver.wait_until_tanks_read(15)
  expect driver.press("h").contains("TANKS: sealed")
  while driver.app.game.activity is :free { driver.app.game.tick() }
  expect driver.top_row().contains(" 15%")
  expect driver.wait(2s).contains("The tanks are empty")
}

test "the count of crackers turns red at 2, and at 0 Space is unlit and says why" {
  var driver = Driver.playing(1, 3)
  for (presses, count, color) in [(13, "3", Color.usual), (1, "2", :red), (2, "0", :red)] {
    expect driver.press(" ".repeat(presses)).contains("Crackers {count}")
    expect driver.frame().runs()[0].last()
      == Run { text: count, style: Style { color, bold: true } }
  }

  expect not driver.is_lit("Space")
  _ = driver.press(" ")
  expect driver.status_row() == "The packet is empty."
}

test "the Dizzy gauge isn't right under the Tanks gauge" {
  var driver = Driver.playing(1, 3)
  screen = driver.screen()
  expect gauge_columns(screen.lines()[0]) != gauge_columns(screen.lines()[1])
}

test "both gauges are whole and apart, whatever the readings beside them" (
  steps: [Step; 24],
  has_storm: Bool,
) {
  var driver = Driver.resume(if has_storm { small_storm() } else { small_game() })
  for step in steps {
    take_step(edit driver.app.game, step)
    screen = driver.screen()
    (tanks, dizzy) = (gauge_columns(screen.lines()[0]), gauge_columns(screen.lines()[1]))
    expect tanks.size == 10 and dizzy.size == 10
    expect tanks.all(above => dizzy.all(below => (above - below).abs() > 1))
  }
}
