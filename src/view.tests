import /test/controls { go, tick, ticks_in, wait, wait_until_free }
import ./air { full_cell }
import ./driver { Driver }
import ./grid { Side }
import ./level as levels { Level }
import ./samples { at, small_game, small_storm }

test "the key that closes the help does nothing else" {
  var driver = Driver.new()
  expect driver.screen().contains("one packet of crackers")
  expect driver.press(" ").contains("Tanks ██████████ 100%  Holes left 2  Crackers 16")
  expect driver.press(" ").contains("Crackers 15")
}

test "time stands still in the help, at the quit prompt and on a small screen" {
  var driver = Driver.new()
  _ = driver.wait(tick * 5)
  expect driver.press("\rq").contains("Press Q again") and not driver.session.has_quit()
  _ = driver.wait(tick * 5)
  expect driver.press("x?").contains("seed 1")
  _ = driver.wait(tick * 5)
  _ = driver.press("x")
  expect driver.resize(79, 24).contains("needs 80 columns")
  _ = driver.wait(tick * 5)
  expect driver.app.game.ticks == 0

  _ = driver.resize(120, 40)
  _ = driver.wait(tick * 5)
  expect driver.app.game.ticks == 5
}

test "each movement key takes the mechanic one cell its own way" {
  (key, x, y) = each(
    ("w", 7, 3),
    ("a", 6, 4),
    ("s", 7, 5),
    ("d", 8, 4),
    ("\x1b[A", 7, 3),
    ("\x1b[D", 6, 4),
    ("\x1b[B", 7, 5),
    ("\x1b[C", 8, 4),
  )
  var driver = Driver.resume(small_game())
  _ = driver.press("ddd{key}")
  expect driver.app.game.mechanic == at(x, y)
}

test "a win leads to the next level, as far as the last" {
  (level, next) = each((1, 2), (5, 6), (7, 8))
  var driver = Driver.resume(small_game(), level)
  expect driver.press("\rdddDDD\x1b[Cww\x1b[Ap").contains("Patching... 4")
  expect driver.wait(4s).contains("Airtight in 0:04, with 16 crackers left")
  expect driver.screen().contains("Holes left 0")
  expect driver.press("\r").contains("Level {next}") and driver.app.game.outcome() is none
  expect driver.app.game.station == levels.start(next, 2).station
}

test "a loss leads to a new station at the same level" {
  var driver = Driver.resume(small_game(reserve_cells: 1), level: 3)
  expect driver.wait(6s).contains("The tanks are empty")
  expect driver.press("\r").contains("Level 3") and driver.app.seed == 2
}

test "the gauge shows what's left in the tanks" {
  var driver = Driver.resume(small_game(reserve_cells: 2))
  while driver.app.game.air.reserve > driver.app.game.full_tanks / 2 { _ = driver.wait(tick) }
  expect driver.screen().contains("Tanks █████░░░░░  50%")
  expect driver.wait(6s).contains("Tanks ░░░░░░░░░░   0%")
}

test "F works a fan, and a wrong guess with a patch is told as one" {
  var driver = Driver.resume(small_game())
  expect driver.press("dddddddf").contains("LAB: open, fan off")
  _ = driver.press("wp")
  expect driver.wait(4s).contains("There's no hole here")
}

test "the help gives the cost of a miss, and each miss tells the next patch's time" {
  var driver = Driver.new(1, 3)
  expect driver.screen().contains("plus 4 for each earlier miss on this station")
  _ = driver.press("\rdddddw")
  for seconds in [4, 8, 12] {
    expect driver.bottom_row().contains("P patch {seconds}s")
    expect driver.press("p").contains("Patching... {seconds}")
    expect driver.wait(1s * seconds - tick).contains("Patching... 1")
    expect driver.bottom_row().contains("P patch {seconds}s")
    expect driver.wait(tick).contains("The next will take {seconds + 4} seconds.")
  }

  expect driver.bottom_row()
    == "Arrows move  Space crumble  F fan  M all  H hatch  P patch 16s  ? help  Q quit"
}

test "the bottom row is whole when a patch takes 100 seconds" {
  set_time_limit(120s)
  var game = small_game(reserve_cells: 1000)
  go(edit game, :east, 4)
  for _ in 0..24 {
    game.act(:patch)
    wait_until_free(edit game)
  }

  var driver = Driver.resume(game)
  expect driver.bottom_row()
    == "Arrows move Space crumble F fan M all H hatch P patch 100s ? help Q quit"
}

test "mending a hole leaves a patch's time as it was, and a new station starts it again" {
  var driver = Driver.playing(1, 3)
  _ = driver.press("dddddwp")
  _ = driver.wait(4s)
  expect driver.press("sddddwwp").contains("Patching... 8")
  expect driver.wait(8s).contains("Holes left 1")
  expect driver.press("ssssdddddp").contains("Patching... 8")
  expect driver.wait(8s).contains("Airtight in 0:20")
  _ = driver.press("\r")
  expect driver.bottom_row().contains("P patch 4s")
  expect driver.press("aaaawp").contains("Patching... 4")
}

test "Esc pauses, and a second Q quits even on a small screen" {
  var driver = Driver.playing()
  _ = driver.press("\x1b")
  expect driver.wait(tick * 5).contains("Press any key")
  _ = driver.resize(80, 23)
  expect driver.press("q").contains(asks_to_quit) and not driver.session.has_quit()
  _ = driver.press("q")
  expect driver.session.has_quit()
}

test "the screen tells of a sealed module, stale air and fainting" {
  var driver = Driver.resume(small_game())
  expect driver.press("ddh").contains("TANKS: sealed, fan on")
  expect driver.wait(30s).contains("getting stale")
  expect driver.wait(12s).contains("Your head is swimming")
  expect driver.wait(8s).contains("You've fainted")
}

test "any keys leave the mechanic in sight and the air accounted for" (
  level: Level,
  seed: u32,
  choices: [u8; 24],
) {
  keys = ["w", "a", "s", "d", "wwww", "aaaa", "ssss", "dddd", " ", "h", "f", "m", "o"]
  var driver = Driver.playing(level, seed)
  for choice in choices {
    driver.session.send_keys(keys[choice % keys.size])
    expect driver.wait(tick).count("@") == 2
  }

  air = driver.app.game.air
  expect air.units.sum() + air.reserve + air.lost == air.at_start
}

test "H isn't lit in a hatchway, nor Space during a patch" {
  var driver = Driver.resume(small_game())
  _ = driver.press("ddddd")
  expect not driver.is_lit("H hatch") and driver.is_lit("Space")
  _ = driver.press("p")
  expect not driver.is_lit("Space")
}

test "M works all eight fans from TANKS, and none from a hatchway" {
  var driver = Driver.playing(5, 3)
  expect driver.press("m").contains("The master switch stops every fan.")
  expect driver.app.game.station.stopped_fans.size == 8
  expect driver.app.game.station.shut_hatches.is_empty() and driver.is_lit("M all")
  expect driver.press("M").contains("The master switch starts every fan.")
  expect driver.app.game.station.is_ventilated()

  expect driver.press("\x1b[D".repeat(3) + "f").contains("TANKS: open, fan off")
  expect driver.press("m").contains("The master switch starts every fan.")
  expect driver.app.game.station.is_ventilated()

  expect driver.press("\x1b[C".repeat(8)).contains("In a hatchway")
  expect not driver.is_lit("M all")
  expect driver.press("m").contains("The master switch is in TANKS.")
  expect driver.app.game.station.is_ventilated()
}

type Step = act(Action) | walk(Side) | wait

fn take_step(edit game: Game, step: Step) {
  match step {
    :act(action) => game.act(action)
    :walk(side) => go(edit game, side, 5)
    :wait => wait(edit game, 2s)
  }
}

// The columns of the screen that a gauge takes up in this row.
fn gauge_columns(row: Str) -> List<Int> {
  chars = row.char_list()
  List.filled_by(chars.size, column => column).filter(column => chars[column] is '█' | '░')
}

test "the Dizzy gauge isn't right under the Tanks gauge" {
  var driver = Driver.playing(1, 3)
  screen = driver.screen()
  expect gauge_columns(screen.lines()[0]) != gauge_columns(screen.lines()[1])
}

test "both gauges are whole and apart, whatever the readings beside them" (
  steps: [Step; 24],
  has_storm: Bool,
) {
  var driver = Driver.resume(if has_storm { small_storm() } else { small_game() })
  for step in steps {
    take_step(edit driver.app.game, step)
    screen = driver.screen()
    (tanks, dizzy) = (gauge_columns(screen.lines()[0]), gauge_columns(screen.lines()[1]))
    expect tanks.size == 10 and dizzy.size == 10
    expect tanks.all(above => dizzy.all(below => (above - below).abs() > 1))
  }
}

test "the help explains a patch's mark and the floor's tints, and all of it fits" {
  var driver = Driver.new(5, 4_294_967_295)
  screen = driver.screen()
  expect messages.basics_help.lines().all(line => screen.contains(line))
  expect screen.contains("Level 5, seed 4294967295") and screen.contains("Press any key to play")
  expect screen.contains("▓▓ shut hatch") and screen.contains("Gray is a warning, purple makes")
  expect driver.bottom_row()
    == "++ patched hole    Air:    fresh     stuffy     stale     very stale"

  swatches =
    driver.frame().runs()[min_rows - 1].filter(each => each.style.background is :numbered(_))
  expect swatches[1..].map(each => each.style.background)
    == [234, 236, 53, 52].map(number => Color.numbered(u8(number)))
}

const bang = "Bang! A meteor has holed the station."

test "the countdown is rounded up, and leaves the rest of its row whole and still" {
  var driver = Driver.resume(small_storm())
  expect driver.top_row()
    == "Meteors 2, next 45s  Level 1  Tanks ██████████ 100%  Holes left 1  Crackers 16"
  expect driver.wait(1s - tick).contains("Meteors 2, next 45s")
  expect driver.wait(tick).contains("Meteors 2, next 44s")
  expect driver.wait_until(45s - tick).contains("Meteors 2, next 1s   Level 1")
  expect driver.press(each("?", "q")).contains("Meteors 2, next 1s")
}

test "a bang shows for four seconds, even during a patch" {
  var driver = Driver.resume(small_storm())
  _ = driver.press("ddddp")
  _ = driver.wait_until(44s)
  expect driver.press("p").contains("Patching... 8")
  expect driver.wait_until(45s).contains(bang)
  expect driver.wait_until(49s - tick).contains(bang)
  expect driver.wait(tick).contains("Patching... 3")
}

test "newer news takes a bang's place" {
  var driver = Driver.resume(small_storm())
  expect driver.wait_until(46s).contains(bang) and driver.press("d").contains(bang)
  expect driver.press(" ").contains("Crunch.")
}

test "the tanks can run out between meteors, with no hole to mark" {
  var driver = Driver.resume(small_storm(reserve_cells: 1))
  _ = driver.press("dddddddhwww")
  _ = driver.wait_until(10s)
  _ = driver.press("p")
  expect driver.wait_until(14s).contains("Holes left 0")

  // The lab has lost more air than the tanks hold.
  _ = driver.press("sssh")
  screen = driver.wait_until(20s)
  expect screen.contains(
    "The tanks are empty, and the storm isn't over. Enter: try another station"
  )
  expect not screen.contains("!!")
}

test "left alone, a storm strikes at 0:45 and 1:30 of play, and ends with three holes marked" {
  var driver = Driver.playing(6, 1)
  expect driver.screen().contains("Meteors 2, next 45s")
    and driver.top_row().contains("Holes left 1")
  _ = driver.wait_until(20s)
  _ = driver.press("?")
  _ = driver.wait(60s)
  expect driver.press("\r").contains("Meteors 2, next 25s")
  expect driver.wait(25s - tick).contains("Holes left 1")
  expect driver.wait(tick).contains("Holes left 2")
    and driver.top_row().contains("Meteors 1, next 45s")
  expect driver.wait_until(90s - tick).contains("Holes left 2")
  expect driver.wait(tick).contains("Holes left 3") and not driver.screen().contains("Meteors")
  expect not driver.wait_until(180s).contains("The tanks are empty")
  expect driver.wait_until(300s).contains("The tanks are empty")
  expect driver.screen().replace("!! marks", "").count("!!") == 3
}

test "a storm is only won once its last meteor's hole is mended" {
  var driver = Driver.playing(6, 1)
  expect driver.mend_at(30s).contains("Holes left 0")
  expect driver.press("\r").contains("Meteors 2, next 5s   Level 6")
  expect driver.wait_until(35s - tick).contains("Holes left 0")
  expect driver.wait(tick).contains(bang)
  expect driver.mend_at(77s).contains("Meteors 1, next 3s")
  expect driver.wait_until(80s - tick).contains("Holes left 0")
  expect driver.wait(tick).contains(bang)
  expect driver.mend_at(100s).contains("Airtight in 1:40")
  expect driver.press("\r").contains("Meteors 3, next 45s  Level 7")
}

test "a meteor strikes during a faint, and M does nothing until she wakes" {
  var driver = Driver.playing(6, 1)

  // If the fans stop just then, she faints at 1:25.
  _ = driver.wait_until(29s - tick * 13)
  _ = driver.press("m")
  expect not driver.wait_until(85s - tick).contains("You've fainted")
  expect driver.wait(tick).contains("starts the fans... 15")
  expect driver.wait_until(90s).contains(bang) and driver.press("m").contains(bang)
  expect driver.wait_until(94s - tick).contains(bang)
  expect driver.wait(tick).contains("starts the fans... 6")
  _ = driver.wait_until(100s - tick)
  expect driver.press("m").contains("TANKS: open, fan on") and not driver.is_lit("M all")
  expect driver.wait(tick).contains("You come to")
    and driver.press("m").contains("TANKS: open, fan off")
}

test "Tab turns the help to a page on meteors, M and drafts, which fits and stops the clock too" {
  var driver = Driver.new(8, 4_294_967_295)
  expect driver.screen().contains("Tab for meteors and drafts, or Q to quit.")
  screen = driver.press("\t")
  expect messages.storm_help.lines().all(line => screen.contains(line))
  expect screen.contains("Level 8, seed 4294967295") and screen.contains("or Q to quit.")
  expect driver.wait(tick * 5) == screen and driver.app.game.ticks == 0
  expect driver.press("\t").contains("Stop or start all the fans, from anywhere in TANKS.")
  expect driver.press("\tm").contains("TANKS: open, fan on")
}

test "the help opens by itself only when a win leads to level 6" {
  (level, is_won) = (each(4..=6), each(true, false))
  var driver = Driver.playing(level)
  if is_won { driver.win() } else { driver.lose() }
  is_help = level == 5 and is_won
  expect driver.press("\r").contains("meteor storm") == is_help
  _ = driver.wait(tick * 5)
  expect driver.app.game.ticks == if is_help { 0 } else { 5 }
}

// The closing page's lines from its table's head to its count of losses, with single spaces.
fn Driver.summary(edit self) -> List<Text> {
  lines =
    @screen().lines().filter(line => not line.is_blank()).map(line => line.words().list().join(" "))
  lines[2..lines.size - 1]
}

const table_head = "Level Seed Time Tanks left Crackers left Misses"

test "the closing page lists this run's wins as they ended, and counts its losses" {
  var driver = Driver.playing(7, 10)
  expect driver.wait_until(300s).contains("The tanks are empty")

  _ = driver.press("\r  ")
  for time in [20s, 45s, 70s, 95s] { _ = driver.mend_at(time) }
  first_tanks = driver.app.game.tanks_percent()
  expect driver.top_row().contains(" {first_tanks}%  Holes left 0  Crackers 14")

  _ = driver.press("\r ")
  _ = driver.mend_at(20s)
  _ = driver.press("p")
  _ = driver.wait_until(24s)
  for time in [50s, 80s, 110s, 140s] { _ = driver.mend_at(time) }
  last_tanks = driver.app.game.tanks_percent()
  expect driver.top_row().contains(" {last_tanks}%  Holes left 0  Crackers 15")
  expect driver.wait(2s)
    .contains("Airtight in 2:20, with 15 crackers left to eat! Enter: see your run")

  _ = driver.press("\r")
  expect driver.summary() == [
    table_head,
    "7 11 1:35 {first_tanks}% 14 0",
    "8 12 2:20 {last_tanks}% 15 1",
    "1 station lost.",
  ]
}

test "N on the closing page starts a fresh run, which keeps nothing of the last" {
  var driver = Driver.playing(8, 4_294_967_286)
  driver.lose()
  _ = driver.press("\r")
  driver.win()
  expect driver.press("\rn").contains("Level 1  Tanks ██████████ 100%")

  var expected: List<Text> = [table_head]
  for level in 1..=8 {
    if level == 6 { _ = driver.press("\r") }
    driver.win()
    _ = driver.press("\r")
    expected.push("{level} {4_294_967_287 + level} 0:10 98% 16 0")
  }

  expect driver.summary() == expected + ["0 stations lost."]
}

test "on the closing page Q quits at once, and other keys do nothing" {
  var driver = Driver.playing(8, 1)
  driver.win()
  closing = driver.press("\r")
  expect closing.contains("Press N for a fresh run from level 1, or Q to quit.")
  for key in ["\r", "?", "\x1b", "\t", " ", "m", "w"] { expect driver.press(key) == closing }
  expect not driver.session.has_quit()
  _ = driver.press("q")
  expect driver.session.has_quit()
}

const cleared = "A whiff of fresh air clears your head."
const empty_gauge = "Dizzy ░░░░░░░░░░"

test "play starts with 3 whiffs and O unlit, and O only says that she isn't dizzy" {
  var driver = Driver.playing(1, 3)
  expect not driver.is_lit("O whiff 3")
  expect driver.press("o").contains("You aren't dizzy")
  expect not driver.is_lit("O whiff 3")
  expect driver.app.game.air.reserve == 150 * full_cell
}

test "O is lit while she's dizzy, and empties the gauge until no whiffs are left" {
  var driver = Driver.playing(1, 3)
  _ = driver.press("m")
  expect not driver.wait_until(55s).contains(empty_gauge)
  for left in [3, 2, 1] {
    expect driver.is_lit("O whiff {left}")
    screen = driver.press(if left == 2 { "O" } else { "o" })
    expect screen.contains(cleared) and screen.contains(empty_gauge)
    expect not driver.is_lit("O whiff {left - 1}")

    // She isn't dizzy, and may have none left, but O doesn't say so yet.
    expect driver.press("o") == screen
    waiting = driver.wait(2s - tick)
    expect driver.press("o") == waiting
    _ = driver.wait(tick)
  }

  expect not driver.is_lit("O whiff 0")
  expect driver.press("o").contains("You have no whiffs left.")
}

test "O is unlit and does nothing during a patch or a faint" {
  var driver = Driver.playing(1, 3)
  _ = driver.press("m")
  _ = driver.wait_until(55s)
  patching = driver.press("dddddwp")
  expect patching.contains("Patching... 4") and driver.press("o") == patching
  _ = driver.wait_until(59s - tick)
  expect driver.press("o").contains("Patching... 1")
  expect not driver.is_lit("O whiff 3")
  _ = driver.wait_until(59s)
  expect driver.is_lit("O whiff 3")

  while driver.app.game.activity is :free { driver.app.game.tick() }
  fainted = driver.screen()
  expect fainted.contains("You've fainted") and driver.press("o") == fainted
  expect not driver.is_lit("O whiff 3")
}

test "O is unlit and says why when the tanks are too low" {
  var game = small_game(reserve_cells: 12)
  game.act(:work_master_switch)
  while game.air.reserve > game.full_tanks / 100 { game.tick() }
  var driver = Driver.resume(game)
  expect not driver.is_lit("O whiff 3")
  expect driver.press("o").contains("The tanks are too low for a whiff.")
}

test "O looks and answers the same in a sealed module, whether it's sound or leaks" {
  var driver = Driver.resume(small_game())
  _ = driver.press(each("dddh", "dddddddh"))
  _ = driver.wait_until(35s)
  expect not driver.is_lit("O whiff 3")
  expect driver.press("o").contains("A whiff can't get into a sealed module. Open a hatch first.")
  _ = driver.press("h")
  expect driver.is_lit("O whiff 3")
}

test "at the quit prompt O is unlit, and only goes back to the game" {
  var driver = Driver.playing(1, 3)
  _ = driver.press("m")
  _ = driver.wait_until(55s)
  _ = driver.press("q")
  expect not driver.is_lit("O whiff 3")
  _ = driver.press("o")
  expect driver.is_lit("O whiff 3")
}

test "each station starts with 3 whiffs, however many she took on the last" {
  var driver = Driver.playing(1, 3)
  _ = driver.press("m")
  for time in [55s, 70s] {
    _ = driver.wait_until(time)
    expect driver.press("o").contains(cleared)
  }

  _ = driver.press("m")
  _ = driver.mend_at(85s)
  expect driver.mend_at(100s).contains("Airtight") and not driver.is_lit("O whiff 1")
  expect driver.press("\r").contains("Level 2") and not driver.is_lit("O whiff 3")
  expect driver.wait_until(240s).contains("The tanks are empty")
  expect driver.press("\r").contains("100%  Holes") and not driver.is_lit("O whiff 3")
}

test "the help explains O, and the closing page leaves it out" {
  var driver = Driver.new(8, 1)
  help = driver.screen()
  expect help.contains("O                Clear a dizzy head with a whiff of air: 1% of full tanks.")
  expect help.contains("You get 3 a station. It won't work in a sealed module.")
  expect driver.press("\t").contains("If you get dizzy on the way, press O.")
  _ = driver.press("\r")
  driver.win()
  closing = driver.press("\r")
  expect closing.contains("The storm has passed") and not closing.contains("whiff")
}

// Presses five keys a second, and waits for any patch to be done.
fn Driver.type_steadily(edit self, keys: Str) -> Text {
  for key in keys.chars {
    _ = @press("{key}")
    _ = @wait(200ms)
  }

  wait_until_free(edit @app.game)
  @screen()
}

// She has one hole left to mend, and is dizzy at the tanks' outlet as they first read this much.
fn Driver.dizzy_at_outlet(tanks_percent: Int) -> Driver {
  var driver = Driver.playing(1, 3)
  _ = driver.press("dddddddddwwp")
  _ = driver.wait_until(4s)
  _ = driver.press("ssaaaass")
  driver.wait_until_tanks_read(9)
  _ = driver.press("m")
  driver.wait_until_tanks_read(tanks_percent)
  driver
}

const way_to_last_hole = "wwddddssdddddp"

test "with Tanks at 2%, O is refused, and she can still win" {
  var driver = Driver.dizzy_at_outlet(tanks_percent: 2)
  expect not driver.is_lit("O whiff 3")
  expect driver.press("o").contains("The tanks are too low for a whiff.")
  expect not driver.is_lit("O whiff 3")
  expect driver.type_steadily(way_to_last_hole).contains("Airtight")
}

test "with Tanks at 3%, a whiff at the outlet leaves 2%, and she can still win" {
  var driver = Driver.dizzy_at_outlet(tanks_percent: 3)
  expect driver.press("o").contains(cleared)
  expect driver.wait(1s).contains("   2%  Holes left 1")
  expect driver.type_steadily(way_to_last_hole).contains("Airtight")
}

test "holding O takes one whiff, and no more until two seconds of play have passed" {
  var driver = Driver.playing(1, 3)
  _ = driver.press("m")
  _ = driver.wait_until(55s)
  _ = driver.press("o")
  for _ in 1..ticks_in(2s) {
    _ = driver.wait(tick)
    expect driver.press("o").contains(cleared) and not driver.is_lit("O whiff 2")
  }

  _ = driver.press("?")
  _ = driver.wait(10s)
  _ = driver.press("\r")
  expect not driver.is_lit("O whiff 2")

  _ = driver.wait(tick)
  expect driver.app.game.ticks == ticks_in(57s)
  expect driver.is_lit("O whiff 2")
  expect driver.press("o").contains(empty_gauge) and not driver.is_lit("O whiff 1")
}

test "the wait after a whiff doesn't carry over to a new station" {
  var driver = Driver.resume(small_game(reserve_cells: 4))
  _ = driver.press("mdddddddh")
  _ = driver.wait_until(35s)

  // The lab has lost more air than the tanks hold.
  expect driver.press("ho").contains(cleared)
  expect driver.wait(2s - tick).contains("The tanks are empty")
  expect driver.press("\ro").contains("You aren't dizzy")
}

const asks_to_quit = "Paused. Press Q again to quit, or any other key to go on."

// Expects the usual quit prompt, and tries both answers.
fn Driver.expect_quit_prompt(edit self) {
  ticks = @app.game.ticks
  screen = @wait(tick * 5)
  expect not @session.has_quit() and @app.game.ticks == ticks
  expect screen.contains(asks_to_quit) and screen.contains("Holes left")
  if each(true, false) {
    _ = @press("q")
    expect @session.has_quit()
  } else {
    expect not @press("x").contains(asks_to_quit)
    _ = @wait(tick * 5)
    expect not @session.has_quit() and @app.game.ticks == ticks + 5
  }
}

test "Q asks first on either page of the help, and so does Alt-Q" {
  var driver = Driver.playing(1, 3)
  _ = driver.press("dd")
  _ = driver.press(each("?q", "?\tQ", "\x1bq"))
  driver.expect_quit_prompt()
}

test "Q asks first in the help that opens on reaching level 6" {
  var driver = Driver.playing(5, 3)
  driver.win()
  expect driver.press("\r").contains("meteor storm")
  _ = driver.press("q")
  driver.expect_quit_prompt()
}

test "Q asks first on a small screen, and another key withdraws the question" {
  var driver = Driver.playing(1, 3)
  _ = driver.press("dd")
  usual = driver.resize(79, 24)
  expect driver.press("q").trim() == asks_to_quit and not driver.session.has_quit()
  expect driver.press(each("x", "\r", "\t", "\x1b[A", "\x1b[1;5A", "\x18")) == usual
  expect driver.press("Q").trim() == asks_to_quit and not driver.session.has_quit()
  _ = driver.press("q")
  expect driver.session.has_quit()
}

test "a question that's withdrawn on a small screen leaves the game or the help as it was" {
  var driver = Driver.new(1, 3)
  before = driver.press(each("\rdd", "\r?", "\r?\t"))
  _ = driver.resize(79, 24)
  _ = driver.press("qx")
  expect driver.resize(80, 24) == before
}

test "a question that's asked on a small screen still stands when it grows" {
  var driver = Driver.new(1, 3)
  _ = driver.press(each("\rdd", "\r?"))
  _ = driver.resize(79, 24)
  _ = driver.press("q")
  _ = driver.resize(80, 24)
  driver.expect_quit_prompt()
}

table Input | keys: Str {
  q         | "q"
  capital_q | "Q"
  alt_q     | "\x1bq"
  enter     | "\r"
  escape    | "\x1b"
  help      | "?"
  tab       | "\t"
  n         | "n"
  x         | "x"
}

type Turn = press(Input) | resize | win | lose

fn Driver.take_turn(edit self, turn: Turn) {
  is_running = @app.mode is :playing and @app.game.outcome() is none
  match turn {
    :press(input) => _ = @press(input.keys)
    :resize => _ = @resize(if @is_small() { 80 } else { 79 }, 24)
    :win | :lose if not is_running or @is_small() => {}
    :win => @win()
    :lose => @lose()
  }
}

fn Driver.is_small(edit self) -> Bool { @screen().starts_with("Paused.") }

test "whatever came before, a key quits just if it's a Q that was asked for or can lose no game" (
  level: Level,
  turns: [Turn; 16],
) {
  var driver = Driver.new(level), has_seen_game = false
  for turn in turns {
    screen = driver.screen()
    if screen.contains("Holes left") { has_seen_game = true }
    is_under_way = has_seen_game and driver.app.game.outcome() is none
    for input in Input.all {
      var trial = copy driver
      shown = trial.press(input.keys)
      match input {
        :q | :capital_q => {
          expect trial.session.has_quit() == (screen.contains(asks_to_quit) or not is_under_way)
          expect trial.session.has_quit() or shown.contains(asks_to_quit)
        }
        :alt_q => if is_under_way {
          expect not trial.session.has_quit() and shown.contains(asks_to_quit)
        }
        else => expect not trial.session.has_quit() and not shown.contains(asks_to_quit)
      }
    }

    var next = copy driver
    next.take_turn(turn)
    if not next.session.has_quit() { driver = next }
  }
}

test "five quick Enters after the last win leave the closing page up, and N starts a fresh run" {
  var driver = Driver.playing(8, 207)
  for time in [20s, 45s, 70s, 95s, 120s] { _ = driver.mend_at(time) }
  tanks = driver.app.game.tanks_percent()
  for _ in 0..5 {
    _ = driver.press("\r")
    expect driver.wait(tick).contains("The storm has passed")
  }

  expect driver.summary() == [table_head, "8 207 2:00 {tanks}% 16 0", "0 stations lost."]
  expect driver.screen().contains("Press N for a fresh run from level 1, or Q to quit.")
  expect driver.press(each("n", "N")).contains("Level 1  Tanks ██████████ 100%")
  expect driver.press("?").contains("Level 1, seed 208")
  expect driver.press("q").contains(asks_to_quit)
}

// Each entry that can light up, and the keys that it stands for.
table Light | label: Str      | keys: Str {
  move      | "Arrows move"   | "wasd"
  crumble   | "Space crumble" | " "
  fan       | "F fan"         | "F"
  all_fans  | "M all"         | "M"
  hatch     | "H hatch"       | "H"
  patch     | "P patch"       | "P"
  whiff     | "O whiff"       | "o"
  help      | "? help"        | "?"
  quit      | "Q quit"        | "Q"
}

test "at the quit prompt only Q is lit, and H only goes back to the game" {
  var driver = Driver.playing(1, 3)
  _ = driver.press("dddddq")
  expect Light.all.filter(light => driver.is_lit(light.label)) == [Light.quit]
  expect driver.press("h").contains("TANKS: open")
  expect Light.all.filter(light => driver.is_lit(light.label))
    == [Light.move, :crumble, :all_fans, :hatch, :help, :quit]
}

// Whether a key leaves anything different from `idle`, which is what X, a key with no job, left.
// The news is left out, since a refusal is news too.
fn Driver.has_job(self, key: Char, idle: App) -> Bool {
  var pressed = copy self
  _ = pressed.press("{key}")
  (after, usual) = (pressed.app.game, idle.game)
  pressed.session.has_quit()
    or pressed.app.mode != idle.mode
    or (after.mechanic, after.activity) != (usual.mechanic, usual.activity)
    or (after.crackers, after.whiffs_left()) != (usual.crackers, usual.whiffs_left())
    or after.station != usual.station
}

fn Driver.expect_true_lights(edit self) {
  var idle = copy self
  _ = idle.press("x")
  for light in Light.all {
    expect @is_lit(light.label) == light.keys.chars.any(key => @has_job(key, idle.app))
  }

  expect @screen().lines()[1].ends_with("O whiff {@app.game.whiffs_left()}")
}

// Those with small tanks are about to be lost.
table Start              | reserve_cells: Size | has_storm: Bool | is_dizzy: Bool {
  fresh                  | 100                 | false           | false
  short_of_air           | 2                   | false           | false
  dizzy                  | 100                 | false           | true
  dizzy_and_short_of_air | 11                  | false           | true
  dizzy_in_storm         | 100                 | true            | true
}

fn Start.driver(self) -> Driver {
  game = if @has_storm { small_storm(@reserve_cells) } else { small_game(@reserve_cells) }
  var driver = Driver.resume(game)
  if @is_dizzy {
    _ = driver.press("mddd")
    _ = driver.wait_until(40s)
  }

  driver
}

test "in play or at the quit prompt, a key is lit just when pressing it does its job" (
  start: Start,
  steps: [Step; 24],
) {
  set_time_limit(120s)
  var driver = start.driver()
  driver.expect_true_lights()
  for step in steps {
    take_step(edit driver.app.game, step)
    driver.expect_true_lights()

    var asked = copy driver
    _ = asked.press("q")
    if not asked.session.has_quit() { asked.expect_true_lights() }
  }
}

test "the Tanks gauge stands still while TANKS is sealed, and the alarm can then empty the tanks" {
  var driver = Driver.playing(1, 3)
  _ = driver.press("ddddd")
  driver.wait_until_tanks_read(15)
  expect driver.press("h").contains("TANKS: sealed")
  while driver.app.game.activity is :free { driver.app.game.tick() }
  expect driver.top_row().contains(" 15%")
  expect driver.wait(2s).contains("The tanks are empty")
}

test "H, F and P say what they did or why they can't, and that shows for four seconds" {
  var driver = Driver.playing(1, 3)
  for (keys, news) in [
    ("h", "There's no hatch within reach."),
    ("f", "There's no fan within reach."),
    ("p", "Move next to a wall to patch it."),
    ("dddddh", "The hatch clangs shut."),
    ("h", "The hatch swings open."),
    ("ddh", "Get out of the hatchway first."),
  ] {
    _ = driver.press(keys)
    expect driver.status_row() == news
  }

  _ = driver.wait(4s - tick)
  expect driver.status_row() == "Get out of the hatchway first."
  _ = driver.wait(tick)
  expect driver.status_row() == ""
}

test "the count of crackers turns red at 2, and at 0 Space is unlit and says why" {
  var driver = Driver.playing(1, 3)
  for (presses, count, color) in [(13, "3", Color.usual), (1, "2", :red), (2, "0", :red)] {
    expect driver.press(" ".repeat(presses)).contains("Crackers {count}")
    expect driver.frame().runs()[0].last()
      == Run { text: count, style: Style { color, bold: true } }
  }

  expect not driver.is_lit("Space")
  _ = driver.press(" ")
  expect driver.status_row() == "The packet is empty."
}

test "a patch names the hole that it mends, and a win counts a last cracker in the singular" {
  var driver = Driver.playing(1, 3)
  _ = driver.press(" ".repeat(15) + "dddddddddwwp")
  _ = driver.wait(4s)
  expect driver.status_row() == "The patch sucks tight over a puncture!"
  _ = driver.press("ssssdddddp")
  _ = driver.wait(4s)
  expect driver.status_row() == "Airtight in 0:08, with 1 cracker left to eat! Enter: next station"
}

test "sealed in with a leak, she's warned of thin air, and is shown as z once she faints" {
  var driver = Driver.playing(1, 3)
  _ = driver.press("dddddddddh")
  expect driver.wait_until(40s).contains("The air here is getting thin.")
  awake = driver.wait_until(70s)
  expect awake.contains("Your head is swimming. Get to fresh air!")
  fainted = driver.wait_until(80s)
  expect fainted.contains("You've fainted!")

  (column, row) = (1 + 2 * driver.app.game.mechanic.x, 2 + driver.app.game.mechanic.y)
  expect awake.lines()[row].char_list()[column] == '@'
  expect fainted.lines()[row].char_list()[column] == 'z'
}

test "the Tanks gauge is cyan at 26%, and red at 24%" {
  var driver = Driver.playing(1, 3)
  for (percent, color) in [(26, Color.cyan), (24, :red)] {
    driver.wait_until_tanks_read(percent)
    expect driver.top_row().contains("Tanks ███░░░░░░░  {percent}%")
    expect driver.frame().runs()[0].has(Run { text: "███░░░░░░░", style: Style { color } })
  }
}

test "on a terminal of 120 by 40, the whole picture moves 20 columns right and 8 rows down" {
  var driver = Driver.playing(1, 3)
  var moved = Frame.new((120, 40))
  moved.put_frame(20, 8, driver.frame())
  _ = driver.resize(120, 40)
  expect driver.frame().runs() == moved.runs()
}

test "N, Tab and Enter do nothing in the middle of a game" {
  var driver = Driver.playing(1, 3)
  screen = driver.press("dd")
  before = copy driver.app.game
  for key in ["n", "\t", "\r"] { expect driver.press(key) == screen }
  after = driver.app.game
  expect after.mechanic == before.mechanic and after.news is none
  expect after.station == before.station and driver.app.mode is :playing
}

test "seed 0 comes after the greatest" {
  var driver = Driver.playing(1, 4_294_967_295)
  expect not driver.wait_until(210s).contains("The tanks are empty")
  expect driver.wait_until(220s).contains("The tanks are empty")
  expect driver.press("\r?").contains("Level 1, seed 0")
}
