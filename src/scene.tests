import random
import /test/controls { go, wait }
import ./air { full_cell }
import ./grid { Area }
import ./level as levels { Level }
import ./samples { at, panel, small_game, small_storm, two_modules }
import ./station { Hole, Station }

fn picture(game: Game) -> Text {
  var frame = Frame.new((38, 9))
  draw(edit frame, game)
  frame.text()
}

fn whole_frame(game: Game) -> Frame {
  var frame = Frame.new((width, height))
  draw(edit frame, game)
  frame
}

fn sealed_in_tanks() -> Game {
  var game = small_game()
  go(edit game, :east, 2)
  game.act(:work_hatch)
  game
}

fn wait_until_stale(edit game: Game) {
  while not breathing.sample(game.air, game.mechanic.cell()).is_stale() { game.tick() }
}

test "a station is drawn with its hole hidden" {
  expect picture(small_game()).trim_end() == """
    ███████TANKS██████  ████████LAB███████
    ██╭───────────╮ ██  ██╭───────────╮ ██
    //│           │ ██  //│           │ ██
    ██│           │ ██████│           │ ██
    ██│     @─────┼───[]──┼──────     │ ██
    ██│           │ ██████│           │ ██
    O2│           │ ██  ██│           │ ██
    ██╰───────────╯ ██  ██╰───────────╯ ██
    ████████████≡≡████  ████████████≡≡████
    """
}

test "a shut hatch, a stopped fan and crumbs can be seen without color" {
  var game = small_game()
  go(edit game, :east, 7)
  game.act(:work_hatch)
  game.act(:work_fan)
  game.act(:crumble)
  expect picture(game).contains("▓▓──@⠄") and picture(game).contains("><")
}

test "a patch is drawn on its hole, and gives away no other" {
  holes = [11, 17].map(x => Hole { panel: panel(x, 1, :north), kind: :crack })
  var station = Station.new(two_modules(), holes)
  _ = station.patch(at(11, 1))
  game = Game.new(station, full_cell, random.new(1))
  expect picture(game).lines()[0] == "███████TANKS██████  ██++████LAB███████"
}

test "no character or color gives away where a hole is" (level: Level, seed: u32) {
  game = levels.start(level, seed)
  sound = Game.new(Station.new(game.station.layout, []), game.full_tanks, random.new(1))
  expect whole_frame(game).runs() == whole_frame(sound).runs()
}

test "a strike changes nothing in the picture" (seed: u32) {
  set_time_limit(120s)
  made = levels.start(6, seed).station
  var struck = Game.new(made, 100 * full_cell, random.new(1))
  var spared = Game.new(Station.new(made.layout, made.leaks), 100 * full_cell, random.new(1))
  while struck.station.leaks == spared.station.leaks {
    struck.tick()
    spared.tick()
  }

  expect whole_frame(struck).runs() == whole_frame(spared).runs()
}

test "a lost game doesn't mark where a meteor would have struck" {
  expect picture(small_storm(reserve_cells: 0)) == picture(small_game(reserve_cells: 0))
}

test "a lost game shows where the hole was" {
  var game = small_game(reserve_cells: 1)
  while game.outcome() is none { game.tick() }
  expect picture(game).contains("██!!████LAB")
}

test "the floor is tinted where the air is stale" {
  var game = sealed_in_tanks()
  expect haze(game, game.mechanic) == :numbered(234)
  wait_until_stale(edit game)
  expect haze(game, game.mechanic) == :numbered(53) and haze(game, at(14, 4)) == :numbered(234)
}

test "crumbs aren't yellow on yellow in stale air, on a terminal with 16 colors" {
  var game = sealed_in_tanks()
  wait_until_stale(edit game)
  game.act(:crumble)
  row = tui.format_runs(whole_frame(game).runs()[game.mechanic.y], :ansi16)
  expect row.contains("⠄") and not row.contains("93;43m")
}

// What a terminal with 16 colors shows.
fn in_16_colors(frame: Frame) -> List<tui.Run> {
  var terminal = tui.Pane.new(width, height, 0)
  _ = terminal.push(frame.runs().map(row => tui.format_runs(row, :ansi16)).join("\r\n"))
  terminal.frame(0).runs().flat_map(row => row)
}

// A bright color has the hue of its dull one, but gray stands out from black.
table hue(color: Color) -> Color {
  :numbered(9)  => :red
  :numbered(10) => :green
  :numbered(11) => :yellow
  :numbered(12) => :blue
  :numbered(13) => :magenta
  :numbered(14) => :cyan
  :numbered(15) => :white
  else          => color
}

test "with 16 colors, nothing that has a shape is in its background's hue, however stale the air" {
  var game = sealed_in_tanks(), tints = Set<Color>()
  while game.activity is :free {
    var shown = copy game
    shown.act(:crumble)
    for run in in_16_colors(whole_frame(shown)) {
      is_solid = run.text.chars.all(each => each is ' ' | '█' | '▓')
      expect is_solid or hue(run.style.color) != hue(run.style.background)
    }

    tints.add(haze(game, game.mechanic))
    wait(edit game, 1s)
  }

  expect tints.size == 4
}

test "crumbs in one character share it" {
  crumbs = [Crumb { x: 0, y: 0 }, Crumb { x: 1024, y: 4095 }, Crumb { x: 2048, y: 4096 }]
  expect braille_dots(crumbs) == Map.of_pairs([((0, 0), u8(0x81)), ((1, 1), u8(0x01))])
}

test "handrails aren't dark gray on stale air" {
  var game = sealed_in_tanks()
  wait_until_stale(edit game)
  row = tui.format_runs(whole_frame(game).runs()[game.mechanic.y], :ansi16)
  expect row.contains(";45m") and not row.contains("90;45m")
}

// A color's red, green and blue, as xterm shows it.
fn rgb(color: Color) -> List<Int> {
  match color {
    :black => [0, 0, 0]
    :red => [205, 0, 0]
    :magenta => [205, 0, 205]
    :cyan => [0, 205, 205]
    :numbered(8) => [127, 127, 127]
    :numbered(11) => [255, 255, 0]
    :numbered(n) if n >= 232 => List.filled(3, 8 + 10 * (Int(n) - 232))
    :numbered(n) if n >= 16 =>
      [36, 6, 1].map(step => [0, 95, 135, 175, 215, 255][(Int(n) - 16) / step % 6])
    else => panic("add {color} to this palette")
  }
}

fn luminance(color: Color) -> F64 {
  linear = rgb(color).map(part => ((F64(part) / 255.0 + 0.055) / 1.055).pow(2.4))
  0.2126 * linear[0] + 0.7152 * linear[1] + 0.0722 * linear[2]
}

// WCAG's ratio, which is under 1 if `light` is the darker. It asks for 4.5 between text and its
// background.
fn contrast(light: Color, dark: Color) -> F64 {
  (luminance(light) + 0.05) / (luminance(dark) + 0.05)
}

test "handrails stand out from every tint, and crumbs from the handrails" {
  (has_256_colors, least_contrast) = each((true, 4.5), (false, 2.0))
  var game = sealed_in_tanks(), tints = Set<Color>()
  while game.activity is :free {
    var shown = copy game
    shown.act(:crumble)
    frame = whole_frame(shown)
    runs = if has_256_colors { frame.runs().flat_map(row => row) } else { in_16_colors(frame) }
    crumbs = runs.first_where(run => run.text.contains("⠄")) else panic("she tossed some")
    for rails in runs.filter(run => run.text.contains("─") or run.text.contains("│")) {
      expect contrast(rails.style.color, rails.style.background) >= least_contrast
      expect contrast(crumbs.style.color, rails.style.color) >= 1.5
      tints.add(rails.style.background)
    }

    wait(edit game, 1s)
  }

  // With 16 colors, the two grays are both black.
  expect tints.size == if has_256_colors { 4 } else { 3 }
}

test "a fan doesn't run into a module's name" {
  expect whole_frame(levels.start(1, 3)).text().contains("█CUPOLA█")
}

// A station after any storm, with its first few holes patched. If the game is lost, the others are
// marked.
fn partly_mended(level: Level, seed: u32, patches: Size, is_lost: Bool) -> Game {
  made = levels.start(level, seed).station
  holes = made.leaks + made.meteors
  var station = Station.new(made.layout, holes)
  for hole in holes.first_items(patches) { _ = station.patch(hole.panel.spot) }
  Game.new(station, if is_lost { 0 } else { full_cell }, random.new(1))
}

// Expects each name to be whole, at its own module and clear of every symbol. Returns how many of
// them are on a floor.
fn check_names(game: Game) -> Int {
  screen = whole_frame(game).runs().map(row => row.flat_map(run => run.text.char_list()))
  var on_floors = 0
  for room in game.station.layout.modules {
    name = room.name.char_list()
    rows = Area { ..room.floor, top: room.floor.top - 1, bottom: room.floor.bottom + 1 }
    places = Area { ..rows, left: max(2 * rows.left - 3, 1), right: 2 * rows.right + 3 }.spots()
    found = places.first_where(place => {
      screen[place.y].slice(place.x, place.x + name.size) == name[..]
    }) else panic("{room.name} isn't whole")

    (left, right) = (found.x - 1, found.x + name.size)
    var around: List<Char> = [screen[found.y][left], screen[found.y][right]]
    is_on_floor = [found.x, right - 1].all(column => room.floor.has(at(column / 2, found.y)))
    if is_on_floor { on_floors += 1 }

    // Six letters are all that fit between the handrails of the narrowest module.
    is_squeezed = is_on_floor and name.size == 6 and room.floor.right - room.floor.left == 4
    expect around == if is_squeezed { ['│', ' '] } else { ['█', '█'] }

    for row in [found.y - 1, found.y + 1] {
      if screen.get(row) is some(line) { around.extend(line[found.x..right]) }
    }

    expect around.all(each => "█ .─│┼├┤┬┴╭╮╰╯@".char_list().has(each))
  }

  on_floors
}

test "each name starts whole, between plain wall" (level: Level, seed: u32) {
  expect check_names(levels.start(level, seed)) == 0
}

test "no patch or marked hole runs into a name" (level: Level, seed: u32, is_lost: Bool) {
  for patches in 0..=5 {
    _ = check_names(partly_mended(level, seed, patches, is_lost))
  }
}

test "a name that's crowded off its walls goes on the floor, and covers no handrail" {
  (seed, line) = each((u32(6), "│ █TANKS█ │"), (u32(20), "│█STORES█ │"), (u32(81), "│GALLEY │"))
  game = partly_mended(5, seed, 0, is_lost: true)
  expect check_names(game) == 1 and whole_frame(game).text().contains(line)
}

test "a name can stick out past a corner" {
  expect whole_frame(levels.start(5, 201)).text().contains(" █TANKS█│ ██≡≡██")
}

test "patching some holes gives away none of the others" (level: Level, seed: u32) {
  for patches in 1..5 {
    game = partly_mended(level, seed, patches, is_lost: false)
    var sound = Station.new(game.station.layout, game.station.patched)
    for hole in game.station.patched { _ = sound.patch(hole.panel.spot) }
    expect whole_frame(game).runs() == whole_frame(Game.new(sound, full_cell, random.new(1))).runs()
  }
}
