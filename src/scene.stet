// Draws the station, with two characters for each cell and a braille dot for each crumb.
import extra/tui { Color, Frame, Style }
import ./breathing
import ./crumb { Crumb }
import ./game { Game }
import ./grid { Spot }
import ./layout { Layout }
import ./nameplate
import ./station { Hole }

pub const width = 2 * grid.columns
pub const height = grid.rows

const steel = Color.numbered(60)
const backdrop = Color.numbered(16)
const wall_style = Style { color: steel, background: steel }

// This is cyan with 16 colors. Gray would fade on stale air, and white would hide the yellow
// crumbs.
const rail_color = Color.numbered(37)

pub table Symbol | glyph: Str | color: u8 | background: u8 {
  fan            | "//"       | 16        | 45
  stopped_fan    | "><"       | 45        | 23
  vent           | "≡≡"       | 16        | 110
  tank           | "O2"       | 231       | 26
  open_hatch     | "[]"       | 114       | 234
  shut_hatch     | "▓▓"       | 203       | 52
  patched_hole   | "++"       | 16        | 114
  hole           | "!!"       | 231       | 196
}

pub fn Symbol.style(self) -> Style {
  Style { color: :numbered(@color), background: :numbered(@background), bold: true }
}

// No tint of the floor may be near yellow, which would hide the crumbs on a terminal with 16
// colors.
pub table Tint | color: u8 {
  fresh        | 234
  stuffy       | 236
  stale        | 53
  very_stale   | 52
}

// The floor turns gray this many thousandths below the safe staleness. Still air takes about 13
// seconds to get that much staler by itself, which gives her some warning.
const warning_margin = 8

// It turns red over this many thousandths above, where a clear head faints in under 25 seconds.
const very_stale_excess = 20

pub const mechanic_style = Style { color: :numbered(16), background: :numbered(213), bold: true }

const fan_blades = ["//", "--", `\\`, "||"]

pub fn draw(edit frame: Frame, game: Game) {
  for spot in grid.whole.spots() { draw_tile(edit frame, game, spot) }
  draw_fittings(edit frame, game)
  for (column, row), dots in braille_dots(game.crumbs) {
    background = haze(game, Spot { x: column / 2, y: row })
    glyph = Char.of(0x2800 + u32(dots)) else panic("braille has a character for each byte")
    frame.put(column, row, "{glyph}", Style { color: :numbered(222), background, bold: true })
  }

  draw_names(edit frame, game)
  put(
    edit frame,
    game.mechanic,
    if game.activity is :fainted(_) { "z" } else { "@" },
    mechanic_style,
  )
}

fn put(edit frame: Frame, spot: Spot, text: Str, style: Style) {
  frame.put(2 * spot.x, spot.y, text, style)
}

fn put_symbol(edit frame: Frame, spot: Spot, symbol: Symbol) {
  put(edit frame, spot, symbol.glyph, symbol.style())
}

fn draw_tile(edit frame: Frame, game: Game, spot: Spot) {
  match game.station.layout.tile(spot) {
    :space =>
      put(edit frame, spot, sky(spot), Style { color: :numbered(239), background: backdrop })
    :hull => put(edit frame, spot, "██", wall_style)
    :hatchway(id) =>
      put_symbol(edit frame, spot, if game.station.is_shut(id) { :shut_hatch } else { :open_hatch })
    :floor(_) => {
      style = Style { color: rail_color, background: haze(game, spot) }
      put(edit frame, spot, rail(game.station.layout, spot), style)
    }
  }
}

// Scatters a few stars.
fn sky(spot: Spot) -> Str {
  if (spot.x * spot.x * 7 + spot.y * spot.y * 3 + spot.x * spot.y) % 19 == 4 { " ." } else { "  " }
}

// Stale air tints the floor, starting a little before it does harm.
fn haze(game: Game, spot: Spot) -> Color {
  excess = breathing.sample(game.air, spot.cell()).staleness - breathing.safe_staleness
  tint: Tint = if excess > very_stale_excess {
    :very_stale
  } else if excess > 0 {
    :stale
  } else if excess > -warning_margin {
    :stuffy
  } else {
    :fresh
  }

  :numbered(tint.color)
}

fn rail(plan: Layout, spot: Spot) -> Str {
  if not plan.has_rail(spot) { return "  " }
  rail_glyph(
    plan.has_rail(spot.next(:north)),
    plan.has_rail(spot.next(:east)),
    plan.has_rail(spot.next(:south)),
    plan.has_rail(spot.next(:west)),
  )
}

table rail_glyph(north: Bool, east: Bool, south: Bool, west: Bool) -> Str {
  true  | true  | true  | true  => "┼─"
  true  | true  | true  | false => "├─"
  true  | false | true  | true  => "┤ "
  true  | true  | false | true  => "┴─"
  false | true  | true  | true  => "┬─"
  true  | true  | false | false => "╰─"
  true  | false | false | true  => "╯ "
  false | true  | true  | false => "╭─"
  false | false | true  | true  => "╮ "
  false | true  | false | _     => "──"
  false | false | false | true  => "─ "
  _     | false | _     | false => "│ "
}

fn draw_fittings(edit frame: Frame, game: Game) {
  station = game.station
  for id, room in station.layout.modules {
    put_symbol(edit frame, room.vent.wall(), :vent)
    if station.is_fan_on(id) {
      put(edit frame, room.fan.wall(), fan_blades[game.ticks / 3 % 4], Symbol.fan.style())
    } else {
      put_symbol(edit frame, room.fan.wall(), :stopped_fan)
    }
  }

  put_symbol(edit frame, station.layout.tank_outlet.wall(), :tank)
  for hole in station.patched { put_symbol(edit frame, hole.panel.wall(), :patched_hole) }
  for hole in marked_holes(game) { put_symbol(edit frame, hole.panel.wall(), :hole) }
}

fn marked_holes(game: Game) -> List<Hole> {
  if game.outcome() == :lost { game.station.leaks } else { [] }
}

fn draw_names(edit frame: Frame, game: Game) {
  plan = game.station.layout
  fittings = plan.modules.flat_map(room => [room.fan, room.vent]) + [plan.tank_outlet]
  holes = (game.station.patched + marked_holes(game)).map(hole => hole.panel)
  marks = (fittings + holes).map(panel => panel.wall())
  for room in plan.modules {
    place = nameplate.place(plan, room, marks)
    if place.has_ends {
      frame.put(place.column - 1, place.row, "█".repeat(room.name.size + 2), wall_style)
    }

    frame.put(place.column, place.row, room.name, Style {
      color: :numbered(253),
      background: steel,
    })
  }
}

// A braille character's bits, by row and column.
const dot_bits: [[u8; 2]; 4] = [[0x01, 0x08], [0x02, 0x10], [0x04, 0x20], [0x40, 0x80]]

// The dots to show at each column and row of the screen. A cell is four dots by four.
fn braille_dots(crumbs: [Crumb]) -> Map<(Int, Int), u8> {
  var dots = Map<(Int, Int), u8>()
  for each in crumbs {
    (x, y) = (each.x * 4 / crumb.scale, each.y * 4 / crumb.scale)
    dots.get_or_insert((x / 2, y / 4), 0) |= dot_bits[y % 4][x % 2]
  }

  dots
}
