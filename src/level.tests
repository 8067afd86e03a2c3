import /test/controls { follow, routes, tick, wait, wait_until }
import /test/player { go_near, play, set_stillness, watch }
import ./breathing
import ./game { ticks_per_second }
import ./grid
import ./rig { air_in }
import ./station { Station }

test "every level can be won by following the crumbs" {
  set_time_limit(120s)
  expect play(each(1..=last), each(0..6)).outcome() == :won
}

test "a station from any seed can be won with its one packet" (level: Level, seed: u32) {
  set_time_limit(120s)
  expect play(level, seed).outcome() == :won
}

test "a game can still be won after fainting" { expect play(4, 157).outcome() == :won }

test "a storm can be won when its draft is too long to follow without fainting" {
  (level, seed) = each((7, 75), (8, 22))
  expect play(level, seed).outcome() == :won
}

test "she goes to a hole that she saw just as she fainted" { expect play(6, 302).misses == 0 }

test "a module whose crumbs have all gone isn't taken for a sound one" {
  expect play(1, each(59, 119)).outcome() == :won
}

test "before the storm, a player who does nothing loses after about three minutes" {
  set_time_limit(120s)
  var game = start(each(1..=5), 1)
  wait(edit game, 240s)
  expect game.outcome() == :lost and game.ticks > 160 * ticks_per_second and game.dizziness == 0
}

type StormLevel = Int where 6 <= it <= 8

test "in a storm, a player who does nothing loses in three to five minutes" (
  level: StormLevel,
  seed: u32,
) {
  set_time_limit(120s)
  var game = start(level, seed)
  wait(edit game, 300s)
  expect game.outcome() == :lost and game.ticks >= 180 * ticks_per_second and game.dizziness == 0
}

test "each level has its own number of modules, holes and meteors" {
  level = each(1..=last)
  made = start(level, 1).station
  sizes = [(3, 2, 0), (4, 3, 0), (5, 3, 0), (6, 4, 0), (8, 5, 0), (4, 1, 2), (6, 1, 3), (8, 2, 3)]
  expect (made.layout.modules.size, made.leaks.size, made.meteors.size) == sizes[level - 1]
}

test "where meteors strike doesn't depend on what she does" {
  level = each(6..=8)
  var idle = start(level, 1)
  while not idle.station.meteors.is_empty() { idle.tick() }
  expect Set.of(play(level, 1).station.patched) == Set.of(idle.station.leaks)
}

test "a sealed module keeps its air until a meteor holes it, and then its crumbs find the hole" {
  var game = start(7, each(1, 2))
  hole = game.station.meteors[0].panel.spot
  :floor(id) = game.station.layout.tile(hole) else panic("a hole is beside a floor")

  // If she sealed herself in much sooner, she'd faint before the crumbs got there.
  wait_until(edit game, 26s)
  set_stillness(edit game, id, true)
  sealed_in = air_in(game.station, game.air, id)
  wait(edit game, 3s)
  game.act(:crumble)
  wait_until(edit game, 42s)
  hanging = game.crumbs
  while game.ticks < 45 * ticks_per_second {
    game.tick()
    expect air_in(game.station, game.air, id) == sealed_in and game.crumbs == hanging
  }

  game.tick()
  expect air_in(game.station, game.air, id) < sealed_in
  for _ in 0..10 { expect watch(edit game, id) == hole }
}

test "a patch that's done before the strike misses, and prevents nothing" {
  var game = start(6, 1)
  meteor = game.station.meteors[0]
  go_near(edit game, meteor.panel.spot)
  wait_until(edit game, 40s)
  wait(edit game, each(0s, 1s - tick))
  game.act(:patch)
  wait(edit game, 4s)
  expect game.misses == 1 and game.station.leaks.size == 1
  wait_until(edit game, 45s)
  expect game.station.leaks.has(meteor) and game.patch_seconds() == 8
}

test "a patch that's done at the very moment of the strike mends its hole" {
  var game = start(6, 1)
  meteor = game.station.meteors[0]
  go_near(edit game, meteor.panel.spot)
  wait_until(edit game, 41s)
  game.act(:patch)
  wait_until(edit game, 45s)
  expect game.misses == 0 and game.station.leaks.size == 1 and game.station.patched == [meteor]
}

// The tanks outlast the test, and there's only the smallest hole left to draw in their fresh air.
fn nearly_mended(level: Level, seed: Int) -> Game {
  made = start(level, seed).station
  Game.new(Station.new(made.layout, made.leaks.last_items(1)), 1000 * full_cell, random.new(1))
}

// Goes to the handrail with the worst air, and expects the air to be good everywhere as she waits.
fn wait_in_worst_air(edit game: Game, seconds: Int) {
  worst = routes(game).entry_list().max_by(entry => game.air.stale[entry.key.cell()])
  follow(edit game, (worst else panic("she's on a handrail")).value)
  for _ in 0..seconds {
    wait(edit game, 1s)
    expect game.dizziness == 0 and game.outcome() is none
    for cell in 0..grid.cell_count { expect not breathing.sample(game.air, cell).is_stale() }
  }
}

test "with every hatch open and every fan running, no air goes stale, wherever she waits" (
  level: Level,
  seed: u32,
) {
  set_time_limit(120s)
  var game = nearly_mended(level, seed)
  for _ in 0..3 { wait_in_worst_air(edit game, 40) }
}

test "nor does it in ten minutes, on the worst aired stations that are known" {
  set_time_limit(120s)
  (level, seed) = each((1, 10), (1, 691), (2, 64))
  var game = nearly_mended(level, seed)
  for _ in 0..10 { wait_in_worst_air(edit game, 60) }
}
