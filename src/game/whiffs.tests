import /test/controls { follow, go, routes, tick, wait, wait_until }
import ../air { full_cell }
import ../level
import ../samples { small_game }

const level_1_whiff = full_cell * 15 / 10

fn with_fans_stopped(number: level.Level, seed: Int) -> Game {
  var game = level.start(number, seed)
  game.act(:work_master_switch)
  game
}

fn Game.wait_until_dizzy(edit self, dizziness: Dizziness = 1) {
  while @dizziness < dizziness {
    expect @outcome() is none
    @tick()
  }
}

// This leaves out the air, her dizziness, her whiffs and the news.
fn Game.is_otherwise_like(self, other: Game) -> Bool {
  (@station, @ticks, @ticks_to_strike) == (other.station, other.ticks, other.ticks_to_strike)
    and (@mechanic, @activity, @misses) == (other.mechanic, other.activity, other.misses)
    and (@crackers, @crumbs) == (other.crackers, other.crumbs)
}

// Expects O to clear her head with this much fresh air from the tanks, and to do nothing else.
fn Game.expect_whiff(edit self, units: Size) {
  before = copy self
  @act(:whiff)
  cell = @mechanic.cell()
  expect @air.reserve == before.air.reserve - units and @air.stale.sum() == before.air.stale.sum()
  expect @air.units.sum() == before.air.units.sum() + units and @latest() == :whiff_taken

  // Her air is as fresh as if the whole whiff had been mixed into it. Rounding can leave a stale
  // unit behind for each cell that shares it.
  mixed = @air.units[cell] * before.air.stale[cell] / (before.air.units[cell] + units)
  expect mixed <= @air.stale[cell] <= mixed + grid.cell_count
  expect @air.units[cell] > before.air.units[cell]
  expect @dizziness == 0
    and @whiffs_left() == before.whiffs_left() - 1
    and @is_otherwise_like(before)
}

fn Game.expect_no_whiff(edit self) {
  before = copy self
  @act(:whiff)
  expect @air.units == before.air.units and @air.stale == before.air.stale
  expect (@air.reserve, @dizziness, @whiffs_left())
    == (before.air.reserve, before.dizziness, before.whiffs_left())
  expect @is_otherwise_like(before)
}

fn Game.expect_refusal(edit self, reason: WhiffRefusal) {
  @expect_no_whiff()
  expect @latest() == :whiff_refused(reason)
}

fn Game.go_anywhere(edit self, edit rng: Rng) {
  follow(
    edit self,
    rng.choice(routes(self).values()) else panic("she can always stay where she is"),
  )
}

// She's just dizzy, on any handrail but a sealed module's. She has worked some hatches and fans,
// and the air may still be rushing about.
fn ready_for_whiff(number: level.Level, seed: Int) -> Game {
  var game = level.start(number, seed), rng = random.new(seed)
  if rng.chance(0.5) { game.act(:work_master_switch) }
  wait(edit game, 2s)
  for _ in 0..rng.below(6) {
    wait(edit game, 1s * rng.below(4))
    game.go_anywhere(edit rng)
    game.act(:work_fan)
    game.station.toggle_hatch(rng.below(game.station.layout.hatches.size))
    if game.current_module() is not some(id) or game.station.is_sealed(id) {
      game.station.ventilate()
    }
  }

  wait(edit game, tick * rng.below(10))
  game.go_anywhere(edit rng)
  if rng.chance(0.3) and routes(game).get(game.station.layout.tank_outlet.spot) is some(route) {
    follow(edit game, route)
  }

  game.dizziness = 1
  game
}

test "a whiff at 0:55 puts off the faint that would come at about 1:05" {
  var game = with_fans_stopped(1, 3)
  wait_until(edit game, 55s)
  var without = copy game
  wait_until(edit without, 70s)
  expect without.activity is :fainted(_)

  game.expect_whiff(level_1_whiff)
  wait_until(edit game, 70s)
  expect game.activity is :free and game.dizziness > 0
  expect game.whiffs_left() == 2 and game.station.stopped_fans.size == 3
}

test "a whiff reaches the module that's farthest from TANKS, and a hatchway" {
  var game = with_fans_stopped(5, 3)
  plan = copy game.station.layout
  farthest =
    routes(game).entry_list().last_where(way => plan.modules.any(room => room.hub == way.key))
  follow(edit game, (farthest else panic("every hatch is open")).value)
  game.wait_until_dizzy()
  game.expect_whiff(full_cell * 21 / 10)
  expect game.current_module() is some(id) and id != tank_module

  nearest = routes(game).entry_list().first_where(way => plan.tile(way.key) is :hatchway(_))
  follow(edit game, (nearest else panic("every module has a hatch")).value)
  wait(edit game, 2s)
  game.wait_until_dizzy()
  game.expect_whiff(full_cell * 21 / 10)
  expect game.current_module() is none and game.whiffs_left() == 1
}

test "a whiff still comes when she has sealed TANKS from outside" {
  var game = with_fans_stopped(1, 3)
  go(edit game, :east, 9)
  game.act(:work_hatch)
  game.wait_until_dizzy()
  expect game.station.is_sealed(tank_module)
  game.expect_whiff(level_1_whiff)
}

test "there's no fourth whiff, even after a faint, and the meteors keep their times" {
  var game = with_fans_stopped(6, 1), presses = 0, strikes = List<Size>()
  while game.latest() != :woke or not game.station.meteors.is_empty() {
    due = game.station.meteors.size
    game.tick()
    expect game.outcome() is none
    if game.station.meteors.size < due { strikes.push(game.ticks) }
    if game.dizziness >= max_dizziness / 2 and presses < 4 {
      presses += 1
      if presses < 4 {
        game.expect_whiff(full_cell * 18 / 10)
      } else {
        game.expect_refusal(:none_left)
      }
    }
  }

  expect presses == 4 and game.whiffs_left() == 0
  expect strikes == [45 * ticks_per_second, 90 * ticks_per_second]
}

test "the tanks have to hold a unit more than two whiffs" {
  var game = with_fans_stopped(1, 3)
  wait_until(edit game, 55s)
  game.drain_tanks_to(2 * level_1_whiff + 1)
  var short = copy game
  short.drain_tanks_to(2 * level_1_whiff)
  short.expect_refusal(:tanks_too_low)

  game.expect_whiff(level_1_whiff)
  expect game.air.reserve == level_1_whiff + 1 and game.outcome() is none
}

test "a sealed module gets no whiff until a hatch opens, whether it's sound or leaks" {
  var game = small_game()
  go(edit game, :east, each(3, 7))
  game.act(:work_hatch)
  game.wait_until_dizzy()
  game.expect_refusal(:sealed_in)
  game.act(:work_hatch)
  game.expect_whiff(full_cell)
}

test "a refused whiff gives the first reason that applies" {
  var game = small_game()
  go(edit game, :east, 2)
  game.act(:work_hatch)
  game.wait_until_dizzy()
  game.expect_refusal(:sealed_in)
  game.drain_tanks_to(1)
  game.expect_refusal(:tanks_too_low)
  game.dizziness = 0
  game.expect_refusal(:not_dizzy)
  game.whiffs_taken = [0, 40, 80]
  game.expect_refusal(:none_left)
}

test "O does nothing once the game is won or lost" {
  var game = small_game()
  game.act(:work_master_switch)
  game.go_to_crack()
  game.wait_until_dizzy(max_dizziness / 10)
  outcome = each(Outcome.all)
  if outcome is :won { game.act(:patch) } else { game.drain_tanks_to(1) }
  wait(edit game, 4s)
  last_news = game.news
  game.expect_no_whiff()
  expect game.outcome() == outcome and game.dizziness > 0 and game.news == last_news
}

test "crumbs still tell the truth if she opens a hatch for a whiff, and shuts it at once" {
  var game = small_game(reserve_cells: 260)
  game.act(:work_master_switch)
  is_leaky = each(false, true)
  go(edit game, :east, if is_leaky { 7 } else { 3 })
  game.act(:work_hatch)
  game.wait_until_dizzy()
  for action in [Action.work_hatch, :whiff, :work_hatch, :crumble] { game.act(action) }
  expect game.whiffs_left() == 2

  wait(edit game, 3s)
  settled = copy game.crumbs
  wait(edit game, 15s)
  if is_leaky {
    expect game.crumbs.is_empty() and game.station.is_sealed(1)
  } else {
    expect game.crumbs == settled and settled.size == crumbs_in_cracker
  }
}

test "a whiff at the outlet at 0:55 costs at most 1.8 cells by 1:00, and keeps her awake" {
  var game = with_fans_stopped(1, 3)
  wait_until(edit game, 54s)
  go(edit game, :east, 5)
  go(edit game, :south, 2)
  wait_until(edit game, 55s)
  var without = copy game
  game.expect_whiff(level_1_whiff)
  while game.ticks < 60 * ticks_per_second {
    game.tick()
    without.tick()
    expect without.air.reserve - game.air.reserve <= full_cell * 18 / 10
  }

  wait_until(edit game, 70s)
  expect game.activity is :free and game.mechanic == game.station.layout.tank_outlet.spot
}

test "wherever she is, a whiff costs the tanks at most 1.2 whiffs for five seconds" (
  number: level.Level,
  seed: u32,
  is_short_of_air: Bool,
) {
  set_time_limit(120s)
  var game = ready_for_whiff(number, seed)
  whiff = game.full_tanks / 100
  if is_short_of_air { game.drain_tanks_to(2 * whiff + 1) }
  var without = copy game
  game.expect_whiff(whiff)
  for _ in 0..5 * ticks_per_second {
    game.tick()
    without.tick()
    expect without.air.reserve - game.air.reserve <= whiff * 12 / 10
  }
}
