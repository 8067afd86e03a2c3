// A methodical player, who presses five keys a second and never looks at where the holes are.
import /src/breathing
import /src/crumb { Crumb }
import /src/game { Game }
import /src/grid { Spot }
import /src/layout { tank_module }
import /src/level as levels { Level }
import ./controls { press, routes, wait, wait_until_free }

// Goes to the spot in a module that's nearest to `goal`.
fn approach(edit game: Game, module_id: Size, goal: Spot) {
  options = routes(game)
    .entry_list()
    .filter(entry => game.station.layout.tile(entry.key) == :floor(module_id))
  best = options.min_by(entry => entry.key.distance(goal)) else return
  for side in best.value { press(edit game, :move(side)) }
}

pub fn set_stillness(edit game: Game, module_id: Size, is_still: Bool) {
  plan = game.station.layout
  approach(edit game, module_id, plan.modules[module_id].fan.spot)
  if game.station.is_fan_on(module_id) == is_still { press(edit game, :work_fan) }
  for id, hatch in plan.hatches {
    if hatch.joins(module_id) and game.station.is_shut(id) != is_still {
      approach(edit game, module_id, hatch.spot)

      // If she fainted on the way, the alarm has opened it.
      if game.station.is_shut(id) != is_still { press(edit game, :work_hatch) }
    }
  }
}

fn crumbs_in(game: Game, module_id: Size) -> List<Crumb> {
  game.crumbs.filter(each => game.station.layout.tile(each.spot()) == :floor(module_id))
}

// Where a crumb was last seen, if any has gone in one tick.
fn vanished_from(before: [Crumb], afloat: [Crumb]) -> Spot? {
  if afloat.size == before.size { return none }
  for index, each in before {
    after = afloat.get(index) else return each.spot()
    if (after.x - each.x).abs() > after.dx.abs() or (after.y - each.y).abs() > after.dy.abs() {
      return each.spot()
    }
  }

  none
}

// Returns where one of a module's crumbs vanishes, or none once they all hang still or the mechanic
// faints.
pub fn watch(edit game: Game, module_id: Size) -> Spot? {
  while game.activity is :free {
    before = crumbs_in(game, module_id)
    game.tick()
    afloat = crumbs_in(game, module_id)
    if afloat == before { return none }
    if vanished_from(before, afloat) is some(spot) { return spot }
  }

  none
}

// Returns false if it was cut short by dizziness.
fn search(edit game: Game, module_id: Size) -> Bool {
  set_stillness(edit game, module_id, true)
  while game.station.is_sealed(module_id) and game.outcome() is none {
    if crumbs_in(game, module_id).is_empty() {
      approach(edit game, module_id, game.station.layout.modules[module_id].hub)
      press(edit game, :crumble)
    }

    wait(edit game, 2s)
    if crumbs_in(game, module_id).is_empty() { continue }
    hole = watch(edit game, module_id) else return game.activity is :free
    if game.dizziness > breathing.max_dizziness / 2 { return false }
    approach(edit game, module_id, hole)
    press(edit game, :patch)
  }

  false
}

fn cross_off_modules(edit game: Game) {
  var cleared = Set<Size>()
  while game.outcome() is none {
    nearest_first = routes(game)
      .keys()
      .filter_map(spot => if game.station.layout.tile(spot) is :floor(id) {
        some(id)
      } else {
        none
      })

    next = nearest_first.first_where(id => not cleared.has(id)) else break
    if search(edit game, next) { cleared.add(next) }
    set_stillness(edit game, next, false)
    recover(edit game)
  }
}

fn recover(edit game: Game) {
  while game.dizziness > 0 and game.outcome() is none { game.tick() }
}

pub fn go_near(edit game: Game, spot: Spot) {
  :floor(module_id) = game.station.layout.tile(spot) else panic("she only aims for a floor")
  approach(edit game, module_id, spot)
}

fn set_all_fans(edit game: Game, are_on: Bool) {
  go_near(edit game, game.station.layout.tank_outlet.spot)
  if game.station.is_fan_on(tank_module) != are_on { press(edit game, :work_master_switch) }
}

// Where crumbs vanished, and how far one that's still afloat has got.
data Findings { holes: List<Spot> = [], trail: Spot }

// She watches until she has found as many holes as the screen counts, or has one and is getting
// dizzy, or has fainted, which starts the fans.
fn watch_draft(edit game: Game) -> Findings {
  var found = Findings { trail: game.mechanic }
  while game.outcome() is none and not game.station.is_fan_on(tank_module) {
    before = copy game.crumbs
    first = before.first() else break
    if game.station.layout.tile(first.spot()) is :floor(_) { found.trail = first.spot() }
    game.tick()
    if vanished_from(before, game.crumbs) is some(spot) { found.holes.push_unique(spot) }
    is_dizzy = game.dizziness > breathing.max_dizziness / 10
    if found.holes.size >= if is_dizzy { 1 } else { game.station.leaks.size } { break }
  }

  found
}

// With every fan stopped and every hatch open, the only draft is from the tanks to the holes.
fn follow_drafts(edit game: Game) {
  outlet = game.station.layout.tank_outlet.spot
  var trail = outlet
  while game.outcome() is none {
    while game.station.leaks.is_empty() and game.outcome() is none { game.tick() }
    set_all_fans(edit game, are_on: false)
    go_near(edit game, trail)
    wait(edit game, 2s)
    press(edit game, :crumble)
    found = watch_draft(edit game)
    wait_until_free(edit game)

    // A long draft can outlast her, and then she picks it up again where she left off.
    trail = if found.holes.is_empty() { found.trail } else { outlet }
    if game.is_switch_in_reach() { set_all_fans(edit game, are_on: true) }
    for hole in found.holes {
      go_near(edit game, hole)
      press(edit game, :patch)
    }

    set_all_fans(edit game, are_on: true)
    recover(edit game)
  }
}

pub fn play(level: Level, seed: Int) -> Game {
  var game = levels.start(level, seed)
  if game.station.meteors.is_empty() {
    cross_off_modules(edit game)
  } else {
    follow_drafts(edit game)
  }

  game
}
