// The air in the station and its tanks. airflow.stet moves it in each tick, and what a key may do
// to it is in whiffs.stet.
part of game

spec fn no_air_appears_or_vanishes(before: Game, after: Game) -> Bool {
  after.air.total() == before.air.total()
}

// A whiff is a share of the full tanks, so it keeps its size too.
spec fn tanks_keep_their_size(before: Game, after: Game) -> Bool {
  after.full_tanks == before.full_tanks
}

// A sealed module with no leak keeps exactly what it had.
spec fn sound_sealed_modules_keep_their_air(before: Game, after: Game) -> Bool {
  tight_modules_keep_air(before.station, before.air, after.air)
}

// Any sealed module loses just what its own holes let out. Its air gets no fresher, and only goes
// stale from its own fumes and the mechanic's breath.
spec fn sealed_modules_only_leak_and_go_stale(before: Game, after: Game) -> Bool {
  plan = before.station.layout
  every id: Size {
    breathed = if plan.tile(after.mechanic) == :floor(id) { breathing.breath } else { 0 }
    if before.station.is_sealed(id) {
      only_leaks(plan, id, before.air, after.air, fumes_in_module(plan, id) + breathed)
    }
  }
}

// What a tick would make of the air with nobody aboard.
spec fn Game.air_left_alone(self) -> Air {
  var left_alone = @air, currents = @currents
  airflow.advance(@station, edit left_alone, edit currents)
  left_alone
}

// With every hatch open and every fan running, the air is as if she weren't there. So nothing that
// she does, and nowhere that she stands, can make it any worse.
spec fn ventilation_clears_her_breath(before: Game, after: Game) -> Bool {
  if before.outcome() is none
      and before.station.shut_hatches.size == 0
      and before.station.stopped_fans.size == 0 {
    after.air == before.air_left_alone()
  }
}

// No air passes a wall or a shut hatch, whether it's fresh or stale, and whatever else is open.
spec fn air_may_flow(game: Game, from: Cell, to: Cell) -> Bool {
  is_gap(game.station, from, to) or is_open_duct(game.station, from, to)
}

spec fn air_may_mingle(game: Game, a: Cell, b: Cell) -> Bool { is_gap(game.station, a, b) }

// Air only leaves by a hole that still leaks.
spec fn air_may_leave(game: Game, from: Cell) -> Bool {
  any hole in game.station.leaks { hole.panel.spot == Spot.of_cell(from) }
}

// In a tick, air only comes in at the tanks' outlet.
spec fn air_may_come_in(game: Game, to: Cell) -> Bool {
  Spot.of_cell(to) == game.station.layout.tank_outlet.spot
}

// This is rounded up, so that it's only 0 when they're empty.
pub fn Game.tanks_percent(self) -> Size { (@air.reserve * 100).ceil_div(@full_tanks) }
