// The crackers and their crumbs. crumb.stet has how the air carries each one.
part of game

pub const crackers_in_packet = 16
const crumbs_in_cracker = 36

// No crumb is ever in a wall or a shut hatch.
spec fn crumbs_are_in_the_open(station: Station, crumbs: [Crumb]) -> Bool {
  every each in crumbs { station.is_open(each.spot()) }
}

// No key moves a crumb. New ones cost a cracker and start in the mechanic's hand, and only those in
// a hatchway can be crushed.
spec fn crumbs_come_only_from_crackers(before: Game, action: Action, after: Game) -> Bool {
  if after.crackers == before.crackers {
    after.crumbs == before.crumbs.filter(each => after.station.is_open(each.spot()))
  } else {
    action is :crumble
      and after.crackers == before.crackers - 1
      and after.crumbs.size == before.crumbs.size + crumbs_in_cracker
      and before.crumbs.is_prefix_of(after.crumbs)
      and every at in before.crumbs.size..after.crumbs.size {
        after.crumbs[at].spot() == after.mechanic
      }
  }
}

spec fn packet_stays_as_it_was(before: Game, after: Game) -> Bool {
  after.crackers == before.crackers
}

// Crumbs ride the currents that this tick's airflow left, so that has to run before they drift.
spec fn currents_are_fresh() -> Bool { airflow.advance called }

spec fn crumbs_ride_the_currents(before: Game, after: Game) -> Bool {
  if before.outcome() is none {
    after.currents.use_real_openings(before.station)
      and after.crumbs == drift_all(before.crumbs, before.station, after.currents)
  }
}

// In a tick, no crumb appears, crosses a wall or a shut hatch, or vanishes but at a hole or a
// working vent.
spec fn crumbs_are_accounted_for(before: Game, after: Game) -> Bool {
  if before.outcome() is none {
    are_accounted_for(before.station, before.crumbs, after.crumbs)
  }
}

// No crumb gets into a sealed module, or out of one.
spec fn no_crumb_crosses_a_seal(before: Game, after: Game) -> Bool {
  none_cross_a_seal(before.station, before.crumbs, after.crumbs)
}

fn Game.crumble(edit self) {
  if @crackers == 0 { return @report(:packet_empty) }
  @crackers -= 1
  for _ in 0..crumbs_in_cracker { @crumbs.push(Crumb.tossed(edit @rng, @mechanic)) }
  @report(:crumbled)
}
