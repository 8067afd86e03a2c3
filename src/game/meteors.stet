// The storm: when each meteor strikes, and the hole that it opens.
part of game

const ticks_between_meteors = 45 * ticks_per_second

// The longest wait for a meteor once she has mended the only hole.
const lull_ticks = 5 * ticks_per_second

// Whether a meteor's time comes in the tick between two moments, with air still in the tanks.
spec fn is_struck(before: Game, after: Game) -> Bool {
  before.outcome() is none
    and after.air.reserve > 0
    and before.station.meteors.size > 0
    and before.ticks_to_strike == 1
}

// The holes that leak at the end of that tick, unless she mends one.
spec fn holes_to_mend(before: Game, after: Game) -> [Hole] {
  if is_struck(before, after) {
    before.station.leaks + [before.station.meteors[0]]
  } else {
    before.station.leaks
  }
}

// No meteor is ever overdue, or more than 45 seconds away.
spec fn meteor_is_on_schedule(ticks_to_strike: Int) -> Bool {
  0 < ticks_to_strike <= 45 * ticks_per_second
}

// The next meteor strikes just when its time comes, whatever she's doing, and that's the news.
spec fn meteor_strikes_on_time(before: Game, after: Game) -> Bool {
  if is_struck(before, after) {
    after.station.meteors == before.station.meteors[1..]
      and after.news is some((:meteor_struck, at))
      and at == after.ticks
  } else {
    after.station.meteors == before.station.meteors
  }
}

// The wait for a meteor counts down a tick at a time, and starts again at 45 seconds with each
// strike. If she mends the only hole, a longer wait drops to 5 seconds.
spec fn wait_for_meteor_counts_down(before: Game, after: Game) -> Bool {
  if after.outcome() is none and after.station.meteors.size > 0 {
    wait = if is_struck(before, after) { 45 * ticks_per_second } else { before.ticks_to_strike - 1 }
    is_lull = holes_to_mend(before, after).size == 1 and after.station.leaks.size == 0
    after.ticks_to_strike == if is_lull { min(wait, 5 * ticks_per_second) } else { wait }
  }
}

// No hole opens but that of the meteor which has just struck.
spec fn only_a_strike_opens_a_hole(before: Game, after: Game) -> Bool {
  every hole in after.station.leaks { holes_to_mend(before, after).has(hole) }
}

// No hole is ever added to the job or dropped from it.
spec fn number_of_holes_is_kept(before: Game, after: Game) -> Bool {
  after.station.meteors.size + after.station.leaks.size + after.station.patched.size
    == before.station.meteors.size + before.station.leaks.size + before.station.patched.size
}

spec fn no_key_changes_the_storm(before: Game, after: Game) -> Bool {
  after.station.meteors == before.station.meteors
    and after.ticks_to_strike == before.ticks_to_strike
}

// Returns whether a meteor struck.
fn Game.advance_storm(edit self) -> Bool {
  if @station.meteors.is_empty() { return false }
  if @ticks_to_strike > 1 {
    @ticks_to_strike -= 1
    return false
  }

  @station.strike()
  @ticks_to_strike = ticks_between_meteors
  true
}

fn Game.hasten_next_meteor(edit self) { @ticks_to_strike = min(@ticks_to_strike, lull_ticks) }
