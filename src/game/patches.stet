// Patching the hull: how long it takes, what it mends and what counts as a miss.
part of game

const first_patch_seconds = 4
const seconds_per_miss = 4

// P starts a patch if she's free and beside a wall. It takes four seconds, plus four for each
// earlier miss. No key starts or ends anything else.
spec fn only_p_starts_a_patch(before: Game, action: Action, after: Game) -> Bool {
  if action is :patch and before.can_act() and any side: Side {
    after.station.layout.tile(after.mechanic.next(side)) is :hull
  } {
    after.activity is :patching(left) and left == (4 + 4 * after.misses) * ticks_per_second
  } else {
    after.activity == before.activity
  }
}

spec fn no_key_mends_or_misses(before: Game, after: Game) -> Bool {
  after.station.leaks == before.station.leaks and after.misses == before.misses
}

// While the game lasts, a patch counts down a tick at a time to its end, unless she faints.
spec fn patch_counts_down(before: Game, after: Game) -> Bool {
  if before.activity is :patching(left) and before.outcome() is none and after.air.reserve > 0 {
    match after.activity {
      :patching(now) => now == left - 1 and now > 0
      :free => left <= 1
      :fainted(_) => after.dizziness == max_dizziness
    }
  }
}

spec fn no_patch_starts_by_itself(before: Game, after: Game) -> Bool {
  if before.activity is not :patching(_) { after.activity is not :patching(_) }
}

// A hole leaks until the mechanic patches it from beside it, with air still in the tanks.
spec fn holes_leak_until_patched(before: Game, after: Game) -> Bool {
  every hole in holes_to_mend(before, after) {
    after.station.leaks.has(hole)
      or (before.activity is :patching(_)
        and hole.panel.spot == after.mechanic
        and after.air.reserve > 0)
  }
}

// A patch that's done in time mends a hole beside her, even one that opens at that very moment.
// Nothing else but a strike changes the holes.
spec fn finished_patch_mends_her_hole(before: Game, after: Game) -> Bool {
  if before.activity is :patching(0 | 1)
      and after.air.reserve > 0
      and holes_to_mend(before, after).any(hole => hole.panel.spot == after.mechanic) {
    after.station.leaks.size == holes_to_mend(before, after).size - 1
  } else {
    after.station.leaks == holes_to_mend(before, after)
  }
}

// A miss is a patch that's finished and mends nothing. Nothing else changes the count.
spec fn only_misses_are_counted(before: Game, after: Game) -> Bool {
  if before.activity is :patching(0 | 1)
      and after.outcome() is none
      and after.station.leaks == holes_to_mend(before, after) {
    after.misses == before.misses + 1
  } else {
    after.misses == before.misses
  }
}

pub fn Game.is_beside_hull(self) -> Bool {
  Side.all.any(side => @station.layout.tile(@mechanic.next(side)) is :hull)
}

pub fn Game.patch_seconds(self) -> Size {
  claim result == 4 + 4 * @misses

  first_patch_seconds + seconds_per_miss * @misses
}

fn Game.start_patch(edit self) {
  if not @is_beside_hull() { return @report(:no_hull_in_reach) }
  @activity = :patching(@patch_seconds() * ticks_per_second)
}

fn Game.finish_patch(edit self) {
  @activity = :free
  found = @station.patch(@mechanic)
  if found is none { @misses += 1 } else if @station.leaks.is_empty() { @hasten_next_meteor() }

  @report(if found is some(hole) { :patched(hole.kind) } else { :patch_missed })
}
