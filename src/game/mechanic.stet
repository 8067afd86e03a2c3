// The mechanic herself: how she moves, breathes, faints and wakes.
part of game

const faint_ticks = 15 * ticks_per_second

pub type Activity = free | patching(ticks_left: Size) | fainted(ticks_left: Size)

// The mechanic is always on a handrail, and never in a shut hatch.
spec fn she_may_be_at(station: Station, spot: Spot) -> Bool {
  station.layout.has_rail(spot) and station.is_open(spot)
}

// A key takes the mechanic one cell the way that she chose, if she's free to go there, and
// otherwise nowhere. So she can't jump a shut hatch.
spec fn she_steps_just_where_she_chose(before: Game, action: Action, after: Game) -> Bool {
  if action is :move(side)
      and before.can_act()
      and she_may_be_at(before.station, before.mechanic.next(side)) {
    after.mechanic == before.mechanic.next(side)
  } else {
    she_stays_put(before, after)
  }
}

spec fn she_stays_put(before: Game, after: Game) -> Bool { after.mechanic == before.mechanic }

// She only gets dizzier if the air in her cell is over 3.5% stale, or under 85% of full pressure.
spec fn only_bad_air_makes_her_dizzy(before: Game, after: Game) -> Bool {
  if after.dizziness > before.dizziness {
    cell = after.mechanic.cell()
    (units, stale) = (after.air.units[cell], after.air.stale[cell])
    1000 * stale > 35 * units or 100 * units < 85 * air.full_cell
  }
}

// This is none while the mechanic is in a hatchway.
pub fn Game.current_module(self) -> Size? {
  if @station.layout.tile(@mechanic) is :floor(id) { id } else { none }
}

fn Game.move(edit self, side: Side) {
  ahead = @mechanic.next(side)
  if @station.layout.has_rail(ahead) and @station.is_open(ahead) { @mechanic = ahead }
}

fn Game.breathe(edit self) {
  // With every hatch open and every fan running, the scrubbers keep up with her breath. Otherwise
  // it pools around her, most of all in a corner.
  if not @station.is_ventilated() { @air.spoil(@mechanic.cell(), breathing.breath) }
  if @activity is :fainted(_) { return }
  @dizziness = breathing.after_breath(@dizziness, breathing.sample(@air, @mechanic.cell()))

  // Fainting spoils a patch that's under way, and sets off an alarm that airs the whole station.
  if @dizziness == max_dizziness {
    @activity = :fainted(faint_ticks)
    @station.ventilate()
  }
}

fn Game.advance_patch_or_faint(edit self) {
  match @activity {
    :free => {}
    :patching(left) if left > 1 => @activity = :patching(left - 1)
    :patching(_) => @finish_patch()
    :fainted(left) if left > 1 => @activity = :fainted(left - 1)
    :fainted(_) => @wake()
  }
}

fn Game.wake(edit self) {
  @activity = :free
  @dizziness = 0
  @report(:woke)
}
