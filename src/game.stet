// One search of one station: what the mechanic can do, and what happens as time passes.
//
// Each part in game/ covers one subject. It starts with what's promised about that subject, as spec
// functions that Game, `act` and `tick` claim, and goes on to the code.
part game/whiffs
part game/patches
part game/meteors
part game/mechanic
part game/switches
part game/crumbs
part game/atmosphere

import random { Rng }
import ./air { Air, only_leaks }
import ./airflow { Currents, fumes_in_module, is_gap, is_open_duct, tight_modules_keep_air }
import ./breathing { Dizziness, max_dizziness }
import ./crumb { Crumb, are_accounted_for, drift_all, none_cross_a_seal }
import ./grid { Cell, Side, Spot }
import ./layout { tank_module }
import ./station { Hole, HoleKind, Station }

pub const ticks_per_second = 20

pub type Action = move(Side) | crumble | work_hatch | work_fan | work_master_switch | patch | whiff
pub type Outcome = won | lost

// Something to tell the player.
pub type Event =
  | crumbled
  | packet_empty
  | hatch_shut
  | hatch_opened
  | in_hatchway
  | no_hatch_in_reach
  | fan_stopped
  | fan_started
  | no_fan_in_reach
  | all_fans_stopped
  | all_fans_started
  | no_switch_in_reach
  | no_hull_in_reach
  | patched(HoleKind)
  | patch_missed
  | whiff_taken
  | whiff_refused(WhiffRefusal)
  | woke
  | meteor_struck

pub type Game {
  pub readonly station: Station,
  pub readonly air: Air,
  pub readonly full_tanks: Size,
  pub readonly mechanic: Spot,
  pub readonly activity: Activity = :free,
  pub readonly dizziness: Dizziness = 0,
  pub readonly crackers: Size = crackers_in_packet,
  pub readonly crumbs: List<Crumb> = [],
  // How many finished patches have mended nothing.
  pub readonly misses: Size = 0,
  pub readonly ticks: Size = 0,
  // This only counts down while a meteor is due.
  pub readonly ticks_to_strike: Size = ticks_between_meteors,
  // The latest event, and the tick that it came at.
  pub readonly news: (Event, Size)? = none,
  // The tick at which she took each whiff.
  whiffs_taken: List<Size> = [],
  currents: Currents,
  rng: Rng,
}
  claim she_may_be_at(@station, @mechanic)
  claim crumbs_are_in_the_open(@station, @crumbs)
  claim meteor_is_on_schedule(@ticks_to_strike)
  claim whiffs_are_rationed(@whiffs_taken)

pub fn Game.new(take station: Station, reserve: Size, take rng: Rng) -> Game {
  claim result.misses == 0 and result.activity is :free
  claim result.ticks_to_strike == 45 * ticks_per_second
  claim result.whiffs_left() == 3 and result.full_tanks == result.air.reserve

  mechanic = station.layout.modules[tank_module].hub
  if not (station.layout.has_rail(mechanic) and station.is_open(mechanic)) {
    panic("every module has a hatch, and so a handrail to its hub")
  }

  Game {
    air: Air.new(station.layout, reserve),
    station,
    full_tanks: reserve,
    mechanic,
    currents: Currents.still(),
    rng,
  }
}

pub fn Game.outcome(self) -> Outcome? {
  claim (result == :won) == (@station.leaks.size == 0 and @station.meteors.size == 0)
  claim (result == :lost) == (@station.leaks.size + @station.meteors.size > 0 and @air.reserve == 0)

  if @station.leaks.is_empty() and @station.meteors.is_empty() { return :won }
  if @air.reserve == 0 { :lost } else { none }
}

// Whether the game is over, or the mechanic is patching or has fainted.
pub fn Game.ignores_actions(self) -> Bool { @outcome() is not none or @activity is not :free }

spec fn Game.can_act(self) -> Bool { @outcome() is none and @activity is :free }

pub fn Game.act(edit self, action: Action) {
  // No key takes any time or moves a wall, and none does anything unless she can act.
  claim @ticks == old @ticks
  claim identical(@station.layout, old @station.layout)
  claim if not (old self).can_act() { identical(self, old self) }

  // game/whiffs.stet
  claim whiff_comes_just_when_allowed(old self, action, self)
  claim early_whiff_is_ignored(old self, action, self)
  claim tanks_keep_more_than_is_taken(old self, self)
  claim sealed_modules_get_no_whiff(old self, self)
  claim before Air.refill(_, to, _) { whiff_may_come_out(old self, to) }
  claim before Air.move(_, from, to, _, _) { whiff_may_spread(old self, from, to) }

  // game/patches.stet
  claim only_p_starts_a_patch(old self, action, self)
  claim no_key_mends_or_misses(old self, self)

  // game/meteors.stet
  claim no_key_changes_the_storm(old self, self)

  // game/mechanic.stet
  claim she_steps_just_where_she_chose(old self, action, self)

  // game/switches.stet
  claim hatches_obey_only_h(old self, action, self)
  claim fans_obey_only_f_and_m(old self, action, self)

  // game/crumbs.stet
  claim crumbs_come_only_from_crackers(old self, action, self)

  // game/atmosphere.stet
  claim no_air_appears_or_vanishes(old self, self)
  claim tanks_keep_their_size(old self, self)

  if @ignores_actions() { return }
  match action {
    :move(side) => @move(side)
    :crumble => @crumble()
    :work_hatch => @work_hatch()
    :work_fan => @work_fan()
    :work_master_switch => @work_master_switch()
    :patch => @start_patch()
    :whiff => @take_whiff()
  }
}

fn Game.report(edit self, event: Event) { @news = (event, @ticks) }

pub fn Game.tick(edit self) {
  // Time doesn't move a wall.
  claim identical(@station.layout, old @station.layout)

  // The clock counts each tick of play, and then nothing changes.
  claim if (old self).outcome() is none {
    @ticks == old @ticks + 1
  } else {
    identical(self, old self)
  }

  // game/whiffs.stet
  claim no_whiff_comes_back(old self, self)

  // game/patches.stet
  claim patch_counts_down(old self, self)
  claim no_patch_starts_by_itself(old self, self)
  claim holes_leak_until_patched(old self, self)
  claim finished_patch_mends_her_hole(old self, self)
  claim only_misses_are_counted(old self, self)

  // game/meteors.stet
  claim meteor_strikes_on_time(old self, self)
  claim wait_for_meteor_counts_down(old self, self)
  claim only_a_strike_opens_a_hole(old self, self)
  claim number_of_holes_is_kept(old self, self)

  // game/mechanic.stet
  claim she_stays_put(old self, self)
  claim only_bad_air_makes_her_dizzy(old self, self)

  // game/switches.stet
  claim switches_stay_until_she_faints(old self, self)

  // game/crumbs.stet
  claim before drift_all(_, _, _) { currents_are_fresh() }
  claim crumbs_ride_the_currents(old self, self)
  claim crumbs_are_accounted_for(old self, self)
  claim no_crumb_crosses_a_seal(old self, self)
  claim packet_stays_as_it_was(old self, self)

  // game/atmosphere.stet
  claim no_air_appears_or_vanishes(old self, self)
  claim tanks_keep_their_size(old self, self)
  claim sound_sealed_modules_keep_their_air(old self, self)
  claim sealed_modules_only_leak_and_go_stale(old self, self)
  claim ventilation_clears_her_breath(old self, self)
  claim before Air.move(_, from, to, _, _) { air_may_flow(old self, from, to) }
  claim before Air.mingle(_, a, b) { air_may_mingle(old self, a, b) }
  claim before Air.leak(_, from, _) { air_may_leave(old self, from) }
  claim before Air.refill(_, to, _) { air_may_come_in(old self, to) }

  if @outcome() is not none { return }
  @ticks += 1
  airflow.advance(@station, edit @air, edit @currents)
  @crumbs = drift_all(@crumbs, @station, @currents)

  // A patch that would be done just as the tanks run out is too late, and so is a meteor.
  if @outcome() is not none { return }

  // A strike comes first, so that a patch can mend it at once. It's told last, so that no other
  // news of the same moment hides it.
  has_struck = @advance_storm()
  @advance_patch_or_faint()
  if has_struck { @report(:meteor_struck) }
  @breathe()
}
