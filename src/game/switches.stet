// Working the hatches, the fans and the master switch.
part of game

// How many cells away the mechanic can work a hatch or a fan.
const reach = 3

spec fn is_in_reach(a: Spot, b: Spot) -> Bool { (a.x - b.x).abs() + (a.y - b.y).abs() <= 3 }

// A hatch is only worked by its own key, from three cells away at most.
spec fn hatches_obey_only_h(before: Game, action: Action, after: Game) -> Bool {
  hatches = after.station.layout.hatches
  every id: Size {
    if after.station.shut_hatches.has(id) != before.station.shut_hatches.has(id) {
      action is :work_hatch and id < hatches.size and is_in_reach(hatches[id].spot, after.mechanic)
    }
  }
}

// Anywhere in the tanks' module, M starts every fan if any is stopped, and otherwise stops them
// all. Apart from that, a fan is only worked by its own key, from three cells away at most.
spec fn fans_obey_only_f_and_m(before: Game, action: Action, after: Game) -> Bool {
  plan = after.station.layout
  if action is :work_master_switch
      and before.can_act()
      and plan.tile(after.mechanic) == :floor(tank_module) {
    if before.station.stopped_fans.size > 0 {
      after.station.stopped_fans.size == 0
    } else {
      every id in 0..plan.modules.size { after.station.stopped_fans.has(id) }
    }
  } else {
    every id: Size {
      if after.station.stopped_fans.has(id) != before.station.stopped_fans.has(id) {
        action is :work_fan
          and plan.tile(after.mechanic) == :floor(id)
          and id < plan.modules.size
          and is_in_reach(plan.modules[id].fan.wall(), after.mechanic)
      }
    }
  }
}

// Hatches and fans stay as she left them, until she faints. Then they all open and start.
spec fn switches_stay_until_she_faints(before: Game, after: Game) -> Bool {
  if after.activity is :fainted(_) and before.activity is not :fainted(_) {
    after.station.shut_hatches.size == 0 and after.station.stopped_fans.size == 0
  } else {
    identical(after.station.shut_hatches, before.station.shut_hatches)
      and identical(after.station.stopped_fans, before.station.stopped_fans)
  }
}

pub fn Game.hatch_in_reach(self) -> Size? {
  hatches = @station.layout.hatches
  id = try hatches.find_min_by(hatch => hatch.spot.distance(@mechanic))
  if hatches[id].spot.distance(@mechanic) <= reach { id } else { none }
}

fn Game.work_hatch(edit self) {
  id = @hatch_in_reach() else return @report(:no_hatch_in_reach)
  if @station.layout.tile(@mechanic) == :hatchway(id) { return @report(:in_hatchway) }

  // A closing hatch crushes the crumbs that are in its way.
  @crumbs.retain(each => @station.layout.tile(each.spot()) != :hatchway(id))
  @station.toggle_hatch(id)
  @report(if @station.is_shut(id) { :hatch_shut } else { :hatch_opened })
}

pub fn Game.fan_in_reach(self) -> Size? {
  id = try @current_module()
  if @station.layout.modules[id].fan.wall().distance(@mechanic) <= reach { id } else { none }
}

fn Game.work_fan(edit self) {
  id = @fan_in_reach() else return @report(:no_fan_in_reach)
  @station.toggle_fan(id)
  @report(if @station.is_fan_on(id) { :fan_started } else { :fan_stopped })
}

pub fn Game.is_switch_in_reach(self) -> Bool { @current_module() == tank_module }

fn Game.work_master_switch(edit self) {
  if not @is_switch_in_reach() { return @report(:no_switch_in_reach) }
  @station.toggle_all_fans()
  @report(if @station.stopped_fans.is_empty() { :all_fans_started } else { :all_fans_stopped })
}
