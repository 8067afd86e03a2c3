import sim
import tasks
import ./samples { at, two_modules }

fn sketch(plan: Layout, area: Area) -> Text {
  var text = ""
  for spot in area.spots() {
    text.add(match plan.tile(spot) {
      :space => " "
      :hull => "#"
      :hatchway(_) => "H"
      :floor(id) => if plan.has_rail(spot) { "+" } else { "{id}" }
    })

    if spot.x == area.right and spot.y < area.bottom { text.add("\n") }
  }

  text
}

test "modules get a hull, handrails and a tunnel to their hatch" {
  expect sketch(two_modules(), Area.between(at(0, 0), at(18, 8))) == """
    ######### #########
    #+++++++# #+++++++#
    #+00000+# #+11111+#
    #+00000+###+11111+#
    #+00+++++H+++++11+#
    #+00000+###+11111+#
    #+00000+# #+11111+#
    #+++++++# #+++++++#
    ######### #########
    """
}

test "each pair of neighboring cells has one opening" {
  in_a_module = 2 * 7 * 6
  expect two_modules().openings.size == 2 * in_a_module + 4
}

expect two_modules().tile(at(-1, 400)) == :space

test "a layout is refused if its modules touch, or a fitting isn't in its own module's hull" {
  plan = two_modules()
  var modules = plan.modules, outlet = plan.tank_outlet
  match each(0..4) {
    0 => modules[1].floor.left = 8
    1 => modules[1].vent = modules[0].vent
    2 => modules[1].fan.side = :east
    else => outlet = modules[1].fan
  }

  sim.allow_panics(1)
  expect tasks.isolated(() => Layout.new(modules, plan.hatches, outlet)) fails tasks.StopReport {
    ..,
  }
}
