fn from_seed(seed: Int, module_count: ModuleCount) -> Station {
  var rng = random.new(seed)
  random_station(edit rng, module_count, List.filled(module_count, HoleKind.pinhole))
}

fn reachable_by_rail(plan: Layout) -> Set<Spot> {
  var reached = Set<Spot>(), waiting: List<Spot> = [plan.modules[tank_module].hub]
  while waiting.pop() is some(spot) {
    if reached.has(spot) or not plan.has_rail(spot) { continue }
    reached.add(spot)
    for side in Side.all { waiting.push(spot.next(side)) }
  }

  reached
}

test "handrails lead to every hole, fan and hatch" (seed: Int, module_count: ModuleCount) {
  made = from_seed(seed, module_count)
  reached = reachable_by_rail(made.layout)
  expect made.layout.modules.size == module_count
  expect Set.of(made.leaks.map(hole => hole.panel.spot)).size == module_count
  expect made.leaks.all(hole => reached.has(hole.panel.spot))
  expect made.layout.modules.all(room => reached.has(room.fan.spot))
  expect made.layout.hatches.all(hatch => reached.has(hatch.spot))
}

test "each fitting and hole has a piece of hull to itself" (seed: Int, module_count: ModuleCount) {
  made = from_seed(seed, module_count)
  var panels = made.leaks.map(hole => hole.panel) + [made.layout.tank_outlet]
  for room in made.layout.modules { panels.extend([room.fan, room.vent]) }
  expect panels.all(panel => made.layout.tile(panel.wall()) is :hull)
  expect Set.of(panels.map(panel => panel.wall())).size == panels.size
}

test "a hole has space behind it, and no fitting at its cell" (
  seed: Int,
  module_count: ModuleCount,
) {
  made = from_seed(seed, module_count)
  plan = made.layout
  fittings = plan.modules.flat_map(room => [room.fan, room.vent]) + [plan.tank_outlet]
  for hole in made.leaks {
    expect plan.tile(hole.panel.wall().next(hole.panel.side)) is :space
    expect fittings.all(fitting => fitting.spot != hole.panel.spot)
  }
}

test "a meteor's hole is placed like any other" (seed: Int, module_count: ModuleCount) {
  var rng = random.new(seed)
  meteors = List.filled(module_count - 1, HoleKind.pinhole)
  stormy = random_station(edit rng, module_count, [HoleKind.pinhole], meteors)
  expect stormy.leaks + stormy.meteors == from_seed(seed, module_count).leaks
}

test "a meteor may strike any module" {
  var struck = Set<layout.Tile>()
  for seed in 0..40 {
    var rng = random.new(seed)
    made = random_station(edit rng, 4, [HoleKind.crack], [HoleKind.crack])
    struck.add(made.layout.tile(made.meteors[0].panel.spot))
  }

  expect struck.size == 4
}

test "a seed always makes the same station, and another seed doesn't" {
  expect from_seed(7, 6) == from_seed(7, 6)
  expect from_seed(7, 6).layout != from_seed(8, 6).layout
}
