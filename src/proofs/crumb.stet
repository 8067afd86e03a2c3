// Why a crumb that only hops through open cells can't enter or leave a sealed module.
part of crumb

proof fn hop_keeps_to_sealed_module(station: Station, from: Spot, to: Spot, module_id: Size) {
  require station.is_open(from) and is_clear_hop(station, from, to) and station.is_sealed(module_id)
  claim (station.layout.tile(from) == :floor(module_id))
    == (station.layout.tile(to) == :floor(module_id))

  corner = Spot { x: to.x, y: from.y }
  step_keeps_to_sealed_module(station, from, corner, module_id)
  step_keeps_to_sealed_module(station, corner, from, module_id)
  step_keeps_to_sealed_module(station, corner, to, module_id)
  step_keeps_to_sealed_module(station, to, corner, module_id)
}

proof fn step_keeps_to_sealed_module(station: Station, a: Spot, b: Spot, module_id: Size) {
  require station.is_open(a) and station.is_open(b) and station.is_sealed(module_id)
  claim if b == a.next(:east) or b == a.next(:south) {
    (station.layout.tile(a) == :floor(module_id)) == (station.layout.tile(b) == :floor(module_id))
  }

  if b == a.next(:east) or b == a.next(:south) { neighbors_are_airtight(station.layout, a, b) }
}
