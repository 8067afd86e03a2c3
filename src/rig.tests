// Runs a station's air, and any crumbs in it, with nobody aboard.
import /test/controls { ticks_in }
import ./air { Air, full_cell }
import ./airflow { Currents }
import ./crumb { Crumb, drift_all }
import ./grid
import ./station { Station }

pub const full_tanks = 100 * full_cell

pub data Rig { station: Station, air: Air, currents: Currents, crumbs: List<Crumb> = [] }

pub fn Rig.new(take station: Station) -> Rig {
  Rig { air: Air.new(station.layout, full_tanks), station, currents: Currents.still() }
}

pub fn Rig.wait(edit self, time: Duration) {
  for _ in 0..ticks_in(time) {
    airflow.advance(@station, edit @air, edit @currents)
    @crumbs = drift_all(@crumbs, @station, @currents)
  }
}

pub fn air_in(station: Station, air: Air, module_id: Size) -> Int {
  floor = grid.whole.spots().filter(spot => station.layout.tile(spot) == :floor(module_id))
  floor.sum(spot => air.units[spot.cell()])
}
