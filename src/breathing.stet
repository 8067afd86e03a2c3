// What stale air and thin air do to the mechanic.
import ./air { Air, full_cell }
import ./grid { Cell }

// The units that she turns stale in a tick.
pub const breath = 20_000

// She faints at the maximum.
pub const max_dizziness = 10_000
pub type Dizziness = Int where 0 <= it <= max_dizziness

pub const safe_staleness = 35
const safe_pressure = 850
const recovery_per_tick = 25

// Both are in thousandths: of the air that's there, and of normal pressure.
pub data Sample { staleness: Size, pressure: Size }

pub fn sample(air: Air, cell: Cell) -> Sample {
  Sample { staleness: air.stale_part(cell, 1000), pressure: air.units[cell] * 1000 / full_cell }
}

pub fn Sample.is_stale(self) -> Bool { @staleness > safe_staleness }

pub fn Sample.is_thin(self) -> Bool { @pressure < safe_pressure }

// The worse the air, the faster she gets dizzy.
pub fn after_breath(dizziness: Dizziness, inhaled: Sample) -> Dizziness {
  strain = max(inhaled.staleness - safe_staleness, 0)
    + max(safe_pressure - inhaled.pressure, 0).ceil_div(10)
  (dizziness + if strain > 0 { strain } else { -recovery_per_tick }).clamp(0, max_dizziness)
}

expect after_breath(100, Sample { staleness: 35, pressure: 850 }) == 75
expect after_breath(10, Sample { staleness: 0, pressure: 1000 }) == 0
expect after_breath(100, Sample { staleness: 36, pressure: 1000 }) == 101
expect after_breath(100, Sample { staleness: 55, pressure: 750 }) == 130
expect after_breath(9_990, Sample { staleness: 0, pressure: 0 }) == max_dizziness
