// A crumb, and how the air carries it.
import random { Rng }
import ./airflow { Currents }
import ./grid { Side, Spot }
import ./layout { Panel }
import ./station { Station }

// A crumb's position is counted in this many steps to a cell.
pub const scale = 4096

// In steps for each tick. It's less than a cell, so that a crumb can't jump over a hatch.
const max_speed = scale - 1
const toss_speed = 1000
const max_wind_speed = 800

// A faint draft's wind is about this many times the square root of its flow. With any less, a flow
// of one unit would give a wind of under 6, and `dragged` could round that down to nothing.
const wind_gain = 7

pub type Speed = Int where -max_speed <= it <= max_speed
pub data Crumb { x: Size, y: Size, dx: Speed = 0, dy: Speed = 0 }

// A crumb that flies off the middle of a cell in a random direction.
pub fn Crumb.tossed(edit rng: Rng, from: Spot) -> Crumb {
  require from.is_on_grid()
  claim result.spot() == from

  Crumb {
    x: from.x * scale + scale / 2,
    y: from.y * scale + scale / 2,
    dx: random_speed(edit rng),
    dy: random_speed(edit rng),
  }
}

// Adding two draws makes the cloud round.
fn random_speed(edit rng: Rng) -> Speed {
  rng.between(-toss_speed, toss_speed) + rng.between(-toss_speed, toss_speed)
}

pub fn Crumb.spot(self) -> Spot { Spot { x: @x / scale, y: @y / scale } }

// Whether `to` is at most one step along a row and then one along a column, through open cells.
pub spec fn is_clear_hop(station: Station, from: Spot, to: Spot) -> Bool {
  -1 <= to.x - from.x <= 1
    and -1 <= to.y - from.y <= 1
    and station.is_open(Spot { x: to.x, y: from.y })
    and station.is_open(to)
}

// Whether there's a hole in a wall of this very cell, or a vent that a fan is drawing from.
pub spec fn is_at_drain(station: Station, spot: Spot) -> Bool {
  any side: Side { station.has_drain(Panel { spot, side }) }
}

spec fn Crumb.is_at_rest(self) -> Bool { @dx == 0 and @dy == 0 }

// How far a motion goes toward one side.
spec fn along(side: Side, east: Int, south: Int) -> Int {
  match side {
    :north => -south
    :east => east
    :south => south
    :west => -east
  }
}

// Where a crumb is one tick later, or none if a vent's filter or a hole has taken it.
pub fn Crumb.drifted(self, station: Station, currents: Currents) -> Crumb? {
  claim if station.is_open(@spot()) and result is some(after) {
    is_clear_hop(station, @spot(), after.spot())
  }

  claim if station.is_open(@spot()) and currents.use_real_openings(station) and result is none {
    is_at_drain(station, @spot())
  }

  // In a still, sealed module, the cell where a crumb was last seen is one to patch.
  claim every id: Size {
    if @is_in(station, id)
        and station.is_sealed(id)
        and station.stopped_fans.has(id)
        and currents.use_real_openings(station)
        and result is none {
      any hole in station.leaks { hole.panel.spot == @spot() }
    }
  }

  // A crumb at rest stays just where it is if no air crosses its cell.
  claim if station.is_open(@spot()) and @is_at_rest() and currents.are_still_at(@spot().cell()) {
    result == self
  }

  // Any draft through its cell stirs it, however faint, and it doesn't set off upwind.
  claim every side: Side {
    if station.is_open(@spot()) and @is_at_rest() and currents.blow_toward(@spot().cell(), side) {
      result is not some(after)
        or (not after.is_at_rest() and along(side, after.x - @x, after.y - @y) >= 0)
    }
  }

  (wind_x, wind_y) = @wind(currents)
  var crumb = Crumb { ..self, dx: dragged(@dx, wind_x), dy: dragged(@dy, wind_y) }

  if can_be_at(station, crumb.x + crumb.dx, crumb.y) {
    crumb.x += crumb.dx
  } else {
    if crumb.is_sucked_out(currents, if crumb.dx > 0 { :east } else { :west }) { return none }
    crumb.dx = -crumb.dx
  }

  if can_be_at(station, crumb.x, crumb.y + crumb.dy) {
    crumb.y += crumb.dy
  } else {
    // A crumb that has just come into this cell bounces, so that it's seen here before it goes.
    wall = if crumb.dy > 0 { Side.south } else { Side.north }
    if crumb.spot() == @spot() and crumb.is_sucked_out(currents, wall) { return none }
    crumb.dy = -crumb.dy
  }

  crumb
}

// Whether `after` has the crumbs of `before` in the same order, each a clear hop from where it was
// itself, less some that were at a hole or a working vent.
pub spec fn are_accounted_for(station: Station, before: [Crumb], after: [Crumb]) -> Bool {
  claim if result { after.size <= before.size }

  last = before.last() else return after.size == 0
  earlier = before[..before.size - 1]
  is_afloat = after.last() is some(moved)
    and is_clear_hop(station, last.spot(), moved.spot())
    and are_accounted_for(station, earlier, after[..after.size - 1])
  is_afloat or (is_at_drain(station, last.spot()) and are_accounted_for(station, earlier, after))
}

spec fn Crumb.is_in(self, station: Station, module_id: Size) -> Bool {
  station.layout.tile(@spot()) == :floor(module_id)
}

// Whether no sealed module has more crumbs in it than before, or more outside it.
pub spec fn none_cross_a_seal(station: Station, before: [Crumb], after: [Crumb]) -> Bool {
  every id: Size {
    if station.is_sealed(id) {
      after.count(each => each.is_in(station, id)) <= before.count(each => each.is_in(station, id))
        and after.count(each => not each.is_in(station, id))
          <= before.count(each => not each.is_in(station, id))
    }
  }
}

proof fn hop_keeps_to_sealed_module(station: Station, from: Spot, to: Spot, module_id: Size) {
  require station.is_open(from) and is_clear_hop(station, from, to) and station.is_sealed(module_id)
  claim (station.layout.tile(from) == :floor(module_id))
    == (station.layout.tile(to) == :floor(module_id))
}

pub fn drift_all(crumbs: [Crumb], station: Station, currents: Currents) -> List<Crumb> {
  proved require currents.use_real_openings(station)
  proved require every each in crumbs { station.is_open(each.spot()) }
  claim result == crumbs.filter_map(each => each.drifted(station, currents))
  claim are_accounted_for(station, crumbs, result)
  claim none_cross_a_seal(station, crumbs, result)
  claim every each in result { station.is_open(each.spot()) }

  var afloat = List<Crumb>()
  for at, each in crumbs {
    invariant afloat == crumbs[..at].filter_map(each => each.drifted(station, currents))

    after = each.drifted(station, currents) else continue
    prove every id: Size {
      if station.is_sealed(id) { after.is_in(station, id) == each.is_in(station, id) }
    } by {
      hop_keeps_to_sealed_module(station, each.spot(), after.spot(), id)
    }

    afloat.push(after)
  }

  afloat
}

fn can_be_at(station: Station, x: Int, y: Int) -> Bool {
  station.is_open(Spot { x: x.floor_div(scale), y: y.floor_div(scale) })
}

// Whether air is leaving through the wall that the crumb has just hit.
fn Crumb.is_sucked_out(self, currents: Currents, wall: Side) -> Bool {
  currents.leaving(@spot().cell(), wall) > 0
}

fn dragged(speed: Speed, wind: Int) -> Speed {
  ((3 * speed + wind) / 4).clamp(-max_speed, max_speed)
}

// The wind points the way that the air flows where the crumb is.
fn Crumb.wind(self, currents: Currents) -> (Int, Int) {
  // `dragged` would round a wind of under 4 down to nothing.
  claim every side: Side {
    if currents.blow_toward(@spot().cell(), side) {
      along(side, result.0, result.1) >= 0 and max(result.0.abs(), result.1.abs()) >= 4
    }
  }

  cell = @spot().cell()
  east = blend(-currents.leaving(cell, :west), currents.leaving(cell, :east), @x % scale)
  south = blend(-currents.leaving(cell, :north), currents.leaving(cell, :south), @y % scale)
  flow = (east * east + south * south).isqrt()
  if flow == 0 { return (0, 0) }

  speed = wind_speed(flow)

  // The larger part of the wind is at least two thirds of its speed.
  prove 2 * flow <= 3 * max(east.abs(), south.abs())
  (east * speed / flow, south * speed / flow)
}

// Grows with the square root of the flow and then levels off, so that a pinhole's draft and a
// fan's, which is some forty times stronger, can both be followed by eye.
fn wind_speed(flow: Size) -> Size {
  claim if flow > 0 { result >= 6 }

  root = (wind_gain * wind_gain * flow).isqrt()
  root * max_wind_speed / (root + max_wind_speed)
}

// The flow at `offset` steps across a cell, from the flows at its two sides. A draft fades to
// nothing at a wall, so this takes the middle of the step, and rounds away from 0. Otherwise a
// crumb in a corner could hang there for good, as if the module were sound.
fn blend(near: Int, far: Int, offset: Int) -> Int {
  weighted = near * (2 * (scale - offset) - 1) + far * (2 * offset + 1)
  weighted.sign() * weighted.abs().ceil_div(2 * scale)
}
