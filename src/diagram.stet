// Pressure diagrams, with one whole number of pascals for each millimetre of wall. Forces and
// moments are exact sums of these, so whether a wall balances never depends on the order of a sum.
//
// For each metre of wall, a force is in millinewtons. A slice acts at its middle, so a moment is in
// millinewtons times half millimetres.
import ./pressure { Ground }
import ./wall { Wall, max_depth_mm }

pub const force_units_per_newton = 1000
pub const moment_units_per_newton_metre = 2_000_000

// This is far beyond any soil, and keeps every moment within an i128.
const max_pascals = 1_000_000_000_000

pub type Pascals = Int where -max_pascals <= it <= max_pascals

// Only soil that floats could break this, and `wall_file.parse` refuses that.
type Resistance = Pascals where it >= 0

// A depth in millimetres.
pub type Level = Int where 0 <= it <= max_depth_mm

// `forces` and `moments` are running totals from the top, and the moments are about the top.
pub type Diagram { pub readonly pressures: List<Pascals>, forces: List<i128>, moments: List<i128> }
  claim @forces.size == @moments.size == @pressures.size + 1
  claim every toe in 0..=@pressures.size { @forces[toe] == force_of(@pressures, toe) }
  claim every toe in 0..=@pressures.size { @moments[toe] == moment_of(@pressures, 0, toe) }

// The total force on the wall above `toe`.
pub spec fn force_of(pressures: [Pascals], toe: Int) -> Int {
  if 0 < toe <= pressures.size { force_of(pressures, toe - 1) + pressures[toe - 1] } else { 0 }
}

// The moment about `pivot` of the pressures above `toe`. Pressure below the pivot counts as
// positive.
pub spec fn moment_of(pressures: [Pascals], pivot: Int, toe: Int) -> Int {
  if not (0 < toe <= pressures.size) { return 0 }
  moment_of(pressures, pivot, toe - 1) + pressures[toe - 1] * (2 * (toe - pivot) - 1)
}

pub proof fn moving_the_pivot(pressures: [Pascals], pivot: Int, toe: Int) {
  claim moment_of(pressures, pivot, toe)
    == moment_of(pressures, 0, toe) - 2 * pivot * force_of(pressures, toe)

  if toe > 0 { moving_the_pivot(pressures, pivot, toe - 1) }
}

// Below the pivot, each slice has a lever arm of at least one half millimetre.
pub proof fn the_moment_grows(pressures: [Pascals], pivot: Int, from: Int, toe: Int) {
  require every pressure in pressures { pressure >= 0 }
  require 0 <= pivot <= from <= toe <= pressures.size
  claim moment_of(pressures, pivot, toe) - moment_of(pressures, pivot, from)
    >= force_of(pressures, toe) - force_of(pressures, from)
    >= 0

  if toe > from { the_moment_grows(pressures, pivot, from, toe - 1) }
}

pub fn Diagram.new(take pressures: List<Pascals>) -> Diagram {
  claim result.pressures == old pressures

  var forces: List<i128> = [0], moments: List<i128> = [0]
  for slice, pressure in pressures {
    forces.push(forces[slice] + pressure)
    moments.push(moments[slice] + i128(pressure) * (2 * slice + 1))
  }

  Diagram { pressures, forces, moments }
}

pub fn Diagram.force(self, toe: Level) -> i128 {
  require toe <= @pressures.size
  claim result == force_of(@pressures, toe)

  @forces[toe]
}

pub fn Diagram.moment(self, pivot: Level, toe: Level) -> i128 {
  require toe <= @pressures.size
  claim result == moment_of(@pressures, pivot, toe)

  proof moving_the_pivot(@pressures, pivot, toe)
  @moments[toe] - 2 * pivot * @forces[toe]
}

// Both diagrams, from the top of the wall to the bottom of the described soil. `resisting` is the
// most that the soil in front may be asked to give.
pub data Diagrams { pushing: Diagram, resisting: Diagram }
  where pushing.pressures.size == resisting.pressures.size <= max_depth_mm

pub fn Diagrams.soil_depth(self) -> Level { @pushing.pressures.size }

// The soil that's been dug out doesn't resist, and the rest never pulls on the wall.
pub spec fn resists_only_below(diagrams: Diagrams, floor: Int) -> Bool {
  every slice, pressure in diagrams.resisting.pressures {
    if slice < floor { pressure == 0 } else { pressure >= 0 }
  }
}

pub data PressureTooGreat { slice: Int }

pub fn build(wall: Wall) -> Diagrams {
  claim if succeeds {
    result.soil_depth() == wall.layers[wall.layers.size - 1].bottom.units
  }

  claim if succeeds { resists_only_below(result, wall.excavation_depth.units) }

  ground = Ground(wall)
  var pushing = List<Pascals>(), resisting = List<Pascals>()
  for slice in 0..wall.soil_depth().units {
    pressures = ground.pressures(slice, 0.5)
    pushing.push(to_pascals(pressures.pushing()) else fail PressureTooGreat { slice })
    resistance: Resistance = to_pascals(pressures.passive) else fail PressureTooGreat { slice }
    resisting.push(resistance)
  }

  Diagrams { pushing: Diagram(pushing), resisting: Diagram(resisting) }
}

fn to_pascals(kilopascals: F64) -> Pascals? {
  (kilopascals * 1000.0).round().to_int(-max_pascals, max_pascals)
}
