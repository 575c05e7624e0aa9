// Rankine earth pressures in effective stress, and hydrostatic water pressures, in kPa.
//
// Levels are whole millimetres, so no pressure jumps inside a *slice*, which is one millimetre of
// wall. Slice n lies between the depths of n and n + 1 mm.
import ./wall { Layer, Wall }

pub data Pressures {
  active: F64,       // This includes the effect of uniform loads.
  local_loads: F64,  // This is from strip and line loads.
  water_behind: F64,
  water_front: F64,
  passive: F64,  // This is already divided by the passive factor.
}

// What the wall carries whether or not it moves. It's positive toward the excavation.
pub fn Pressures.pushing(self) -> F64 { @active + @local_loads + @water_behind - @water_front }

fn rankine_active(layer: Layer) -> F64 {
  (45.0 - layer.friction_angle / 2.0).to_radians().tan().powi(2)
}

pub fn active_coefficient(layer: Layer) -> F64 { layer.ka else rankine_active(layer) }

pub fn passive_coefficient(layer: Layer) -> F64 { layer.kp else (1.0 / rankine_active(layer)) }

// The soil and water on one side of the wall. A dry side's water level is infinitely deep.
type Side { surface: F64, water_level: F64, water_weight: F64 }

fn Side.water_pressure(self, depth: F64) -> F64 { @water_weight * max(depth - @water_level, 0.0) }

// The effective weight of as much of a layer, from `top` to `bottom`, as there is on this side.
fn Side.soil_weight(self, layer: Layer, top: F64, bottom: F64) -> F64 {
  start = max(top, @surface)
  if bottom <= start { return 0.0 }

  wet_from = @water_level.clamp(start, bottom)
  layer.unit_weight * (wet_from - start)
    + (layer.weight_when_wet() - @water_weight) * (bottom - wet_from)
}

// A layer, with the vertical effective stress at its top on each side.
type Stratum { layer: Layer, top: F64, ka: F64, kp: F64, stress_behind: F64, stress_front: F64 }

pub type Ground { wall: Wall, behind: Side, front: Side, strata: List<Stratum> }

pub fn Ground.new(wall: Wall) -> Ground {
  (level_behind, level_front, water_weight) = match wall.water {
    some(water) => (F64(water.behind), F64(water.front), F64(water.unit_weight))
    none => (F64.infinity(), F64.infinity(), 0.0)
  }

  behind = Side { surface: 0.0, water_level: level_behind, water_weight }
  front = Side { surface: F64(wall.excavation_depth), water_level: level_front, water_weight }
  var strata = List<Stratum>(), top = 0.0, stress_front = 0.0
  var stress_behind = wall.loads.sum(load => load.surcharge())
  for layer in wall.layers {
    (ka, kp) = (active_coefficient(layer), passive_coefficient(layer))
    strata.push(Stratum { layer, top, ka, kp, stress_behind, stress_front })

    bottom = F64(layer.bottom)
    stress_behind += behind.soil_weight(layer, top, bottom)
    stress_front += front.soil_weight(layer, top, bottom)
    top = bottom
  }

  Ground { wall, behind, front, strata }
}

fn Ground.stratum_of(self, slice: Int) -> read Stratum {
  @strata[@strata.partition_point(stratum => stratum.layer.bottom.units <= slice)]
}

pub fn Ground.layer_of(self, slice: Int) -> read Layer { @stratum_of(slice).layer }

// With the water that counts to help it, the soil pushes with at least the gradient's pressure,
// unless it would push less than that with no cohesion at all. Only an overflow gives NaN, which is
// refused.
spec fn Ground.keeps_least_pressure(self, slice: Int, fraction: F64, here: Pressures) -> Bool {
  depth = (F64(slice) + fraction) / 1000.0
  stratum = @stratum_of(slice)

  // Above the floor, only unbalanced water counts. Below it, all the water behind does.
  unbalanced = max(here.water_behind - here.water_front, 0.0)
  water = if slice < @wall.excavation_depth.units { unbalanced } else { here.water_behind }

  here.active.is_nan()
    or here.active >= @wall.least_pressure_gradient * depth - water
    or here.active >= stratum.ka * @stress_behind(stratum, depth)
}

// The pressures in a slice of the described soil, at `fraction` of the way from its top (0) to its
// bottom (1).
pub fn Ground.pressures(self, slice: Int, fraction: F64) -> Pressures {
  claim @keeps_least_pressure(slice, fraction, result)

  depth = (F64(slice) + fraction) / 1000.0
  stratum = @stratum_of(slice)
  is_buried = slice >= @wall.excavation_depth.units
  (water_behind, water_front) = (@behind.water_pressure(depth), @front.water_pressure(depth))
  counted_water = if is_buried { water_behind } else { max(water_behind - water_front, 0.0) }

  Pressures {
    active: @active(stratum, depth, counted_water),
    local_loads: @wall.loads.sum(load => load.side_pressure(depth, F64(@wall.excavation_depth))),
    water_behind,
    water_front,
    passive: if is_buried { @passive(stratum, depth) / @wall.passive_factor } else { 0.0 },
  }
}

// The vertical effective stress behind the wall, uniform loads included.
fn Ground.stress_behind(self, stratum: Stratum, depth: F64) -> F64 {
  stratum.stress_behind + @behind.soil_weight(stratum.layer, stratum.top, depth)
}

// `counted_water` is the water pressure that counts toward the least pressure.
fn Ground.active(self, stratum: Stratum, depth: F64, counted_water: F64) -> F64 {
  claim result.is_nan() or result >= 0.0

  // The least pressure never changes a soil with no cohesion.
  spec bare = stratum.ka * @stress_behind(stratum, depth)
  claim if stratum.layer.cohesion == 0.0 { result.is_nan() or result == max(bare, 0.0) }

  without_cohesion = stratum.ka * @stress_behind(stratum, depth)
  with_cohesion = without_cohesion - 2.0 * stratum.layer.cohesion * stratum.ka.sqrt()
  least = @wall.least_pressure_gradient * depth - counted_water

  // Cohesive soil cracks and softens, so it doesn't pull on the wall, and it keeps a least
  // pressure.
  max(max(with_cohesion, min(least, without_cohesion)), 0.0)
}

fn Ground.passive(self, stratum: Stratum, depth: F64) -> F64 {
  stress = stratum.stress_front + @front.soil_weight(stratum.layer, stratum.top, depth)
  stratum.kp * stress + 2.0 * stratum.layer.cohesion * stratum.kp.sqrt()
}
