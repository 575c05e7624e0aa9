// What the engineer enters. Every level is a depth in metres below the top of the wall, which is
// also the retained ground surface.
import json { Json }
import ./load_case
import ./loads { Load }

// The calculation visits every millimetre of soil, so depths need a limit.
pub const max_depth_mm = 1_000_000

pub type Metres = Decimal(3)
pub type Depth = Metres where 0 <= it <= 1000, "must be from 0 to 1000 m"
pub type Length = Metres where 0 < it <= 1000, "must be more than 0 and at most 1000 m"

// Section properties are exact, so that ties and borderline sections don't depend on rounding.
pub type Thousandths = Decimal(3)
pub type Property = Thousandths where it > 0, "must be more than 0"
pub type Stress = Property where it <= 1000, "must be in MPa, and at most 1000"

// This is exact too, since a pile that ends just on an increment mustn't be rounded up to the next.
pub type EmbedmentFactor = Thousandths where 1 <= it <= 3, "must be from 1 to 3"

pub type Positive = F64 where it > 0.0, "must be more than 0"
pub type NotNegative = F64 where it >= 0.0, "can't be negative"
pub type FrictionAngle = F64 where 0.0 <= it < 90.0, "must be at least 0 and under 90 degrees"
pub type ActiveCoefficient = F64 where 0.0 < it <= 1.0, "must be more than 0 and at most 1"
pub type AtLeastOne = F64 where it >= 1.0, "must be at least 1"
pub type WaterWeight = F64 where 9.0 <= it <= 13.0, "must be from 9 to 13 kN/m3"

pub type Name = Text
  where not it.is_blank() and it.chars.all(c => not c.is_unsafe_to_print()),
    "can't be blank or hold control characters"

// A layer starts where the one above it ends.
pub data Layer {
  name: Name,
  bottom: Length,
  unit_weight: Positive,  // kN/m³
  saturated_unit_weight: Positive? = none,
  friction_angle: FrictionAngle,
  cohesion: NotNegative = 0.0,    // kPa
  ka: ActiveCoefficient? = none,  // These two replace Rankine's coefficients.
  kp: AtLeastOne? = none,
}

pub fn Layer.weight_when_wet(self) -> F64 { @saturated_unit_weight else @unit_weight }

// Both levels are required, since soil that's wrongly taken to be dry resists too much.
pub data Water { behind: Depth, front: Depth, unit_weight: WaterWeight = fresh_water_weight }

pub const fresh_water_weight = 9.81

pub data Section {
  name: Name,
  mass: Property,            // kg per m² of wall
  modulus: Property,         // cm³ per m of wall
  allowable_stress: Stress,  // MPa
}
  where modulus.units <= 500 * i128(mass.units),
    "modulus must be in cm3/m, and at most 500 times the mass in kg/m2"

pub type Layers = List<Layer>
  where it.size > 0, "needs at least one layer",
    every i in 1..it.size { it[i - 1].bottom < it[i].bottom },
    "each layer's bottom must be deeper than the one before"

pub type AnchorDepths = List<Depth> where it.size > 0, "needs at least one depth"

pub type Sections = List<Section>
  where it.size > 0, "needs at least one section",
    has_distinct_names(it), "two sections have the same name"

fn has_distinct_names(sections: [Section]) -> Bool {
  Set.of(sections.map(section => Text(section.name))).size == sections.size
}

// The name of the case that the file's own conditions make.
pub const main_case = "Main"

// Another set of conditions for the same wall. What it leaves out is Main's.
pub data ListedCase {
  name: Name,
  excavation_depth: Length? = none,
  layers: Layers? = none,
  water: CaseWater? = none,
  loads: List<Load>? = none,
  passive_factor: AtLeastOne? = none,
  embedment_factor: EmbedmentFactor? = none,
  least_pressure_gradient: NotNegative? = none,
  least_embedment: Depth? = none,
}

pub data CaseWater { behind: Depth, front: Depth, unit_weight: WaterWeight? = none }

pub type ListedCases = List<ListedCase>
  where it.size <= 20, "can have at most 20 cases",
    every i in 0..it.size {
      every before in 0..i { it[before].name != it[i].name }
    }, "two cases have the same name",
    it.all(case => case.name != main_case), "Main is the name of the file's own conditions"

pub data Wall {
  excavation_depth: Length,
  layers: Layers,
  water: Water? = none,
  loads: List<Load> = [],
  anchor_depths: AnchorDepths,
  passive_factor: AtLeastOne,
  embedment_factor: EmbedmentFactor = 1,
  least_pressure_gradient: NotNegative = 5.0,  // kPa for each metre of depth
  least_embedment: Depth = 1,                  // This one is measured from the floor.
  length_increment: Length,
  sections: Sections,
  cases: ListedCases = [],
}

// A null is often a value that went missing, so it isn't the same as leaving a name out.
pub Wall is Json { null_is_none = false }
pub Layer is Json { null_is_none = false }
pub ListedCase is Json { null_is_none = false }
pub CaseWater is Json { null_is_none = false }

// The bottom of the deepest layer.
pub fn Wall.soil_depth(self) -> Length { @layers[@layers.size - 1].bottom }

// In kN/m³. A wet layer that's lighter has probably been given its buoyant weight.
const least_total_weight = 14.0

// Complains of the first layer that's under water on either side, and too light for that. One
// that's lighter than the water would have a negative effective stress.
fn Wall.light_layer_fault(self) -> Text? {
  water = try @water
  wet_from = min(water.behind, max(water.front, @excavation_depth))
  for layer in @layers {
    if layer.bottom <= wet_from { continue }
    if layer.saturated_unit_weight is none and layer.unit_weight < least_total_weight {
      return "layer \"{layer.name}\" is under water, and its unit_weight is under "
        + "{least_total_weight} kN/m3. Weights must be total ones, not buoyant. A soil that's "
        + "really this light, such as peat, needs its saturated_unit_weight given"
    }

    if layer.weight_when_wet() < water.unit_weight {
      return "layer \"{layer.name}\" is under water, and is lighter than water"
    }
  }

  none
}

pub data InvalidWall { message: Text }

// A complaint only names its case if the file has several.
pub fn Wall.complaint(self, case_name: Str, fault: Str) -> InvalidWall {
  InvalidWall { message: if @cases.is_empty() { fault } else { "case \"{case_name}\": {fault}" } }
}

// The water's weight is taken off a wet layer's, so that has to be a total weight. Under 14 kN/m³
// it's probably a buoyant one, unless it was given as the saturated weight.
spec fn has_total_weights(wall: Wall) -> Bool {
  water = wall.water else return true
  every layer in wall.layers {
    is_wet_in_front = layer.bottom > water.front and layer.bottom > wall.excavation_depth
    if layer.bottom > water.behind or is_wet_in_front {
      layer.weight_when_wet() >= water.unit_weight
        and (layer.saturated_unit_weight is not none or layer.unit_weight >= 14.0)
    }
  }
}

// Every anchor is above the floor. Water only fills a soil's pores, so no layer is lighter for
// being wet.
spec fn is_plausible(wall: Wall) -> Bool {
  (every depth in wall.anchor_depths { depth < wall.excavation_depth })
    and (every layer in wall.layers { layer.weight_when_wet() >= layer.unit_weight })
    and has_total_weights(wall)
}

// Says what's wrong with one case's conditions, if anything.
fn Wall.fault(self) -> Text? {
  claim if result is none { is_plausible(self) }

  if @anchor_depths.any(depth => depth >= @excavation_depth) {
    return "every anchor depth must be less than the excavation depth"
  }

  if @layers.first_where(layer => layer.weight_when_wet() < layer.unit_weight) is some(layer) {
    return "layer \"{layer.name}\" has a saturated_unit_weight that's less than its unit_weight"
  }

  @light_layer_fault()
}

// The library also reads an exact number from a string, which an embedment factor can't be.
fn refuse_quoted_factors(source: [u8]) {
  file = json.parse(source)
  cases = file.at("cases").as_list() else json.no_items
  for conditions in [file.root()] + cases.list() {
    factor = conditions.at("embedment_factor")
    if factor.as_text() is not none { fail factor.error("must be a number") }
  }
}

fn decode(source: [u8]) -> Wall {
  wall = json.decode_strict<Wall>(source, accepts_non_finite: false)
  refuse_quoted_factors(source)
  wall
}

pub fn parse(source: [u8]) -> Wall {
  claim if succeeds {
    is_plausible(result)
      and every case in result.cases { is_plausible(load_case.wall_in(result, case)) }
  }

  wall = decode(source) catch e {
    // The library's text leaves out a stray name, which in a case may be a real one that's shared.
    is_in_a_case = e.path.starts_with("cases[")
    fail InvalidWall { message: if is_in_a_case { "\"{e.path}\": {e.reason}" } else { "{e}" } }
  }

  if wall.fault() is some(fault) { fail wall.complaint(main_case, fault) }
  for case in wall.cases {
    if load_case.wall_in(wall, case).fault() is some(fault) {
      fail wall.complaint(case.name, fault)
    }
  }

  wall
}
