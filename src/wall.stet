// What the engineer enters. Every level is a depth in metres below the top of the wall, which is
// also the retained ground surface.
import json { Json }
import ./loads { Load }

// The calculation visits every millimetre of soil, so depths need a limit.
pub const max_depth_mm = 1_000_000

pub type Metres = Decimal(3)
pub type Depth = Metres where 0 <= it <= 1000, "must be from 0 to 1000 m"
pub type Length = Metres where 0 < it <= 1000, "must be more than 0 and at most 1000 m"

// Section properties are exact, so that ties and borderline sections don't depend on rounding.
pub type Thousandths = Decimal(3)
pub type Property = Thousandths where it > 0, "must be more than 0"
pub type Stress = Property where it <= 1000, "must be in MPa, and at most 1000"

// This is exact too, since a pile that ends just on an increment mustn't be rounded up to the next.
pub type EmbedmentFactor = Thousandths where 1 <= it <= 3, "must be from 1 to 3"

pub type Positive = F64 where it > 0.0, "must be more than 0"
pub type NotNegative = F64 where it >= 0.0, "can't be negative"
pub type FrictionAngle = F64 where 0.0 <= it < 90.0, "must be at least 0 and under 90 degrees"
pub type ActiveCoefficient = F64 where 0.0 < it <= 1.0, "must be more than 0 and at most 1"
pub type AtLeastOne = F64 where it >= 1.0, "must be at least 1"
pub type WaterWeight = F64 where 9.0 <= it <= 13.0, "must be from 9 to 13 kN/m3"

pub type Name = Text
  where not it.is_blank() and it.chars.all(c => not c.is_unsafe_to_print()),
    "can't be blank or hold control characters"

// A layer starts where the one above it ends.
pub data Layer {
  name: Name,
  bottom: Length,
  unit_weight: Positive,  // kN/m³
  saturated_unit_weight: Positive? = none,
  friction_angle: FrictionAngle,
  cohesion: NotNegative = 0.0,    // kPa
  ka: ActiveCoefficient? = none,  // These two replace Rankine's coefficients.
  kp: AtLeastOne? = none,
}

pub fn Layer.weight_when_wet(self) -> F64 { @saturated_unit_weight else @unit_weight }

// Both levels are required, since soil that's wrongly taken to be dry resists too much.
pub data Water { behind: Depth, front: Depth, unit_weight: WaterWeight = fresh_water_weight }

pub const fresh_water_weight = 9.81

pub data Section {
  name: Name,
  mass: Property,            // kg per m² of wall
  modulus: Property,         // cm³ per m of wall
  allowable_stress: Stress,  // MPa
}
  where modulus.units <= 500 * i128(mass.units),
    "modulus must be in cm3/m, and at most 500 times the mass in kg/m2"

pub type Layers = List<Layer>
  where it.size > 0, "needs at least one layer",
    every i in 1..it.size { it[i - 1].bottom < it[i].bottom },
    "each layer's bottom must be deeper than the one before"

pub type AnchorDepths = List<Depth> where it.size > 0, "needs at least one depth"

pub type Sections = List<Section>
  where it.size > 0, "needs at least one section",
    has_distinct_names(it), "two sections have the same name"

fn has_distinct_names(sections: [Section]) -> Bool {
  Set.of(sections.map(section => Text(section.name))).size == sections.size
}

// The name of the case that the file's own conditions make.
pub const main_case = "Main"

// Another set of conditions for the same wall. What it leaves out is Main's.
pub data ListedCase {
  name: Name,
  excavation_depth: Length? = none,
  layers: Layers? = none,
  water: CaseWater? = none,
  loads: List<Load>? = none,
  passive_factor: AtLeastOne? = none,
  embedment_factor: EmbedmentFactor? = none,
  least_pressure_gradient: NotNegative? = none,
  least_embedment: Depth? = none,
}

pub data CaseWater { behind: Depth, front: Depth, unit_weight: WaterWeight? = none }

pub type ListedCases = List<ListedCase>
  where it.size <= 20, "can have at most 20 cases",
    every i in 0..it.size {
      every before in 0..i { it[before].name != it[i].name }
    }, "two cases have the same name",
    it.all(case => case.name != main_case), "Main is the name of the file's own conditions"

pub data Wall {
  excavation_depth: Length,
  layers: Layers,
  water: Water? = none,
  loads: List<Load> = [],
  anchor_depths: AnchorDepths,
  passive_factor: AtLeastOne,
  embedment_factor: EmbedmentFactor = 1,
  least_pressure_gradient: NotNegative = 5.0,  // kPa for each metre of depth
  least_embedment: Depth = 1,                  // This one is measured from the floor.
  length_increment: Length,
  sections: Sections,
  cases: ListedCases = [],
}

// A null is often a value that went missing, so it isn't the same as leaving a name out.
pub Wall is Json { null_is_none = false }
pub Layer is Json { null_is_none = false }
pub ListedCase is Json { null_is_none = false }
pub CaseWater is Json { null_is_none = false }

// The bottom of the deepest layer.
pub fn Wall.soil_depth(self) -> Length { @layers[@layers.size - 1].bottom }
