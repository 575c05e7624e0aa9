// What the engineer enters. Every level is a depth in metres below the top of the wall, which is
// also the retained ground surface.
import json { Json }
import ./loads { Load }

// The calculation visits every millimetre of soil, so depths need a limit.
pub const max_depth_mm = 1_000_000

pub type Metres = Decimal(3)
pub type Depth = Metres where 0 <= it <= 1000, "must be from 0 to 1000 m"
pub type Length = Metres where 0 < it <= 1000, "must be more than 0 and at most 1000 m"

// Section properties are exact, so that ties and borderline sections don't depend on rounding.
pub type Thousandths = Decimal(3)
pub type Property = Thousandths where it > 0, "must be more than 0"

pub type Positive = F64 where it > 0.0, "must be more than 0"
pub type NotNegative = F64 where it >= 0.0, "can't be negative"
pub type FrictionAngle = F64 where 0.0 <= it < 90.0, "must be at least 0 and under 90 degrees"
pub type ActiveCoefficient = F64 where 0.0 < it <= 1.0, "must be more than 0 and at most 1"
pub type AtLeastOne = F64 where it >= 1.0, "must be at least 1"

pub type Name = Text
  where not it.is_blank() and it.chars.all(c => not c.is_unsafe_to_print()),
    "can't be blank or hold control characters"

// A layer starts where the one above it ends.
pub data Layer {
  name: Name,
  bottom: Length,
  unit_weight: Positive,  // kN/m³
  saturated_unit_weight: Positive? = none,
  friction_angle: FrictionAngle,
  cohesion: NotNegative = 0.0,    // kPa
  ka: ActiveCoefficient? = none,  // These two replace Rankine's coefficients.
  kp: AtLeastOne? = none,
}

pub fn Layer.weight_when_wet(self) -> F64 { @saturated_unit_weight else @unit_weight }

// Both levels are required, since soil that's wrongly taken to be dry resists too much.
pub data Water { behind: Depth, front: Depth, unit_weight: Positive = 9.81 }

pub data Section {
  name: Name,
  mass: Property,              // kg per m² of wall
  modulus: Property,           // cm³ per m of wall
  allowable_stress: Property,  // MPa
}

pub type Layers = List<Layer>
  where it.size > 0, "needs at least one layer",
    every i in 1..it.size { it[i - 1].bottom < it[i].bottom },
    "each layer's bottom must be deeper than the one before"

pub type AnchorDepths = List<Depth> where it.size > 0, "needs at least one depth"

pub type Sections = List<Section>
  where it.size > 0, "needs at least one section",
    has_distinct_names(it), "two sections have the same name"

fn has_distinct_names(sections: [Section]) -> Bool {
  Set.of(sections.map(section => Text(section.name))).size == sections.size
}

pub data Wall {
  excavation_depth: Length,
  layers: Layers,
  water: Water? = none,
  loads: List<Load> = [],
  anchor_depths: AnchorDepths,
  passive_factor: AtLeastOne,
  least_pressure_gradient: NotNegative = 5.0,  // kPa for each metre of depth
  least_embedment: Depth = 1,                  // This one is measured from the floor.
  length_increment: Length,
  sections: Sections,
}
  where anchor_depths.all(depth => depth < excavation_depth),
    "every anchor depth must be less than the excavation depth"

// A null is often a value that went missing, so it isn't the same as leaving a name out.
pub Wall is Json { null_is_none = false }
pub Layer is Json { null_is_none = false }

// The bottom of the deepest layer.
pub fn Wall.soil_depth(self) -> Length { @layers[@layers.size - 1].bottom }

// The depth in millimetres that the toe has to reach, to have the least embedment.
pub fn Wall.least_toe(self) -> Size { @excavation_depth.units + @least_embedment.units }

// In millimetres. A pile has to end below the floor, even with no least embedment.
pub fn Wall.shortest_pile(self) -> Size { max(@excavation_depth.units + 1, @least_toe()) }

// Finds a layer that's under water on either side and lighter than the water, which would give it a
// negative effective stress.
fn Wall.floating_layer(self) -> read Layer? {
  water = try @water
  wet_from = min(water.behind, max(water.front, @excavation_depth))
  @layers.first_where(
    layer => layer.bottom > wet_from and layer.weight_when_wet() < water.unit_weight
  )
}

pub data InvalidWall { message: Text }

pub fn parse(source: [u8]) -> Wall {
  // Water only fills a soil's pores, so no layer is lighter for being wet.
  claim if succeeds {
    every layer in result.layers { layer.weight_when_wet() >= layer.unit_weight }
  }

  wall = json.decode_strict<Wall>(source, accepts_non_finite: false) catch e {
    fail InvalidWall { message: "{e}" }
  }

  if wall.layers.first_where(layer => layer.weight_when_wet() < layer.unit_weight) is some(layer) {
    fail InvalidWall {
      message: "layer \"{layer.name}\" has a saturated_unit_weight that's less than its unit_weight",
    }
  }

  if wall.floating_layer() is some(layer) {
    fail InvalidWall { message: "layer \"{layer.name}\" is under water, and is lighter than water" }
  }

  wall
}
