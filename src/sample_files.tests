// Input files for other tests. They're written as text, so they can leave names out or be wrong.

pub type Figure = Decimal(3)

fn written(figure: Figure) -> Text { figure.text().without_trailing_zeros() }

// Joins an object's members, and leaves out the empty ones.
fn joined(members: [Text]) -> Text { members.filter(member => not member.is_empty()).join(", ") }

fn object(members: [Text]) -> Text { "\{{joined(members)}}" }

// `more` has the layer's optional names.
pub fn layer(
  name: Str,
  bottom: Figure,
  unit_weight: Figure,
  friction_angle: Figure,
  more: Str = "",
) -> Text {
  object([
    "\"name\": \"{name}\", \"bottom\": {written(bottom)}",
    "\"unit_weight\": {written(unit_weight)}, \"friction_angle\": {written(friction_angle)}",
    more,
  ])
}

pub fn firm_sand(bottom: Figure) -> Text { layer("Sand", bottom, 18, 32) }
pub fn stiff_clay(bottom: Figure) -> Text { layer("Clay", bottom, 19, 0, `"cohesion": 46`) }

// Firm sand, then soft clay from `top` to `bottom`, and then gravel.
pub fn soft_seam(top: Figure, bottom: Figure) -> List<Text> {
  [firm_sand(top), layer("Soft clay", bottom, 16, 0, `"cohesion": 10`), layer("Gravel", 25, 20, 36)]
}

// Sand down to the floor, then a thin crust, and soft clay down to 8.2 m.
pub fn crust_over_soft_clay(crust_cohesion: Int) -> List<Text> {
  [
    layer("Sand", 6, 18, 30),
    layer("Crust", 6.8, 20, 0, "\"cohesion\": {crust_cohesion}"),
    layer("Soft clay", 8.2, 16, 0, `"cohesion": 12`),
  ]
}

// A case for that soil, whose pile has to reach the soft clay.
pub const flooded_case = `{"name": "Flooded", "least_embedment": 2, `
  + `"water": {"behind": 6, "front": 3, "unit_weight": 9.8}}`

pub fn section(name: Str, mass: Int, modulus: Int, allowable_stress: Int = 180) -> Text {
  object([
    "\"name\": \"{name}\", \"mass\": {mass}",
    "\"modulus\": {modulus}, \"allowable_stress\": {allowable_stress}",
  ])
}

pub const usual_sections: List<Text> = [
  section("S500", 70, 500),
  section("S1200", 97, 1200),
  section("S1800", 109, 1800),
  section("S2600", 147, 2600),
]

pub const all_sections: List<Text> =
  usual_sections + [section("S3600", 169, 3600), section("S4600", 229, 4600)]

// A wall's file, which by default is a 6 m cut with an anchor at 1 m. `more` has its optional
// names.
pub fn wall_json(
  layers: [Text],
  more: Str = "",
  floor: Figure = 6,
  anchors: [Figure] = [1],
  passive_factor: Figure = 1.5,
  increment: Figure = 0.5,
  sections: [Text] = usual_sections,
) -> Text {
  object([
    "\"excavation_depth\": {written(floor)}",
    "\"layers\": [{layers.join(", ")}]",
    "\"anchor_depths\": [{anchors.map(written).join(", ")}]",
    "\"passive_factor\": {written(passive_factor)}",
    "\"length_increment\": {written(increment)}",
    "\"sections\": [{sections.join(", ")}]",
    more,
  ])
}

pub const quay: Str = embed "../examples/quay.json"

// The example's soil and loads in sea water, with two anchor levels and the usual sections.
pub fn sea_quay(passive_factor: Figure, more: Str = "") -> Text {
  layers = [
    layer("Fill", 2.5, 18, 30, `"saturated_unit_weight": 20`),
    layer("Silty clay", 5.4, 19, 24, `"cohesion": 5`),
    layer("Dense sand", 20, 19, 36, `"saturated_unit_weight": 21`),
  ]

  water = `"water": {"behind": 2, "front": 3, "unit_weight": 10.04}`
  loads = `"loads": [{"type": "uniform", "pressure": 10}, `
    + `{"type": "strip", "pressure": 25, "distance": 3, "width": 2}]`
  wall_json(
    layers,
    joined([water, loads, more]),
    floor: 7,
    anchors: [1, 2],
    passive_factor: passive_factor,
  )
}

// The example's file, with any text as its embedment factor.
pub fn quay_with_factor(factor: Str) -> Text {
  quay.replace(`"passive_factor"`, "\"embedment_factor\": {factor}, \"passive_factor\"")
}

// The example's file, with each optional name that it leaves out.
pub fn full_quay() -> Text {
  quay
    .replace(`"friction_angle": 36`, `"friction_angle": 36, "ka": 0.25, "kp": 4.5`)
    .replace(`"passive_factor"`, `"least_pressure_gradient": 6.5, "passive_factor"`)
    .replace(`"length_increment"`, `"least_embedment": 1.25, "length_increment"`)
    .replace(`"anchor_depths"`, `"embedment_factor": 1.15, "anchor_depths"`)
    .replace(`"front": 3.0`, `"front": 3.0, "unit_weight": 10.1`)
    .replace(`"width": 2}`, `"width": 2}, {"type": "line", "force": 15, "distance": 4}`)
}

// Adds to the end of a file's names.
pub fn with_cases(file: Str, cases: Str) -> Text {
  "{file.trim().trim_suffix("}")}, \"cases\": [{cases}]}"
}

pub const low_tide = `{"name": "Low tide", "water": {"behind": 2, "front": 4}}`

// A case that has its own soil. `more` has its other names.
pub fn case_in_soil(name: Str, layers: [Text], more: Str = "") -> Text {
  object(["\"name\": \"{name}\"", "\"layers\": [{layers.join(", ")}]", more])
}

// The full quay, with a case that gives every name that a case may have.
pub fn quay_with_full_case() -> Text {
  with_cases(
    full_quay(),
    `{"name": "Storm", "excavation_depth": 7.5, "passive_factor": 1.2, "layers": [{"name": "Silt", `
      + `"bottom": 30, "unit_weight": 17, "saturated_unit_weight": 19.5, "friction_angle": 28, `
      + `"cohesion": 3, "ka": 0.35, "kp": 3.5}], "loads": [{"type": "uniform", "pressure": 4}], `
      + `"water": {"behind": 1.5, "front": 2.25, "unit_weight": 10.2}, `
      + `"least_pressure_gradient": 7, "least_embedment": 2, "embedment_factor": 1.3}`,
  )
}
