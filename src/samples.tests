// Walls for other tests to start from.
import ./wall { EmbedmentFactor, Layer, Layers, Length, Section, Wall }

// Ka is 1/3 and Kp is 3.
pub fn sand(bottom: Length) -> Layer {
  Layer {
    name: "Sand",
    bottom,
    unit_weight: 18.0,
    saturated_unit_weight: 20.0,
    friction_angle: 30.0,
  }
}

// Ka and Kp are both 1.
pub fn clay(bottom: Length, cohesion: F64) -> Layer {
  Layer { name: "Clay", bottom, unit_weight: 18.0, friction_angle: 0.0, cohesion }
}

pub fn dry_sand_wall() -> Wall {
  Wall {
    excavation_depth: 6,
    layers: [sand(20)],
    anchor_depths: [1],
    passive_factor: 1.0,
    length_increment: 0.5,
    sections: [Section { name: "Only", mass: 100, modulus: 1200, allowable_stress: 160 }],
  }
}

// Nothing limits what cohesion takes off the pressure, so stiff clay doesn't push at all.
pub fn with_no_least_pressure(layers: Layers) -> Wall {
  Wall { ..dry_sand_wall(), layers, least_pressure_gradient: 0.0 }
}

// A short pile holds in the crust, and a long one in the gravel, but one between them kicks out.
pub fn crust_wall() -> Wall {
  layers = [
    sand(6),
    Layer { ..clay(6.8, 100.0), unit_weight: 20.0 },
    Layer { ..clay(8.2, 12.0), unit_weight: 16.0 },
    Layer { name: "Gravel", bottom: 20, unit_weight: 20.0, friction_angle: 39.0 },
  ]

  Wall { ..dry_sand_wall(), layers, passive_factor: 1.5, least_embedment: 0.5 }
}

// The moments balance at 8.781 m in the sand, and again at 11.837 m, under the soft clay.
pub fn soft_spot_wall(factor: EmbedmentFactor, bottom: Length = 25) -> Wall {
  layers = [
    Layer { ..sand(9), friction_angle: 32.0 },
    Layer { ..clay(11, 10.0), unit_weight: 16.0 },
    Layer { name: "Gravel", bottom, unit_weight: 20.0, friction_angle: 36.0 },
  ]

  Wall {
    ..dry_sand_wall(),
    layers,
    passive_factor: 1.5,
    embedment_factor: factor,
    length_increment: 0.1,
  }
}

pub const quay: Str = embed "../examples/quay.json"

// The example's file, with each optional name that it leaves out.
pub fn full_quay() -> Text {
  quay
    .replace(`"friction_angle": 36`, `"friction_angle": 36, "ka": 0.25, "kp": 4.5`)
    .replace(`"passive_factor"`, `"least_pressure_gradient": 6.5, "passive_factor"`)
    .replace(`"length_increment"`, `"least_embedment": 1.25, "length_increment"`)
    .replace(`"anchor_depths"`, `"embedment_factor": 1.15, "anchor_depths"`)
    .replace(`"front": 3.0`, `"front": 3.0, "unit_weight": 10.1`)
    .replace(`"width": 2}`, `"width": 2}, {"type": "line", "force": 15, "distance": 4}`)
}

// Adds to the end of a file's names.
pub fn with_cases(file: Str, cases: Str) -> Text {
  "{file.trim().trim_suffix("}")}, \"cases\": [{cases}]}"
}

// That file again, with a case that gives every name that a case may have.
pub fn quay_with_full_case() -> Text {
  with_cases(
    full_quay(),
    `{"name": "Storm", "excavation_depth": 7.5, "passive_factor": 1.2, "layers": [{"name": "Silt", `
      + `"bottom": 30, "unit_weight": 17, "saturated_unit_weight": 19.5, "friction_angle": 28, `
      + `"cohesion": 3, "ka": 0.35, "kp": 3.5}], "loads": [{"type": "uniform", "pressure": 4}], `
      + `"water": {"behind": 1.5, "front": 2.25, "unit_weight": 10.2}, `
      + `"least_pressure_gradient": 7, "least_embedment": 2, "embedment_factor": 1.3}`,
  )
}

pub fn is_near(actual: F64, expected: F64, tolerance: F64 = 1e-9) -> Bool {
  (actual - expected).abs() <= tolerance
}
