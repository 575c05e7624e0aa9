// Walls for other tests to start from. Those that have to be read as JSON are in
// sample_files.tests.
import ./wall { EmbedmentFactor, Layer, Layers, Length, Section, Wall }

// Ka is 1/3 and Kp is 3.
pub fn sand(bottom: Length) -> Layer {
  Layer {
    name: "Sand",
    bottom,
    unit_weight: 18.0,
    saturated_unit_weight: 20.0,
    friction_angle: 30.0,
  }
}

// Ka and Kp are both 1.
pub fn clay(bottom: Length, cohesion: F64) -> Layer {
  Layer { name: "Clay", bottom, unit_weight: 18.0, friction_angle: 0.0, cohesion }
}

pub fn dry_sand_wall() -> Wall {
  Wall {
    excavation_depth: 6,
    layers: [sand(20)],
    anchor_depths: [1],
    passive_factor: 1.0,
    length_increment: 0.5,
    sections: [Section { name: "Only", mass: 100, modulus: 1200, allowable_stress: 160 }],
  }
}

// Nothing limits what cohesion takes off the pressure, so stiff clay doesn't push at all.
pub fn with_no_least_pressure(layers: Layers) -> Wall {
  Wall { ..dry_sand_wall(), layers, least_pressure_gradient: 0.0 }
}

// A short pile holds in the crust, and a long one in the gravel, but one between them kicks out.
pub fn crust_wall() -> Wall {
  layers = [
    sand(6),
    Layer { ..clay(6.8, 100.0), unit_weight: 20.0 },
    Layer { ..clay(8.2, 12.0), unit_weight: 16.0 },
    Layer { name: "Gravel", bottom: 20, unit_weight: 20.0, friction_angle: 39.0 },
  ]

  Wall { ..dry_sand_wall(), layers, passive_factor: 1.5, least_embedment: 0.5 }
}

// The moments balance at 8.781 m in the sand, and again at 11.837 m, under the soft clay.
pub fn soft_spot_wall(factor: EmbedmentFactor, bottom: Length = 25) -> Wall {
  layers = [
    Layer { ..sand(9), friction_angle: 32.0 },
    Layer { ..clay(11, 10.0), unit_weight: 16.0 },
    Layer { name: "Gravel", bottom, unit_weight: 20.0, friction_angle: 36.0 },
  ]

  Wall {
    ..dry_sand_wall(),
    layers,
    passive_factor: 1.5,
    embedment_factor: factor,
    length_increment: 0.1,
  }
}

pub fn is_near(actual: F64, expected: F64, tolerance: F64 = 1e-9) -> Bool {
  (actual - expected).abs() <= tolerance
}
