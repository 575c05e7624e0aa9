// The expected values here were worked out by hand.
import ./loads { Line, Load, Uniform }
import ./samples { clay, dry_sand_wall, is_near, sand, with_no_least_pressure }
import ./wall { Depth, Water }

fn above(wall: Wall, depth_mm: Int) -> Pressures { Ground(wall).pressures(depth_mm - 1, 1.0) }
fn below(wall: Wall, depth_mm: Int) -> Pressures { Ground(wall).pressures(depth_mm, 0.0) }

test "dry sand pushes from the top, and resists from the floor" {
  wall = Wall { ..dry_sand_wall(), passive_factor: 1.5 }
  expect is_near(below(wall, 3000).active, 18.0)
  expect below(wall, 3000).passive == 0.0
  expect is_near(below(wall, 8000).pushing(), 48.0)
  expect is_near(below(wall, 8000).passive, 72.0)
}

test "each side has its own water level, and wet soil is buoyant" {
  wall = Wall { ..dry_sand_wall(), water: Water { behind: 2, front: 7, unit_weight: 10.0 } }
  at_9_m = below(wall, 9000)
  expect is_near(at_9_m.active, (2.0 * 18.0 + 7.0 * 10.0) / 3.0)
  expect is_near(at_9_m.water_behind, 70.0) and is_near(at_9_m.water_front, 20.0)
  expect is_near(at_9_m.passive, (18.0 + 2.0 * 10.0) * 3.0)
}

test "free water in front presses on the wall, but adds no effective stress" {
  wall = Wall { ..dry_sand_wall(), water: Water { behind: 2, front: 1, unit_weight: 10.0 } }
  expect is_near(below(wall, 1500).pushing(), 9.0 - 5.0)
  expect is_near(below(wall, 8000).passive, 60.0)
}

test "pressure jumps at a boundary, and each layer carries those above it" {
  wall = Wall { ..dry_sand_wall(), layers: [sand(8), clay(20, 25.0)] }
  expect is_near(above(wall, 8000).active, 48.0) and is_near(below(wall, 8000).active, 94.0)
  expect is_near(above(wall, 8000).passive, 108.0) and is_near(below(wall, 8000).passive, 86.0)
  expect is_near(above(wall, 20_000).active, 310.0)
}

test "clay doesn't pull on the wall, and resists right from the floor" {
  wall = with_no_least_pressure([clay(20, 25.0)])
  expect below(wall, 2000).active == 0.0
  expect above(wall, 6000).passive == 0.0 and is_near(below(wall, 6000).passive, 50.0)
}

test "given coefficients replace Rankine's, for cohesion too" {
  layer = Layer { ..sand(20), ka: 0.25, kp: 4.0, cohesion: 3.0 }
  at_8_m = below(with_no_least_pressure([layer]), 8000)
  expect is_near(at_8_m.active, 36.0 - 3.0) and is_near(at_8_m.passive, 144.0 + 12.0)
}

test "uniform loads add up, and bear only on the soil behind" {
  loads: List<Load> = [:uniform(Uniform { pressure: 10.0 }), :uniform(Uniform { pressure: 5.0 })]
  at_8_m = below(Wall { ..dry_sand_wall(), layers: [sand(3), sand(20)], loads }, 8000)
  expect is_near(at_8_m.pushing(), 53.0) and is_near(at_8_m.passive, 108.0)
}

test "a line load pushes even where the clay has cracked" {
  line = Line { force: 100.0, distance: 3.0 }
  wall = Wall { ..with_no_least_pressure([clay(20, 50.0)]), loads: [:line(line)] }
  expect is_near(below(wall, 3000).pushing(), 10.6103, 1e-4)
}

test "clay keeps the least pressure, above and below the floor, until it pushes harder" {
  wall = Wall { ..dry_sand_wall(), layers: [clay(20, 60.0)] }
  expect is_near(below(wall, 2000).active, 10.0) and is_near(below(wall, 9000).active, 45.0)
  expect is_near(below(wall, 10_000).active, 180.0 - 120.0)
  expect is_near(below(wall, 9000).passive, 54.0 + 120.0)
}

fn wet_clay(behind: Depth, front: Depth) -> Wall {
  water = Water { behind, front, unit_weight: 10.0 }
  Wall { ..dry_sand_wall(), layers: [clay(20, 60.0)], water }
}

test "above the floor, only unbalanced water counts toward the least pressure" {
  expect is_near(below(wet_clay(2, 6), 3000).active, 15.0 - 10.0)
  expect below(wet_clay(2, 6), 5000).active == 0.0
  expect is_near(below(wet_clay(2, 3), 5000).active, 25.0 - 10.0)
  expect is_near(below(wet_clay(2, 2), 5000).active, 25.0)
  expect is_near(below(wet_clay(2, 1), 5000).active, 25.0)
}

test "below the floor, all the water behind counts toward the least pressure" {
  wall = wet_clay(4, each(1, 4, 6))
  expect is_near(below(wall, 6000).active, 30.0 - 20.0) and below(wall, 9000).active == 0.0
}

test "the least pressure stops at the pressure without cohesion, uniform loads included" {
  wall = Wall {
    ..dry_sand_wall(),
    layers: [Layer { ..sand(20), cohesion: 50.0 }],
    loads: [:uniform(Uniform { pressure: 12.0 })],
    least_pressure_gradient: 9.0,
  }

  expect is_near(below(wall, 1000).active, 9.0)
  expect is_near(below(wall, 3000).active, (54.0 + 12.0) / 3.0)
}

test "a line load is added to the least pressure" {
  line = Line { force: 100.0, distance: 3.0 }
  wall = Wall { ..dry_sand_wall(), layers: [clay(20, 50.0)], loads: [:line(line)] }
  expect is_near(below(wall, 3000).pushing(), 15.0 + 10.6103, 1e-4)
}

test "no gradient changes sand, even under clay" {
  plain = with_no_least_pressure([clay(2, 60.0), sand(20)])
  wall = Wall { ..plain, least_pressure_gradient: each(5.0, 50.0, 1.7e308) }
  depth = each(2000, 5000, 9000)
  expect below(wall, depth) == below(plain, depth)
}
