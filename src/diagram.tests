import ./samples { clay, dry_sand_wall, is_near, sand }
import ./wall { Layer }

test "a triangle of pressure has the textbook force and moment" {
  diagrams = build(dry_sand_wall())
  expect diagrams.soil_depth() == 20_000

  // 108 kN/m acts 4 m down, and 243 kN/m acts 8 m down.
  expect diagrams.pushing.force(6000) == 108_000 * force_units_per_newton
  expect diagrams.resisting.force(6000) == 0
  expect diagrams.resisting.force(9000) == 243_000 * force_units_per_newton
  expect is_near(F64(diagrams.pushing.moment(1000, 6000)) / 2e9, 108.0 * 3.0, 1e-4)
  expect is_near(F64(diagrams.resisting.moment(1000, 9000)) / 2e9, 243.0 * 7.0, 1e-4)
}

test "a layer that's one millimetre thick gets exactly one slice" {
  wall = Wall { ..dry_sand_wall(), layers: [sand(3), clay(3.001, 0.0), sand(20)] }
  expect build(wall).pushing.pressures[2999..3002] == [17_997, 54_009, 18_009]
}

test "a pressure that's too great to add up is refused" {
  layer = each(clay(20, 1e300), Layer { ..clay(20, 1e308), unit_weight: 1e308 })
  expect build(Wall { ..dry_sand_wall(), layers: [layer] }) fails PressureTooGreat { .. }
}
