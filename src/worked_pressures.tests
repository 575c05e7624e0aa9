// The owner's worked walls that turn on how the pressures are found.
import server/scenarios
import ./command { designed }
import ./sample_files { layer, stiff_clay, wall_json }

test "stiff clay gets the least pressure if no gradient is given" with scenarios {
  expect command.run(wall_json([stiff_clay(20)])) == designed("stiff_clay")
}

test "with both at 0, stiff clay gets the design of a wall with no least pressure or embedment"
    with scenarios {
  file = wall_json([stiff_clay(20)], `"least_pressure_gradient": 0, "least_embedment": 0`)
  expect command.run(file) == designed("stiff_clay_with_no_least_pressure")
}

test "the least pressure gives way to the water behind, and stops at the pressure without cohesion"
    with scenarios {
  layers = [layer("Silt", 2, 18, 30, `"cohesion": 8`), layer("Clay", 20, 20, 0, `"cohesion": 72`)]
  more = `"water": {"behind": 3, "front": 6, "unit_weight": 10}, "least_pressure_gradient": 9.8`
  expect command.run(wall_json(layers, more)) == designed("silt_over_wet_clay")
}

test "water that's level on both sides leaves a quay in stiff clay its least pressure"
    with scenarios {
  water = `"water": {"behind": 1, "front": 1, "unit_weight": 10}`
  expect command.run(wall_json([stiff_clay(25)], water, increment: 0.1)) == designed("level_water")
}

test "a line load near the wall is moved back, but is shown as it was entered" with scenarios {
  layers = [layer("Fill", 3.2, 18, 30, `"ka": 0.36`), layer("Sand", 25, 19, 34, `"kp": 4.4`)]
  file = wall_json(layers, `"loads": [{"type": "line", "force": 60, "distance": 0.5}]`)
  expect command.run("", "wall.json", [("wall.json", file)]) == designed("near_line_load")
}
