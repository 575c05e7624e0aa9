// The owner's worked walls that no anchor level suits.
import server/scenarios
import ./command { refused }
import ./sample_files {
  case_in_soil, crust_over_soft_clay, firm_sand, flooded_case, layer, wall_json, with_cases,
}

const needs_soil = "needs soil below the deepest described layer"

test "a wall with no room for the least embedment is refused" with scenarios {
  layers = [layer("Sand", 6, 18, 30), layer("Stiff clay", 7.4, 20, 0, `"cohesion": 150`)]
  file = wall_json(layers, `"least_embedment": 1.2`)
  expect command.run(file) == refused("no_room_for_least_embedment", needs_soil)
}

test "a refused wall shows the levels tried, and then each case" with scenarios {
  file = wall_json(crust_over_soft_clay(100), `"least_embedment": 0.5`, anchors: [1, 3])
  cases = flooded_case + `, {"name": "First dig", "excavation_depth": 3.5}`
  reasons = "{needs_soil}; First dig: anchor too low: the wall would tip over it"
  expect command.run(with_cases(file, cases)) == refused("refused_with_cases", reasons)
}

test "no case is named if one's pile would leave another's soil" with scenarios {
  deep = case_in_soil("Deep", [firm_sand(25)], `"least_embedment": 4`)
  file = with_cases(wall_json([firm_sand(9)], anchors: [0, 1]), deep)
  expect command.run(file) == refused("no_shared_pile", needs_soil)
}

test "water in front of clay that stands by itself pushes the wall back" with scenarios {
  layers = [layer("Sand", 3, 18, 30), layer("Clay", 25, 18, 0, `"cohesion": 200`)]
  file = wall_json(layers, `"water": {"behind": 6, "front": 4}, "least_pressure_gradient": 0`)
  expect command.run(file) == refused("pushed_back", "the water in front pushes the wall back")
}

test "a mild case can refuse a wall" with scenarios {
  file = wall_json([layer("Clay", 25, 19, 0, `"cohesion": 60`)])
  bare = `{"name": "Bare", "least_pressure_gradient": 0}`
  expect command.run(with_cases(file, bare))
    == refused("mild_case", "Bare: no net push toward the excavation above its floor")
}
