// The owner's worked walls that no anchor level suits.
import server/scenarios
import ./command { refused }
import ./sample_files { crust_over_soft_clay, flooded_case, layer, wall_json, with_cases }

const needs_soil = "needs soil below the deepest described layer"

test "a wall with no room for the least embedment is refused" with scenarios {
  layers = [layer("Sand", 6, 18, 30), layer("Stiff clay", 7.4, 20, 0, `"cohesion": 150`)]
  file = wall_json(layers, `"least_embedment": 1.2`)
  expect command.run(file) == refused("no_room_for_least_embedment", needs_soil)
}

test "a refused wall shows the levels tried, and then each case" with scenarios {
  file = wall_json(crust_over_soft_clay(100), `"least_embedment": 0.5`, anchors: [1, 3])
  cases = flooded_case + `, {"name": "First dig", "excavation_depth": 3.5}`
  reasons = "{needs_soil}; First dig: anchor too low: the wall would tip over it"
  expect command.run(with_cases(file, cases)) == refused("refused_with_cases", reasons)
}
