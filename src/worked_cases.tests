// The owner's worked walls whose load cases share a pile.
import server/scenarios
import ./command { designed }
import ./sample_files {
  all_sections, case_in_soil, crust_over_soft_clay, firm_sand, flooded_case, layer, sea_quay,
  soft_seam, stiff_clay, wall_json, with_cases,
}

test "the pile that scour needs carries more at low tide and under a crane" with scenarios {
  cases = `{"name": "Low tide", "water": {"behind": 2, "front": 4.5}}, `
    + `{"name": "Scour", "excavation_depth": 8.5, "loads": []}, `
    + `{"name": "Crane", "passive_factor": 1.25, "loads": [{"type": "uniform", "pressure": 30}, `
    + `{"type": "line", "force": 150, "distance": 3}]}`
  file = with_cases(sea_quay(passive_factor: 1.5), cases)
  expect command.run(file) == designed("tide_scour_and_crane")
}

test "clay that has drained governs everything" with scenarios {
  drained = [
    layer("Softened clay", 7.3, 19, 22),
    layer("Drained clay", 10.7, 19, 25, `"cohesion": 2`),
  ]
  file = wall_json([stiff_clay(20)], anchors: [0, 1.5])
  expect command.run(with_cases(file, case_in_soil("Long term", drained)))
    == designed("drained_clay")
}

test "no case governs the length if one kicks out at another's" with scenarios {
  layers = crust_over_soft_clay(100) + [layer("Gravel", 20, 20, 39)]
  file = wall_json(layers, `"least_embedment": 0.5`)
  expect command.run(with_cases(file, flooded_case)) == designed("no_case_governs_the_length")
}

test "a case with no least pressure can be the worse one" with scenarios {
  layers = [layer("Silt", 4, 18, 20, `"cohesion": 8`), layer("Sand", 20, 18, 27)]
  file = wall_json(layers, floor: 5, anchors: [2.9], increment: 0.1)
  no_cracks = `{"name": "No cracks", "least_pressure_gradient": 0}`
  expect command.run(with_cases(file, no_cracks)) == designed("no_cracks")
}

test "one case has Main's factor, and another replaces it" with scenarios {
  file = wall_json([firm_sand(20)], `"embedment_factor": 1.4`, passive_factor: 1)
  cases = `{"name": "Overdig", "excavation_depth": 6.5}, `
    + `{"name": "Crane", "loads": [{"type": "uniform", "pressure": 30}], "embedment_factor": 1}`
  expect command.run(with_cases(file, cases)) == designed("factors_by_case")
}

test "a shorter pile may hold in every case, and only lack the margin" with scenarios {
  factor = `"embedment_factor": 1.4`
  file = wall_json([firm_sand(25)], factor, increment: 0.1, sections: all_sections)
  soft_spot = case_in_soil("Soft spot", soft_seam(9, 11), `"embedment_factor": 1.1`)
  expect command.run(with_cases(file, soft_spot)) == designed("seam_in_one_case")
}

test "a case that only deepens the floor keeps Main's water in front" with scenarios {
  water = `"water": {"behind": 2, "front": 6, "unit_weight": 10.04}`
  file = wall_json([layer("Sand", 25, 20, 32)], water, increment: 0.1, sections: all_sections)
  overdig = `{"name": "Overdig", "excavation_depth": 6.5}`
  expect command.run(with_cases(file, overdig)) == designed("overdig")
}
