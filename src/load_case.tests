import json
import ./sample_files { full_quay, low_tide, quay, quay_with_full_case, with_cases }
import ./wall_file { parse }

// The wall as it is in the file's first listed case.
fn first_case(file: Str) -> Wall {
  wall = parse(file)
  wall_in(wall, wall.cases[0])
}

test "what a case leaves out is Main's" {
  expect first_case(with_cases(full_quay(), `{"name": "Same"}`)) == parse(full_quay())
}

test "what a case gives replaces Main's whole" {
  wall = first_case(quay_with_full_case())
  expect wall.excavation_depth == 7.5 and wall.layers.map(layer => layer.name) == ["Silt"]
  expect wall.water == Water { behind: 1.5, front: 2.25, unit_weight: 10.2 }
  expect wall.loads is [:uniform(uniform)] and uniform.pressure == 4.0
  expect wall.passive_factor == 1.2 and wall.least_pressure_gradient == 7.0
  expect wall.least_embedment == 2 and wall.embedment_factor == 1.3
  expect first_case(with_cases(quay, `{"name": "Bare", "loads": []}`)).loads.is_empty()
}

test "a case's water keeps Main's weight, if Main has water" {
  expect first_case(with_cases(full_quay(), low_tide)).water?.unit_weight == 10.1

  dry = json.encode(Wall { ..parse(quay), water: none }).replace(`,"cases":[]`, "")
  expect first_case(with_cases(dry, low_tide)).water?.unit_weight == 9.81
}

test "a case may turn Main's embedment factor off" {
  plain = `{"name": "Plain", "embedment_factor": 1}`
  expect first_case(with_cases(full_quay(), plain)).embedment_factor == 1
}
