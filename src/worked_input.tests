// The owner's worked walls that turn on what a file may hold.
import server/scenarios
import ./command { complained, designed }
import ./sample_files {
  firm_sand, layer, section, stiff_clay, usual_sections, wall_json, with_cases,
}

const level_water = `"water": {"behind": 1, "front": 1}`

test "sand that's given its buoyant weight gets no design" with scenarios {
  file = wall_json([layer("Sand", 25, 18, 32, `"saturated_unit_weight": 10.2`)], level_water)
  expect command.run(file)
    == complained(`layer "Sand" has a saturated_unit_weight that's less than its unit_weight`)

  mended = command.run(file.replace("10.2", "20")).stdout
  expect mended.contains("Pile length   9.500 m") and mended.contains("Anchor force  48.4 kN")
}

test "fill that's given its buoyant weight as its only one gets no design" with scenarios {
  layers = [layer("Fill", 6, 10, 30), layer("Gravel", 25, 21, 38)]
  file = wall_json(layers, level_water, increment: 0.1)
  expect command.run(file) == complained(
    `layer "Fill" is under water, and its unit_weight is under 14 kN/m3. `
      + "Weights must be total ones, not buoyant. A soil that's really this light, such as peat, "
      + "needs its saturated_unit_weight given"
  )

  mended = command.run(file.replace(`"unit_weight": 10`, `"unit_weight": 20`)).stdout
  expect mended.contains("Anchor force  47.2 kN")
}

test "peat that's given its saturated weight gets a design" with scenarios {
  layers = [layer("Peat", 2, 11, 21, `"saturated_unit_weight": 11`), stiff_clay(25)]
  water = `"water": {"behind": 1.5, "front": 3, "unit_weight": 9}`
  sections = usual_sections[..2] + [section("Limit", 300, 150_000, 1000)]
  file = wall_json(layers, water, increment: 0.1, sections: sections)
  expect command.run(file) == designed("peat")
}

test "a modulus in mm3/m, or water in t/m3, gets no design" with scenarios {
  in_mm3 = [section("Light", 76, 600_000)] + usual_sections[1..]
  expect command.run(wall_json([firm_sand(25)], increment: 0.1, sections: in_mm3)) == complained(
    `"sections[0]": modulus must be in cm3/m, and at most 500 times the mass in kg/m2`
  )

  in_tonnes = `"water": {"behind": 2, "front": 3, "unit_weight": 1.025}`
  expect command.run(wall_json([firm_sand(25)], in_tonnes, increment: 0.1))
    == complained(`"water.unit_weight": must be from 9 to 13 kN/m3`)
}

test "a negative least embedment exits with 2" with scenarios {
  expect command.run(wall_json([stiff_clay(20)], `"least_embedment": -1`))
    == complained(`"least_embedment": must be from 0 to 1000 m`)
}

test "a factor that's given as the margin alone is refused" with scenarios {
  expect command.run(wall_json([firm_sand(20)], `"embedment_factor": 0.2`))
    == complained(`"embedment_factor": must be from 1 to 3`)
}

test "a case's factor that's given as a percentage is refused" with scenarios {
  file = with_cases(wall_json([firm_sand(20)]), `{"name": "Scour", "embedment_factor": 20}`)
  expect command.run(file) == complained(`"cases[0].embedment_factor": must be from 1 to 3`)
}

test "a case's floor has to be below every anchor level" with scenarios {
  shallow = `{"name": "Shallow", "excavation_depth": 2}`
  expect command.run(with_cases(wall_json([firm_sand(20)], anchors: [1, 2]), shallow))
    == complained(`case "Shallow": every anchor depth must be less than the excavation depth`)
}

test "a case can't have its own increment" with scenarios {
  file = with_cases(wall_json([firm_sand(20)]), "\n" + `{"name": "Finer", "length_increment": 0.1}`)
  expect command.run(file)
    == complained(`"cases[0].length_increment": line 2: the name at column 19 isn't allowed here`)
}

test "an empty list of cases changes nothing" with scenarios {
  expect command.run(with_cases(wall_json([firm_sand(20)]), "")) == designed("firm_sand")
}

test "a depth in quotes is accepted, and the ties go to the least force and the first section"
    with scenarios {
  sections = [section("Weak", 97, 300), section("First", 97, 1200), section("Second", 97, 1300)]
  file = wall_json([firm_sand(25)], anchors: [2, 1, 1.5], sections: sections)
  quoted = file.replace(`"excavation_depth": 6`, `"excavation_depth": "6"`)
  expect quoted != file
  expect command.run(quoted, "-") == designed("quoted_depth_and_ties")
}

test "a case's factor in quotes is refused" with scenarios {
  file = with_cases(wall_json([firm_sand(25)]), `{"name": "Scour", "embedment_factor": "1.2"}`)
  expect command.run(file) == complained(`"cases[0].embedment_factor": must be a number`)
}

test "a case's load that's too great to calculate with is refused" with scenarios {
  crane = `{"name": "Crane", "loads": [{"type": "uniform", "pressure": 1000000000000.0}]}`
  expect command.run(with_cases(wall_json([firm_sand(25)]), crane))
    == complained(`case "Crane": the pressure at 0.000 m is too great to calculate with`)
}
