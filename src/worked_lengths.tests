// The owner's worked walls that turn on the least embedment, the embedment factor or a later
// balance depth.
import server/scenarios
import ./command { designed }
import ./sample_files {
  all_sections, crust_over_soft_clay, firm_sand, layer, sea_quay, soft_seam, wall_json,
}

test "the report says when the least embedment sets the length" with scenarios {
  layers = [layer("Sand", 6, 18, 30), layer("Stiff clay", 20, 20, 0, `"cohesion": 150`)]
  file = wall_json(layers, anchors: [3.5], increment: 0.25)
  expect command.run(file) == designed("least_embedment_governs")
}

test "a pile that kicks out at the least embedment is made longer" with scenarios {
  layers = crust_over_soft_clay(90) + [layer("Gravel", 20, 20, 38)]
  file = wall_json(layers, `"least_embedment": 1.7`)
  expect command.run(file) == designed("least_embedment_kicks_out")
}

test "the quay's levels are compared with 40 percent more embedment" with scenarios {
  file = sea_quay(passive_factor: 1, more: `"embedment_factor": 1.4`)
  expect command.run(file) == designed("factored_quay")
}

test "a factored depth that's just on an increment isn't rounded up" with scenarios {
  factor = `"embedment_factor": 1.1`
  file = wall_json(
    [firm_sand(20)],
    factor,
    floor: 8.8,
    anchors: [1.5],
    passive_factor: 1,
    increment: 0.1,
  )
  expect command.run(file) == designed("factored_onto_an_increment")
}

test "a factored depth that's under a millimetre past an increment is rounded up" with scenarios {
  factor = `"embedment_factor": 1.2`
  file = wall_json(
    [firm_sand(20)],
    factor,
    floor: 5.8,
    anchors: [1.5],
    passive_factor: 1,
    increment: 0.1,
  )
  expect command.run(file) == designed("factored_past_an_increment")
}

test "a factor that the rounding already covers gets no line after the checks" with scenarios {
  file = wall_json([firm_sand(20)], `"embedment_factor": 1.025`, increment: 1)
  expect command.run(file) == designed("factor_within_the_rounding")
}

test "the least embedment isn't multiplied, and its line follows the factor's" with scenarios {
  file = wall_json([firm_sand(20)], `"least_embedment": 4.2, "embedment_factor": 1.3`)
  expect command.run(file) == designed("factor_and_least_embedment")
}

test "a pile that grows through soft clay has its margin past the second balance" with scenarios {
  factor = `"embedment_factor": 1.4`
  file = wall_json(soft_seam(9, 11), factor, increment: 0.1, sections: all_sections)
  expect command.run(file) == designed("thick_seam")
}

test "a factored pile that holds is still made longer, if it has passed a second balance"
    with scenarios {
  factor = `"embedment_factor": 1.4`
  file = wall_json(soft_seam(8.8, 9.2), factor, increment: 0.1, sections: all_sections)
  expect command.run(file) == designed("thin_seam")
}
