// These tests run the real main on a simulated machine.
import json
import server/scenarios
import ./command { complained }
import ./random_walls { Family }
import ./read_back
import ./sample_files { full_quay, layer, quay, quay_with_factor, section, wall_json, with_cases }
import ./samples
import ./wall

test "a wall comes from a file or from standard input" with scenarios {
  from_file = command.run("", "quay.json", [("quay.json", quay)])
  expect from_file.exit_code == 0 and from_file.stdout.contains("Excavation floor  7.000 m")
  expect command.run(quay) == from_file
  expect command.run(quay, "-") == from_file
}

test "input that can't be used exits with 2" with scenarios {
  expect command.run("", "x") == complained(`"x": no such file or folder`)
  expect command.run("\{\n[")
    == complained("must be JSON, but has a syntax error at line 2, column 1")
}

// With this sand and a passive factor of 1, a wall is the dry sand wall of the other tests, whose
// figures were worked out by hand.
const sand = layer("Sand", 20, 18, 30)

test "the design comes first, with its demands rounded up" with scenarios {
  summary = """
    DESIGN (for each metre of wall)
    Pile length   8.500 m, of which 2.500 m is below the floor
    Anchor        1.000 m below the top, 5.000 m above the floor
    Anchor force  65.1 kN
    Peak bending  136.8 kNm
    Section       S1, 100 kg/m2, stressed to 114.0 of 160 MPa
    """

  sections = [section("S1", 100, 1200, 160)]
  output = command.run(wall_json([sand], passive_factor: 1, sections: sections)).stdout
  expect output.starts_with(summary)
  expect not output.contains("made longer")
}

test "a failed second check is reported" with scenarios {
  layers = [layer("Sand", 8.32, 18, 30), layer("Mud", 8.9, 18, 0), sand]
  output = command.run(wall_json(layers, passive_factor: 1)).stdout
  expect output.contains("Pile length   9.500 m")
  expect output.contains("Rounded up to 8.500 m, the toe didn't hold, so the pile was made longer.")
}

// The lines between the CHECKS table and PRESSURES.
fn lines_after_checks(input: Str) -> List<Text> {
  (_, rest) = command.run(input).stdout.cut_text("Depth of peak")
  (rest else panic("there are no checks")).cut_text("\n\n").0.lines()[1..].map(line => Text(line))
}

test "an embedment factor is among the conditions only if it's more than 1" with scenarios {
  expect command.run(quay_with_factor("1.000")) == command.run(quay)

  for (given, shown) in [("1.001", "1.001"), ("1.250", "1.25"), ("2.0", "2")] {
    output = command.run(quay_with_factor(given)).stdout
    expect output.contains("Passive factor    1.5\nEmbedment factor  {shown}\nLeast pressure")
  }
}

test "the least embedment keeps its line when the factor needs a longer pile" with scenarios {
  names = `"embedment_factor": 1.5, "least_embedment": 3`
  expect lines_after_checks(wall_json([sand], names, passive_factor: 1)) == [
    "The embedment factor needs a pile of 9.500 m.",
    "The least embedment needs a pile of 9.000 m.",
  ]
}

test "a factored pile is checked again, and grows if it kicks out" with scenarios {
  layers = [layer("Sand", 8.5, 18, 30), layer("Mud", 9.2, 18, 0), sand]
  expect lines_after_checks(wall_json(layers, passive_factor: 1)) == []

  factored = wall_json(layers, `"embedment_factor": 1.2`, passive_factor: 1)
  expect lines_after_checks(factored) == [
    "The embedment factor needs a pile of 9.000 m.",
    "Rounded up to 9.000 m, the toe didn't hold, so the pile was made longer.",
    "The moments balance again at 9.645 m, so the margin counts from there.",
  ]
}

test "a refused wall exits with 1, and gets no design" with scenarios {
  needs_soil = "needs soil below the deepest described layer"
  too_weak_or_low = "no section is strong enough; anchor too low: the wall would tip over it"
  weak = [section("S1", 100, 100, 160)]
  (input, reason) = each(
    (wall_json([layer("Sand", 8.4, 18, 30)], anchors: [0, 1], passive_factor: 1), needs_soil),
    (wall_json([layer("Sand", 5, 18, 30)], passive_factor: 1), needs_soil),
    (wall_json([sand], anchors: [1, 5], passive_factor: 1, sections: weak), too_weak_or_low),
  )

  run = command.run(input)
  expect (run.exit_code, run.stderr) == (1, "sheetpile: the wall is refused: {reason}\n")
  expect run.stdout.contains("ANCHOR LEVELS TRIED") and not run.stdout.contains("DESIGN")
}

test "the water isn't blamed on a wall that has none" with scenarios {
  // The clay cracks down to 5.889 m. On a 6.5 m pile it pushes at 6.296 m and resists at 6.251 m,
  // so it takes more resistance than push to balance the moments.
  clay = layer("Clay", 20, 18, 0, `"cohesion": 53`)
  input = wall_json([clay], `"least_pressure_gradient": 0`, passive_factor: 1)
  expect command.run(input).stderr
    == "sheetpile: the wall is refused: the anchor would have to push on the wall\n"
}

test "an absurd pressure exits with 2" with scenarios {
  expect command.run(quay.replace(`"pressure": 10`, `"pressure": 1e300`))
    == complained("the pressure at 0.000 m is too great to calculate with")
}

test "an absurd pressure in a case is blamed on that case" with scenarios {
  crane = `{"name": "Crane", "loads": [{"type": "uniform", "pressure": 1e300}]}`
  expect command.run(with_cases(quay, crane))
    == complained("case \"Crane\": the pressure at 0.000 m is too great to calculate with")
}

// Returns the rows of the pressure table, with one space between words.
fn pressure_rows(input: Str) -> List<Text> {
  (_, table_text) = command.run(input).stdout.cut_text("PRESSURES")
  lines = (table_text else panic("there's no pressure table")).lines()
  lines[3..].map(line => line.words().list().join(" "))
}

test "the pressure table shows each boundary from both sides, down to the toe" with scenarios {
  layers = [
    layer("A", 2.345, 18, 30),
    layer("B", 2.346, 18, 0),
    layer("C", 6, 18, 30),
    layer("D", 8.5, 18, 30),
    layer("E", 20, 18, 0),
  ]
  expect pressure_rows(wall_json(layers, passive_factor: 1)) == [
    "0.000 0.0 0.0 0.0 0.0 0.0 0.0 0.0 A",
    "1.000 6.0 0.0 0.0 0.0 6.0 0.0 6.0 A anchor",
    "2.000 12.0 0.0 0.0 0.0 12.0 0.0 12.0 A",
    "2.345 14.1 0.0 0.0 0.0 14.1 0.0 14.1 A layer bottom",
    "2.345 42.2 0.0 0.0 0.0 42.2 0.0 42.2 B",
    "2.346 42.2 0.0 0.0 0.0 42.2 0.0 42.2 B layer bottom",
    "2.346 14.1 0.0 0.0 0.0 14.1 0.0 14.1 C",
    "3.000 18.0 0.0 0.0 0.0 18.0 0.0 18.0 C",
    "4.000 24.0 0.0 0.0 0.0 24.0 0.0 24.0 C",
    "5.000 30.0 0.0 0.0 0.0 30.0 0.0 30.0 C",
    "6.000 36.0 0.0 0.0 0.0 36.0 0.0 36.0 C layer bottom, floor",
    "6.000 36.0 0.0 0.0 0.0 36.0 0.0 36.0 D floor",
    "7.000 42.0 0.0 0.0 0.0 42.0 54.0 -12.0 D",
    "8.000 48.0 0.0 0.0 0.0 48.0 108.0 -60.0 D",
    "8.307 49.8 0.0 0.0 0.0 49.8 124.6 -74.7 D balance",
    "8.500 51.0 0.0 0.0 0.0 51.0 135.0 -84.0 D layer bottom, toe",
  ]
}

test "every figure that's printed for a random wall is right" with scenarios {
  set_time_limit(120s)
  family = each(Family.all)
  for seed in 0..family.printed {
    described = family.wall(seed)
    read_back.expect_right_report(described, command.run(json.encode(described)))
  }
}

// The exit code, and the DESIGN block if there is one.
fn printed_design(described: wall.Wall) -> (Int, Text?) {
  run = command.run(json.encode(described))
  (run.exit_code, if run.exit_code == 0 { run.stdout.cut_text("\n\n").0 } else { none })
}

test "reordering the listed cases never changes the printed design" with scenarios {
  set_time_limit(120s)
  family = each(Family.with_cases, Family.with_factored_cases)
  for seed in 0..100 {
    described = family.wall(seed)
    reordered = wall.Wall { ..described, cases: described.cases.reversed() }
    expect printed_design(reordered) == printed_design(described)
  }
}

test "the demands at the balance depth are printed when they're the worse ones" with scenarios {
  // That's rare in the random walls. The first of these has the worse force there, and the second
  // has the worse bending.
  (cohesion, anchor, increment) = each((40.0, 1000, 5000), (45.0, 3000, 4000))
  described = wall.Wall {
    ..samples.with_no_least_pressure([samples.clay(20, cohesion)]),
    anchor_depths: [wall.Metres.units(anchor)],
    length_increment: wall.Metres.units(increment),
  }

  best =
    design.solve(described, load_case.all_of(described)).best else panic("the wall was refused")
  (first, second) = (best.envelope.analyses[0].at_balance, best.envelope.analyses[0].as_ordered)
  expect first.anchor_force.ceil_div(100) > second.anchor_force.ceil_div(100)
    or first.peak_bending.ceil_div(100) > second.peak_bending.ceil_div(100)

  read_back.expect_right_report(described, command.run(json.encode(described)))
}

fn expect_extremes_are_handled(file: Str, field: Str) {
  number = each("0", "1e-320", "0.001", "89.9999999", "1000", "1e8", "9000000000000000", "1.7e308")
  expect file.contains(field)
  run = command.run(file.replace(field, "{field.cut(':').0}: {number}"))
  expect run.exit_code <= 2 and (run.exit_code == 0) == run.stderr.is_empty()
  expect not ["NaN", "inf", "Infinity"].any(word => run.stdout.contains(word))
}

test "extreme numbers get a design or a complaint, and never a crash" with scenarios {
  field = each(
    `"excavation_depth": 7.0`,
    `"bottom": 2.5`,
    `"unit_weight": 18`,
    `"saturated_unit_weight": 21`,
    `"friction_angle": 36`,
    `"cohesion": 5`,
    `"front": 3.0`,
    `"pressure": 25`,
    `"distance": 3`,
    `"width": 2`,
    `"passive_factor": 1.5`,
    `"length_increment": 0.5`,
    `"mass": 128`,
    `"modulus": 1800`,
    `"allowable_stress": 160`,
  )

  expect_extremes_are_handled(quay, field)
}

test "extreme numbers in the optional parts don't crash either" with scenarios {
  field = each(
    `"ka": 0.25`,
    `"kp": 4.5`,
    `"unit_weight": 10.1`,
    `"behind": 2.0`,
    `"force": 15`,
    `"distance": 4`,
    `"least_pressure_gradient": 6.5`,
    `"least_embedment": 1.25`,
    `"embedment_factor": 1.15`,
  )
  expect_extremes_are_handled(full_quay(), field)
}

test "extreme weights don't crash where there's no saturated weight to limit them" with scenarios {
  file = quay.replace(`"saturated_unit_weight": 20, `, "")
  expect_extremes_are_handled(file, `"unit_weight": 18`)
}

test "extreme moduli don't crash where the mass is too great to limit them" with scenarios {
  file = quay.replace(`"mass": 128`, `"mass": 9000000000000000`)
  expect_extremes_are_handled(file, `"modulus": 1800`)
}

fn crust_wall_with(cases: Str) -> Text {
  json.encode(wall.Wall {
    ..samples.crust_wall(),
    cases: json.decode<wall.ListedCases>("[{cases}]"),
  })
}

test "cases govern by their printed figures, so several may" with scenarios {
  // The feather adds a few newtons, which don't show.
  input = crust_wall_with(
    `{"name": "Feather", "loads": [{"type": "uniform", "pressure": 0.001}]}, `
      + `{"name": "Flooded", "water": {"behind": 6, "front": 3, "unit_weight": 9.8}, "least_embedment": 2}`
  )

  case_table = """
    CASES (forces are for the chosen anchor and pile)
    Case     Floor (m)  Length alone (m)  Force (kN)  Bending (kNm)  Governs
    Main         6.000             7.000        57.6          110.6  force, bending
    Feather      6.000             7.000        57.6          110.6  force, bending
    Flooded      6.000             8.000        35.1           44.9
    No shorter pile holds with enough embedment in every case.
    """

  output = command.run(input).stdout
  expect output.contains(case_table) and not output.contains("made longer")
}

test "a refusal gives each case's reason once, after its name" with scenarios {
  cases = `{"name": "Dig", "excavation_depth": 5.5}, {"name": "Scour", "excavation_depth": 19}`
  file = wall_json([sand], anchors: [0, 1, 4, 5], passive_factor: 1)
  expect command.run(with_cases(file, cases)).stderr
    == "sheetpile: the wall is refused: Scour: needs soil below the deepest described layer; "
      + "Dig: anchor too low: the wall would tip over it; "
      + "Main: anchor too low: the wall would tip over it\n"
}
