// Reads a printed report as the engineer would, and checks its figures. This calls none of the code
// that lays out the report.
import server/scenarios { CommandResult }
import ./design { Design, Trial }
import ./envelope { Envelope }
import ./forces { Forces }
import ./load_case
import ./model { Point }
import ./one_case { Analysis }
import ./samples { is_near }
import ./wall { Wall }

// The lines of the paragraph that starts with `title`, without that first one.
fn paragraph(report: Str, title: Str) -> List<Text> {
  found = report.split_text("\n\n").first_where(text => text.starts_with(title))
    else panic("a part of the report is missing")
  found.lines()[1..].map(line => Text(line))
}

// Columns are at least two spaces apart.
fn cells(line: Str) -> List<Text> {
  line.split_text("  ").filter(cell => not cell.is_blank()).map(cell => Text(cell.trim()))
}

fn rows(report: Str, title: Str) -> List<List<Text>> {
  paragraph(report, title).map(line => cells(line))
}

fn in_metres(millimetres: Int) -> Text { "{millimetres / 1000}.{(millimetres % 1000).zero_pad(3)}" }

// Divides, and rounds up to one decimal place.
fn rounded_up(amount: Int, divisor: Int) -> Text {
  tenths = (amount * 10).ceil_div(divisor)
  "{tenths / 10}.{tenths % 10}"
}

// True if the cell is `expected` to the nearest `unit`, where the model may be out by `slack`.
fn shows(cell: Str, expected: F64, unit: F64 = 0.1, slack: F64 = 1e-6) -> Bool {
  cell.to_float() is some(number) and is_near(number, expected, unit / 2.0 + slack)
}

fn landmarks(wall: Wall, analysis: Analysis) -> List<(Int, Text)> {
  var marks: List<(Int, Text)> = [(analysis.anchor(), "anchor")]
  if wall.water is some(water) {
    marks += [(water.behind.units, "water behind"), (water.front.units, "water in front")]
  }

  marks + [
    (wall.excavation_depth.units, "floor"),
    (analysis.balance_depth(), "balance"),
    (analysis.length(), "toe"),
  ]
}

// The rows that NOTES.md asks for, each as a depth and whether it's just below that depth.
fn expected_places(wall: Wall, analysis: Analysis) -> List<(Int, Bool)> {
  toe = analysis.length()
  var places = Set<(Int, Bool)>()
  for depth in wall.layers.map(layer => Int(layer.bottom.units))
      + [wall.excavation_depth.units, toe] {
    places.extend([(depth, false), (depth, true)])
  }

  for depth in 0..toe by 1000 { places.add((depth, true)) }
  for (depth, _) in landmarks(wall, analysis) { places.add((depth, true)) }
  places.keys().filter(place => place < (toe, true)).sorted()
}

fn expect_pressures(wall: Wall, points: [Point], analysis: Analysis, report: Str) {
  printed = rows(report, "PRESSURES")
  places = expected_places(wall, analysis)
  expect printed[2..].map(row => row[0]) == places.map(((depth, _)) => in_metres(depth))

  for i, (depth, is_below) in places {
    (z, stresses) = if is_below {
      (F64(depth) / 1000.0 + 1e-12, points[depth].top)
    } else {
      (F64(depth) / 1000.0 - 1e-12, points[depth - 1].bottom)
    }

    layer =
      wall.layers.first_where(each => z < F64(each.bottom)) else panic("a row is below the soil")
    parts = model.parts_at(wall, layer, z, stresses)
    net = parts.pushing() - parts.resisting
    figures = [
      parts.earth,
      parts.loads,
      parts.pore_behind,
      parts.pore_front,
      parts.pushing(),
      parts.resisting,
      net,
    ]

    row = printed[2 + i]
    for column, figure in figures { expect shows(row[1 + column], figure) }

    var notes = landmarks(wall, analysis).filter(mark => mark.0 == depth).map(mark => mark.1)
    if layer.bottom.units == depth { notes.insert(0, "layer bottom") }
    expect row[8] == layer.name and row[9..].join("") == notes.join(", ")
    expect not row.has("-0.0")
  }
}

// The anchor force in N and the bending in N·m, each at whichever length is worse.
fn demands(analysis: Analysis) -> (Int, Int) {
  (first, second) = (analysis.at_balance, analysis.as_ordered)
  (max(first.anchor_force, second.anchor_force), max(first.peak_bending, second.peak_bending))
}

fn worst_demands(envelope: Envelope) -> (Int, Int) {
  var force = 0, bending = 0
  for (case_force, case_bending) in envelope.analyses.map(demands) {
    force = max(force, case_force)
    bending = max(bending, case_bending)
  }

  (force, bending)
}

fn expect_summary(walls: [Wall], best: Design, report: Str) {
  (pile, section) = (best.envelope.analyses[0].as_ordered.pile, best.section)
  floor = walls.map(wall => wall.excavation_depth.units).sorted()[walls.size - 1]
  (force, bending) = worst_demands(best.envelope)
  stress = rounded_up(bending * 1000, section.modulus.units)
  (mass, allowed) = (F64(section.mass), F64(section.allowable_stress))
  (depth, height) = (in_metres(pile.anchor), in_metres(floor - pile.anchor))

  expect rows(report, "DESIGN") == [
    [
      "Pile length",
      "{in_metres(pile.toe)} m, of which {in_metres(pile.toe - floor)} m is below the floor",
    ],
    ["Anchor", "{depth} m below the top, {height} m above the floor"],
    ["Anchor force", "{rounded_up(force, 1000)} kN"],
    ["Peak bending", "{rounded_up(bending, 1000)} kNm"],
    ["Section", "{section.name}, {mass} kg/m2, stressed to {stress} of {allowed} MPa"],
  ]
}

fn numbers_in(text: Str) -> List<F64> { text.words().filter_map(word => word.to_float()) }

fn expect_conditions(wall: Wall, report: Str) {
  var water = List<F64>(), loads = List<F64>()
  if wall.water is some(given) {
    water = [F64(given.behind), F64(given.front), given.unit_weight]
  }

  for load in wall.loads {
    match load {
      :uniform(uniform) => loads.push(uniform.pressure)
      :strip(strip) => loads.append([strip.pressure, strip.width, strip.distance])
      :line(line) => loads.append([line.force, line.distance])
    }
  }

  var expected: List<List<F64>> = [
    [F64(wall.excavation_depth)],
    water,
    loads,
    [F64(wall.passive_factor)],
    [F64(wall.least_pressure_gradient)],
    [F64(wall.least_embedment)],
  ]

  if wall.embedment_factor != 1 { expected.insert(4, [F64(wall.embedment_factor)]) }
  expect paragraph(report, "CONDITIONS").map(line => numbers_in(line)) == expected
}

fn expect_soil(wall: Wall, report: Str) {
  printed = rows(report, "SOIL")
  expect printed.size == 1 + wall.layers.size
  for i, layer in wall.layers {
    (row, (ka, kp)) = (printed[1 + i], model.coefficients(layer))
    expect row[0] == layer.name and row[1] == in_metres(layer.bottom.units)
    expect shows(row[2], ka, 0.001) and shows(row[3], kp, 0.001)
  }
}

fn demand_cells(envelope: Envelope) -> List<Text> {
  (force, bending) = worst_demands(envelope)
  length = envelope.analyses[0].as_ordered.pile.toe
  [in_metres(length), rounded_up(force, 1000), rounded_up(bending, 1000)]
}

fn case_names(wall: Wall) -> List<Text> { [Text("Main")] + wall.cases.map(case => Text(case.name)) }

// Whatever the report says of shorter piles has to be true of them.
fn expect_no_shorter_pile(walls: [Wall], envelope: Envelope, sentence: Str) {
  anchor = F64(envelope.anchor) / 1000.0
  choices = walls.map(wall => {
    points = model.model_points(wall)
    Set.of(
      if sentence.contains("with enough embedment") {
        model.lengths_that_would_do(wall, points, anchor)
      } else {
        model.lengths_that_hold(wall, points, anchor)
      }
    )
  })

  for shorter in 0..envelope.length by walls[0].length_increment.units {
    expect not choices.all(lengths => lengths.has(shorter))
  }
}

fn expect_cases(walls: [Wall], envelope: Envelope, report: Str) {
  (printed, ordered) = (rows(report, "CASES")[1..], demand_cells(envelope))
  var expected = List<List<Text>>()
  for i, name in case_names(walls[0]) {
    (force, bending) = demands(envelope.analyses[i])
    var row: List<Text> = [
      name,
      in_metres(walls[i].excavation_depth.units),
      in_metres(envelope.analyses[i].alone.pile.toe),
      rounded_up(force, 1000),
      rounded_up(bending, 1000),
    ]

    var governs = List<Text>()
    if row[2] == ordered[0] { governs.push("length") }
    if row[3] == ordered[1] { governs.push("force") }
    if row[4] == ordered[2] { governs.push("bending") }
    if not governs.is_empty() { row.push(governs.join(", ")) }
    expected.push(row)
  }

  if expected.all(row => row[2] != ordered[0]) {
    expect_no_shorter_pile(walls, envelope, printed[printed.size - 1][0])
    expected.push(["No shorter pile holds with enough embedment in every case."])
  }

  expect printed == expected
}

fn expect_trials(wall: Wall, trials: [Trial], report: Str) {
  printed = rows(report, "ANCHOR LEVELS TRIED")
  expect printed[1..].map(row => row[0]) == wall.anchor_depths.map(depth => in_metres(depth.units))
  for i, trial in trials {
    row = printed[1 + i]
    match trial.outcome {
      :designed(Design { envelope, section }) => {
        expect row[1..4] == demand_cells(envelope) and row[5] == section.name
        expect shows(row[4], F64(section.mass) * F64(envelope.length) / 1000.0)
      }
      :no_section(envelope) =>
        expect row[1..] == demand_cells(envelope) + ["-", "no section is strong enough"]
      :rejected(rejected) => {
        var reason = Text(rejected.why.reason)
        if rejected.blamed is some(at) and not wall.cases.is_empty() {
          reason = "{case_names(wall)[at]}: {reason}"
        }

        expect row[1..] == ["-", "-", "-", "-", reason]
      }
    }
  }
}

fn expect_check_column(points: [Point], forces: Forces, column: [Text]) {
  [length, pushing, resisting, used, force, bending, peak_depth] =
    column else panic("the checks should have seven rows")

  (pile, anchor) = (points[..forces.pile.toe], F64(forces.pile.anchor) / 1000.0)
  (moment, slack) = (model.pushing_moment(pile, anchor), model.moment_slack(pile))
  expect shows(pushing, moment, slack: slack)
  expect shows(resisting, moment + model.spare_moment(pile, anchor), slack: slack)
  expect shows(used, F64(forces.pile.share) / 1e10)
  expect length == in_metres(forces.pile.toe) and peak_depth == in_metres(forces.peak_depth)
  expect force == rounded_up(forces.anchor_force, 1000)
  expect bending == rounded_up(forces.peak_bending, 1000)
}

fn expect_checks(wall: Wall, points: [Point], analysis: Analysis, report: Str) {
  printed = rows(report, "CHECKS")
  expect_check_column(points, analysis.at_balance, printed[1..8].map(row => row[1]))
  expect_check_column(points, analysis.as_ordered, printed[1..8].map(row => row[2]))

  increment = wall.length_increment.units
  var first_try = analysis.balance_depth().ceil_div(increment) * increment, notes = List<Text>()
  var with_margin = first_try
  while not model.has_margin(wall, analysis.balance_depth(), with_margin) {
    with_margin += increment
  }

  if with_margin != first_try {
    notes.push("The embedment factor needs a pile of {in_metres(with_margin)} m.")
  }

  if first_try - wall.excavation_depth.units < wall.least_embedment.units {
    while first_try - wall.excavation_depth.units < wall.least_embedment.units {
      first_try += increment
    }

    notes.push("The least embedment needs a pile of {in_metres(first_try)} m.")
  }

  first_try = max(first_try, with_margin)
  anchor = F64(analysis.anchor()) / 1000.0
  if model.spare_moment(points[..first_try], anchor) < 0.0 {
    notes.push(
      "Rounded up to {in_metres(first_try)} m, the toe didn't hold, so the pile was made longer."
    )
  }

  reached = model.balance_depths(wall, points[..analysis.length_alone()], anchor)
  if wall.embedment_factor != 1 and reached.size > 1 {
    last = in_metres(reached[reached.size - 1])
    notes.push("The moments balance again at {last} m, so the margin counts from there.")
  }

  expect printed[8..].map(row => row[0]) == notes
}

// The part of the report that's about each case.
fn case_reports(wall: Wall, report: Str) -> List<Text> {
  if wall.cases.is_empty() { return [report] }

  parts = report.split_text("\nCASE ").list()[1..].map(part => Text(part))
  expect parts.map(part => Text(part.cut('\n').0)) == case_names(wall)
  parts
}

// The solution itself is compared with the model in model.tests.
pub fn expect_right_report(wall: Wall, run: CommandResult) {
  solution = design.solve(wall, load_case.all_of(wall))
  (walls, reports) = (model.separate_walls(wall), case_reports(wall, run.stdout))
  expect_trials(wall, solution.trials, run.stdout)
  for i, report in reports {
    expect_conditions(walls[i], report)
    expect_soil(walls[i], report)
  }

  titles = run.stdout.split_text("\n\n").filter_map(text => text.words().first()).join(" ")
  best = solution.best else {
    var reasons = List<Text>()
    for row in rows(run.stdout, "ANCHOR LEVELS TRIED")[1..] { reasons.push_unique(row[5]) }
    expect run.stderr == "sheetpile: the wall is refused: {reasons.join("; ")}\n"
    expect run.exit_code == 1
    if wall.cases.is_empty() {
      expect titles == "CONDITIONS SOIL ANCHOR"
    } else {
      expect titles == "ANCHOR" + " CASE CONDITIONS SOIL".repeat(walls.size)
    }

    return
  }

  expect (run.exit_code, run.stderr) == (0, "")
  expect_summary(walls, best, run.stdout)
  if wall.cases.is_empty() {
    expect titles == "DESIGN CONDITIONS SOIL ANCHOR CHECKS PRESSURES"
  } else {
    expect titles
      == "DESIGN CASES ANCHOR" + " CASE CONDITIONS SOIL CHECKS PRESSURES".repeat(walls.size)
    expect_cases(walls, best.envelope, run.stdout)
  }

  for i, report in reports {
    points = model.model_points(walls[i])
    expect_checks(walls[i], points, best.envelope.analyses[i], report)
    expect_pressures(walls[i], points, best.envelope.analyses[i], report)
  }
}
