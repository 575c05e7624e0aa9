// The text that the engineer reads.
import unicode
import ./design { Design, Trial }
import ./diagram { Diagrams }
import ./envelope { Envelope, Rejected }
import ./forces { Forces, whole_share }
import ./load_case { LoadCase }
import ./loads { Load }
import ./one_case { Analysis }
import ./pile_length
import ./pressure { Ground }
import ./stations { Station }
import ./wall { Metres, Section, Wall }

pub fn design_text(cases: [LoadCase], trials: [Trial], best: Design) -> Text {
  analyses = best.envelope.analyses
  if cases is [only] {
    return [
      summary(cases, best),
      inputs(only.wall),
      trial_table(cases, trials),
      workings(only, analyses[0]),
    ].join("\n")
  }

  var parts: List<Text> = [
    summary(cases, best),
    case_table(cases, best.envelope),
    trial_table(cases, trials),
  ]
  for i, case in cases {
    parts += [heading(case), inputs(case.wall), workings(case, analyses[i])]
  }

  parts.join("\n")
}

// Shows what was tried, so that the engineer can see what to change.
pub fn refusal_text(cases: [LoadCase], trials: [Trial]) -> Text {
  if cases is [only] {
    return [inputs(only.wall), trial_table(cases, trials)].join("\n")
  }

  var parts: List<Text> = [trial_table(cases, trials)]
  for case in cases { parts += [heading(case), inputs(case.wall)] }
  parts.join("\n")
}

fn heading(case: LoadCase) -> Text { "CASE {case.name}\n" }

fn inputs(wall: Wall) -> Text { [conditions(wall), soil_table(wall)].join("\n") }

fn workings(case: LoadCase, analysis: Analysis) -> Text {
  (anchor, balance) = (analysis.anchor(), analysis.balance_depth())
  reasons = pile_length.explain(case.wall, case.diagrams, anchor, balance, analysis.length_alone())
  checks = check_table(case.diagrams, analysis) + length_notes(reasons)
  [checks, pressure_table(case.wall, analysis)].join("\n")
}

// Gives each different reason once.
pub fn refusal_reason(cases: [LoadCase], trials: [Trial]) -> Text {
  var reasons = List<Text>()
  for trial in trials {
    match trial.outcome {
      :designed(_) => {}
      :no_section(_) => reasons.push_unique(no_section)
      :rejected(rejected) => reasons.push_unique(reason(cases, rejected))
    }
  }

  reasons.join("; ")
}

fn reason(cases: [LoadCase], rejected: Rejected) -> Text {
  if cases.size > 1 and rejected.blamed is some(at) {
    return "{cases[at].name}: {rejected.why.reason}"
  }

  rejected.why.reason
}

const no_section = "no section is strong enough"

pub fn metres(millimetres: Int) -> Text {
  claim Metres.read(result) is some(shown) and shown.units == millimetres

  Metres.units(millimetres).text()
}

// Shows N as kN, or N·m as kN·m. It rounds up, so that a demand is never understated.
fn kilo(amount: Int) -> Text {
  claim Tenths.read(result) is some(shown) and amount <= shown.units * 100 < amount + 100

  tenths(amount.ceil_div(100))
}

// Shows the stress in a section in MPa, rounded up. That's a N·m for each cm³.
fn stress(section: Section, newton_metres: Int) -> Text {
  require newton_metres >= 0
  claim Tenths.read(result) is some(shown)
    and (shown.units - 1) * section.modulus.units
      < newton_metres * 10 * 1000
      <= shown.units * section.modulus.units

  modulus = section.modulus.units
  tenths(Int((i128(newton_metres) * 10_000 + modulus - 1) / modulus))
}

type Tenths = Decimal(1)

fn tenths(count: Int) -> Text { Tenths.units(count).text() }

fn summary(cases: [LoadCase], best: Design) -> Text {
  // Each figure that the engineer orders from follows its own label.
  claim result.contains("Pile length   {metres(best.envelope.length)} m,")
  claim result.contains("Anchor        {metres(best.envelope.anchor)} m below the top")
  claim result.contains("Anchor force  {kilo(best.envelope.anchor_force)} kN")
  claim result.contains("Peak bending  {kilo(best.envelope.peak_bending)} kNm")
  claim result.contains("Section       {best.section.name},")
  claim result.contains("stressed to {stress(best.section, best.envelope.peak_bending)} of")

  envelope = best.envelope
  floor = cases.map(case => case.wall.excavation_depth.units).max() else panic("there's no case")
  section = best.section
  allowed = section.allowable_stress.text().without_trailing_zeros()
  mass = section.mass.text().without_trailing_zeros()

  """
    DESIGN (for each metre of wall)
    Pile length   {metres(envelope.length)} m, of which {metres(envelope.length - floor)} m is below the floor
    Anchor        {metres(envelope.anchor)} m below the top, {metres(floor - envelope.anchor)} m above the floor
    Anchor force  {kilo(envelope.anchor_force)} kN
    Peak bending  {kilo(envelope.peak_bending)} kNm
    Section       {section.name}, {mass} kg/m2, stressed to {stress(section, envelope.peak_bending)} of {allowed} MPa

    """
}

fn case_table(cases: [LoadCase], envelope: Envelope) -> Text {
  var rows: List<List<Text>> = [
    ["Case", "Floor (m)", "Length alone (m)", "Force (kN)", "Bending (kNm)", "Governs"],
  ]

  design_cells = demand_cells(envelope)
  for i, case in cases {
    analysis = envelope.analyses[i]
    cells: List<Text> = [
      metres(analysis.length_alone()),
      kilo(analysis.anchor_force()),
      kilo(analysis.peak_bending()),
    ]

    var governs = List<Text>()
    for column, demand in ["length", "force", "bending"] {
      if cells[column] == design_cells[column] { governs.push(demand) }
    }

    rows.push([Text(case.name), "{case.wall.excavation_depth}"] + cells + [governs.join(", ")])
  }

  var text = "CASES (forces are for the chosen anchor and pile)\n"
  text.add(unicode.format_table(rows, [:left, :right, :right, :right, :right]))
  if envelope.analyses.all(analysis => analysis.length_alone() < envelope.length) {
    text.add("No shorter pile holds with enough embedment in every case.\n")
  }

  text
}

// Repeats the conditions, so that one that was left out of the file is noticed.
fn conditions(wall: Wall) -> Text {
  water = if wall.water is some(levels) {
    "at {levels.behind} m behind and {levels.front} m in front, {levels.unit_weight} kN/m3"
  } else {
    "none"
  }

  loads = if wall.loads.is_empty() { "none" } else { wall.loads.map(describe_load).join("; ") }

  var text: Text = """
    CONDITIONS (depths are below the top of the wall)
    Excavation floor  {wall.excavation_depth} m
    Water             {water}
    Surface loads     {loads}
    Passive factor    {wall.passive_factor}

    """

  if wall.embedment_factor > 1 {
    text.add("Embedment factor  {wall.embedment_factor.text().without_trailing_zeros()}\n")
  }

  text + """
    Least pressure    {wall.least_pressure_gradient} kPa for each metre of depth, in soil with cohesion
    Least embedment   {wall.least_embedment} m

    """
}

fn describe_load(load: Load) -> Text {
  match load {
    :uniform(uniform) => "{uniform.pressure} kPa everywhere"
    :strip(strip) => "{strip.pressure} kPa on a {strip.width} m strip {strip.distance} m back"
    :line(line) => "{line.force} kN/m on a line {line.distance} m back"
  }
}

fn soil_table(wall: Wall) -> Text {
  var rows: List<List<Text>> = [["Layer", "Bottom (m)", "Ka", "Kp"]]
  for layer in wall.layers {
    ka = pressure.active_coefficient(layer)
    kp = pressure.passive_coefficient(layer)
    rows.push([layer.name, "{layer.bottom}", ka.to_fixed(3), kp.to_fixed(3)])
  }

  "SOIL\n" + unicode.format_table(rows, [:left, :right, :right, :right])
}

fn trial_table(cases: [LoadCase], trials: [Trial]) -> Text {
  var rows: List<List<Text>> = [
    ["Depth (m)", "Length (m)", "Force (kN)", "Bending (kNm)", "Steel (kg)", "Section"],
  ]

  for trial in trials {
    cells: List<Text> = match trial.outcome {
      :designed(design) => demand_cells(design.envelope) + [kilograms(design), design.section.name]
      :no_section(envelope) => demand_cells(envelope) + ["-", no_section]
      :rejected(rejected) => ["-", "-", "-", "-", reason(cases, rejected)]
    }

    rows.push([metres(trial.anchor)] + cells)
  }

  "ANCHOR LEVELS TRIED\n" + unicode.format_table(rows, [:right, :right, :right, :right, :right])
}

fn demand_cells(envelope: Envelope) -> List<Text> {
  [metres(envelope.length), kilo(envelope.anchor_force), kilo(envelope.peak_bending)]
}

fn kilograms(design: Design) -> Text { (F64(design.steel()) / 1e6).to_fixed(1) }

fn check_table(diagrams: Diagrams, analysis: Analysis) -> Text {
  at_balance = check_lines(diagrams, analysis.at_balance)
  as_ordered = check_lines(diagrams, analysis.as_ordered)
  var rows: List<List<Text>> = [["", "At balance", "As ordered"]]
  for i, (label, figure) in at_balance { rows.push([label, figure, as_ordered[i].1]) }

  "CHECKS (pushing and resisting moments are about the anchor)\n"
    + unicode.format_table(rows, [:left, :right, :right])
}

fn length_notes(reasons: pile_length.Reasons) -> Text {
  var text = ""
  if reasons.for_factor is some(length) {
    text.add("The embedment factor needs a pile of {metres(length)} m.\n")
  }

  if reasons.for_least_embedment is some(length) {
    text.add("The least embedment needs a pile of {metres(length)} m.\n")
  }

  if reasons.kicked_out_at is some(length) {
    text.add(
      "Rounded up to {metres(length)} m, the toe didn't hold, so the pile was made longer.\n"
    )
  }

  if reasons.later_balance is some(depth) {
    text.add("The moments balance again at {metres(depth)} m, so the margin counts from there.\n")
  }

  text
}

fn check_lines(diagrams: Diagrams, forces: Forces) -> List<(Text, Text)> {
  pile = forces.pile
  [
    ("Length (m)", metres(pile.toe)),
    ("Pushing moment (kNm)", moment_text(diagrams.pushing.moment(pile.anchor, pile.toe))),
    ("Resisting moment (kNm)", moment_text(diagrams.resisting.moment(pile.anchor, pile.toe))),
    ("Resistance used (%)", (100.0 * F64(pile.share) / F64(whole_share)).to_fixed(1)),
    ("Anchor force (kN)", kilo(forces.anchor_force)),
    ("Peak bending (kNm)", kilo(forces.peak_bending)),
    ("Depth of peak (m)", metres(forces.peak_depth)),
  ]
}

fn moment_text(moment: i128) -> Text {
  (F64(moment) / F64(diagram.moment_units_per_newton_metre) / 1000.0).to_fixed(1)
}

fn pressure_table(wall: Wall, analysis: Analysis) -> Text {
  ground = Ground(wall)
  var rows: List<List<Text>> = [
    ["Depth", "Active", "Strip,", "Water", "Water", "Pushing", "Resisting", "Net", "Layer", "At"],
    ["(m)", "earth", "line", "behind", "in front"],
  ]

  for station in stations.along(wall, analysis) {
    notes = stations.landmarks(wall, analysis, station.depth)
    rows.push(pressure_row(ground, station, notes))
  }

  "PRESSURES (kPa; resisting is passive earth divided by the passive factor)\n"
    + unicode.format_table(rows, List.filled(8, unicode.Align.right))
}

fn pressure_row(ground: Ground, station: Station, take notes: List<Text>) -> List<Text> {
  (slice, fraction) = match station.side {
    :above => (station.depth - 1, 1.0)
    :below => (Int(station.depth), 0.0)
  }

  layer = ground.layer_of(slice)
  if layer.bottom.units == station.depth { notes.insert(0, "layer bottom") }

  here = ground.pressures(slice, fraction)
  figures = [
    here.active,
    here.local_loads,
    here.water_behind,
    here.water_front,
    here.pushing(),
    here.passive,
    here.pushing() - here.passive,
  ]

  [metres(station.depth)] + figures.map(kilopascals) + [Text(layer.name), notes.join(", ")]
}

fn kilopascals(pressure: F64) -> Text {
  text = pressure.to_fixed(1)
  if text == "-0.0" { "0.0" } else { text }
}
