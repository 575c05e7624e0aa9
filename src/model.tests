// Compares the design with a plain model, on random walls. The model calls none of the program's
// code. It works down the wall in floats, from total stresses, and gets the bending from the shear.
import math { pi }
import ./design { Outcome }
import ./diagram
import ./envelope { Envelope, Rejected }
import ./forces { Forces }
import ./load_case
import ./loads { Load }
import ./one_case { Analysis }
import ./random_walls { Family }
import ./rejection { Rejection }
import ./report
import ./samples { is_near }
import ./wall { Layer, Wall, Water }

const step = 0.001

// The total vertical stress on each side of the wall, in kPa.
pub data Stresses { behind: F64, front: F64 }

// The pressures at the middle of one step, in kPa, and the stresses at its ends.
pub data Point { depth: F64, pushing: F64, resisting: F64, top: Stresses, bottom: Stresses }

pub data Parts { earth: F64, loads: F64, pore_behind: F64, pore_front: F64, resisting: F64 }

pub fn Parts.pushing(self) -> F64 { @earth + @pore_behind - @pore_front + @loads }

fn load_pressure(load: Load, z: F64, height: F64) -> F64 {
  match load {
    :uniform(_) => 0.0
    :strip(strip) => {
      (near, far) = (strip.distance, strip.distance + strip.width)
      2.0 * strip.pressure / pi * (strip_integral(far, z) - strip_integral(near, z))
    }
    :line(line) => {
      (m, n) = (max(line.distance / height, 0.4), z / height)
      4.0 / pi * line.force / height * m * m * n / (m * m + n * n).powi(2)
    }
  }
}

fn strip_integral(x: F64, z: F64) -> F64 { (x / z).atan() - x * z / (x * x + z * z) }

pub fn coefficients(layer: Layer) -> (F64, F64) {
  sine = layer.friction_angle.to_radians().sin()
  (layer.ka else ((1.0 - sine) / (1.0 + sine)), layer.kp else ((1.0 + sine) / (1.0 - sine)))
}

fn water_of(wall: Wall) -> Water { wall.water else Water { behind: 1000, front: 1000 } }

pub fn parts_at(wall: Wall, layer: Layer, z: F64, total: Stresses) -> Parts {
  (height, water) = (F64(wall.excavation_depth), water_of(wall))
  pore_behind = water.unit_weight * max(z - F64(water.behind), 0.0)
  pore_front = water.unit_weight * max(z - F64(water.front), 0.0)
  (ka, kp) = coefficients(layer)
  passive = kp * (total.front - pore_front) + 2.0 * layer.cohesion * kp.sqrt()
  without_cohesion = ka * (total.behind - pore_behind)
  counted = if z > height { pore_behind } else { pore_behind - min(pore_behind, pore_front) }
  candidates = [
    0.0,
    without_cohesion - 2.0 * layer.cohesion * ka.sqrt(),
    min(wall.least_pressure_gradient * z - counted, without_cohesion),
  ]

  Parts {
    earth: candidates.max() else panic("there are three candidates"),
    loads: wall.loads.sum(load => load_pressure(load, z, height)),
    pore_behind,
    pore_front,
    resisting: if z > height { passive / wall.passive_factor } else { 0.0 },
  }
}

pub fn model_points(wall: Wall) -> List<Point> {
  (height, water) = (F64(wall.excavation_depth), water_of(wall))
  var top = Stresses { behind: 0.0, front: water.unit_weight * max(height - F64(water.front), 0.0) }
  for load in wall.loads {
    if load is :uniform(uniform) { top.behind += uniform.pressure }
  }

  var points = List<Point>()
  loop {
    z = (F64(points.size) + 0.5) * step
    layer = wall.layers.first_where(each => z < F64(each.bottom)) else return points
    wet = layer.saturated_unit_weight else layer.unit_weight
    var bottom = top
    bottom.behind += step * (if z > F64(water.behind) { wet } else { layer.unit_weight })
    if z > height {
      bottom.front += step * (if z > F64(water.front) { wet } else { layer.unit_weight })
    }

    middle = Stresses {
      behind: (top.behind + bottom.behind) / 2.0,
      front: (top.front + bottom.front) / 2.0,
    }

    parts = parts_at(wall, layer, z, middle)
    points.push(Point {
      depth: z,
      pushing: parts.pushing(),
      resisting: parts.resisting,
      top,
      bottom,
    })

    top = bottom
  }
}

pub fn pushing_moment(points: [Point], pivot: F64) -> F64 {
  points.sum(point => point.pushing * (point.depth - pivot) * step)
}

// The moment about the anchor that the soil in front has to spare, in kN·m.
pub fn spare_moment(points: [Point], anchor: F64) -> F64 {
  points.sum(point => (point.resisting - point.pushing) * (point.depth - anchor) * step)
}

// The program rounds two pressures by up to 0.5 Pa each. This is the most that can do to a moment.
pub fn moment_slack(points: [Point]) -> F64 { 0.001 * (F64(points.size) * step).powi(2) / 2.0 }

// The share of the resistance that just balances the pile, and the anchor force that's then left.
fn equilibrium(points: [Point], anchor: F64) -> (F64, F64) {
  share = pushing_moment(points, anchor)
    / points.sum(point => point.resisting * (point.depth - anchor) * step)
  (share, points.sum(point => (point.pushing - share * point.resisting) * step))
}

fn expect_same_forces(points: [Point], anchor: F64, height: F64, forces: Forces) {
  (share, pull) = equilibrium(points, anchor)
  var shear = 0.0, bending = 0.0, peak = 0.0
  for point in points {
    if anchor < point.depth < anchor + step { shear += pull }
    change = (share * point.resisting - point.pushing) * step
    bending += (shear + change / 2.0) * step
    shear += change
    peak = max(peak, bending.abs())
  }

  length = F64(points.size) * step
  slack = 0.001 + 0.001 * length + moment_slack(points) / (height - anchor)
  expect is_near(F64(forces.anchor_force) / 1000.0, pull, slack)
  expect is_near(F64(forces.peak_bending) / 1000.0, peak, 0.001 + slack * length)
}

fn can_order(wall: Wall, toe: Int) -> Bool {
  buried = toe - wall.excavation_depth.units
  buried > 0 and buried >= wall.least_embedment.units and toe % wall.length_increment.units == 0
}

pub fn has_margin(wall: Wall, balance: Int, toe: Int) -> Bool {
  floor = wall.excavation_depth.units
  1000 * (toe - floor) >= wall.embedment_factor.units * (balance - floor)
}

// Balance depths below the toe don't count.
fn has_every_margin(wall: Wall, balances: [Int], toe: Int) -> Bool {
  balances.all(balance => balance > toe or has_margin(wall, balance, toe))
}

// A toe only counts as held once a shorter one has kicked out.
fn expect_no_length_holds(wall: Wall, points: [Point], anchor: F64) {
  balances = balance_depths(wall, points, anchor)
  var spare = 0.0, has_kicked_out = false
  for toe in 1..=points.size {
    spare += spare_moment(points[toe - 1..toe], anchor)
    if toe >= wall.excavation_depth.units and spare < 0.0 { has_kicked_out = true }
    if not has_kicked_out or not can_order(wall, toe) { continue }
    if not has_every_margin(wall, balances, toe) { continue }
    expect spare <= moment_slack(points[..toe])
  }
}

// Every length in millimetres at which a buried toe holds, and some shorter one kicks out.
pub fn lengths_that_hold(wall: Wall, points: [Point], anchor: F64) -> List<Int> {
  var lengths = List<Int>(), spare = 0.0, least_spare = 0.0
  for toe in 1..=points.size {
    spare += spare_moment(points[toe - 1..toe], anchor)
    if toe >= wall.excavation_depth.units { least_spare = min(least_spare, spare) }
    if least_spare < 0.0 <= spare { lengths.push(toe) }
  }

  lengths
}

// The moments balance where each run of those lengths begins.
pub fn balance_depths(wall: Wall, points: [Point], anchor: F64) -> List<Int> {
  held = lengths_that_hold(wall, points, anchor)
  var depths = List<Int>()
  for i, toe in held {
    if i == 0 or held[i - 1] < toe - 1 { depths.push(toe) }
  }

  depths
}

// Every length that the wall could have by itself, from the shortest up.
pub fn lengths_that_would_do(wall: Wall, points: [Point], anchor: F64) -> List<Int> {
  (held, balances) = (lengths_that_hold(wall, points, anchor), balance_depths(wall, points, anchor))
  held.filter(toe => can_order(wall, toe) and has_every_margin(wall, balances, toe))
}

fn every_pile_kicks_out(wall: Wall, points: [Point], anchor: F64) -> Bool {
  var spare = 0.0
  for toe in 1..=points.size {
    spare += spare_moment(points[toe - 1..toe], anchor)
    if can_order(wall, toe) and spare >= 0.0 { return false }
  }

  true
}

// The rules in NOTES.md. This has no slack, since no wall here is within rounding of two answers.
fn model_rejection(wall: Wall, points: [Point], anchor: F64) -> Rejection? {
  if every_pile_kicks_out(wall, points, anchor) { return :needs_deeper_soil }

  exposed = points[..wall.excavation_depth.units]
  lengths = lengths_that_hold(wall, points, anchor)
  if lengths.is_empty() and pushing_moment(exposed, anchor) <= 0.0 {
    if exposed.sum(point => point.pushing) <= 0.0 { return :nothing_to_hold }
    return if pushing_moment(exposed, 0.0) > 0.0 { :anchor_too_low } else { :pushed_back }
  }

  ordered = lengths_that_would_do(wall, points, anchor).first() else return :needs_deeper_soil
  for toe in [lengths[0], ordered] {
    if unsuited(points[..toe], anchor) is some(why) { return why }
  }

  none
}

fn unsuited(pile: [Point], anchor: F64) -> Rejection? {
  (share, pull) = equilibrium(pile, anchor)
  if share <= 0.0 { :pushed_back } else if pull < 0.0 { :anchor_would_push } else { none }
}

fn expect_same_diagrams(points: [Point], diagrams: diagram.Diagrams) {
  expect diagrams.soil_depth() == points.size
  for slice, point in points {
    expect is_near(F64(diagrams.pushing.pressures[slice]), point.pushing * 1000.0, 0.501)
    expect is_near(F64(diagrams.resisting.pressures[slice]), point.resisting * 1000.0, 0.501)
  }
}

// Each case as a wall by itself, with Main first.
pub fn separate_walls(main: Wall) -> List<Wall> {
  var walls: List<Wall> = [main]
  for case in main.cases {
    var wall = main
    if case.excavation_depth is some(depth) { wall.excavation_depth = depth }
    if case.layers is some(layers) { wall.layers = layers }
    if case.loads is some(loads) { wall.loads = loads }
    if case.passive_factor is some(factor) { wall.passive_factor = factor }
    if case.embedment_factor is some(factor) { wall.embedment_factor = factor }
    if case.least_pressure_gradient is some(gradient) { wall.least_pressure_gradient = gradient }
    if case.least_embedment is some(least) { wall.least_embedment = least }
    if case.water is some(water) {
      unit_weight = water.unit_weight else water_of(main).unit_weight
      wall.water = Water { behind: water.behind, front: water.front, unit_weight }
    }

    walls.push(wall)
  }

  walls
}

// The program rounds its pressures, so at a near tie its lengths can be a millimetre from the
// model's. Only these families have such a wall.
table leeway_mm(family: Family) -> Int {
  :scattered or :awkward or :factored => 1
  else                                => 0
}

data ModelCase { wall: Wall, points: List<Point>, leeway_mm: Int }

fn ModelCase.agrees(self, length: Int, modelled: Int) -> Bool {
  (length - modelled).abs() <= @leeway_mm
}

fn ModelCase.lengths(self, anchor: F64) -> List<Int> {
  lengths_that_would_do(@wall, @points, anchor)
}

// Fails as the level is rejected.
fn model_shared_length(cases: [ModelCase], anchor: F64) -> Int {
  for i, case in cases {
    if model_rejection(case.wall, case.points, anchor) is some(why) {
      fail Rejected { why, blamed: i }
    }
  }

  choices = cases.map(case => Set.of(case.lengths(anchor)))
  length = cases[0].lengths(anchor).first_where(toe => choices.all(lengths => lengths.has(toe)))
    else fail Rejected { why: :needs_deeper_soil, blamed: none }

  for i, case in cases {
    if unsuited(case.points[..length], anchor) is some(why) { fail Rejected { why, blamed: i } }
  }

  length
}

fn expect_same_analysis(case: ModelCase, anchor: F64, analysis: Analysis) {
  (wall, points) = (case.wall, case.points)
  balances = balance_depths(wall, points, anchor)
  expect case.agrees(analysis.balance_depth(), balances[0])
  expect case.agrees(analysis.length_alone(), case.lengths(anchor)[0])
  for forces in [analysis.at_balance, analysis.as_ordered] {
    pile = points[..forces.pile.toe]
    expect spare_moment(pile, anchor) >= -moment_slack(pile)
    expect_same_forces(pile, anchor, F64(wall.excavation_depth), forces)
  }

  // These don't rely on the model's own choice of a length.
  expect can_order(wall, analysis.length())
  expect has_margin(wall, analysis.balance_depth(), analysis.length())
  expect has_every_margin(wall, balances, analysis.length())
  too_short = points[..analysis.balance_depth() - 1]
  expect spare_moment(too_short, anchor) <= moment_slack(too_short)
  expect_no_length_holds(wall, points[..analysis.length_alone() - 1], anchor)
}

fn expect_same_envelope(cases: [ModelCase], anchor: F64, envelope: Envelope) {
  var found = List<Forces>()
  for i, case in cases {
    analysis = envelope.analyses[i]
    expect analysis.length() == envelope.length
    expect_same_analysis(case, anchor, analysis)
    found += [analysis.at_balance, analysis.as_ordered]
  }

  expect found.map(forces => forces.anchor_force).max() == envelope.anchor_force
  expect found.map(forces => forces.peak_bending).max() == envelope.peak_bending
}

// These don't rely on the model's own choice of a reason.
fn expect_reason_fits(case: ModelCase, anchor: F64, why: Rejection) {
  match why {
    :needs_deeper_soil => expect_no_length_holds(case.wall, case.points, anchor)
    :pushed_back => expect case.wall.water is some(water) and water.front < water.behind
    :anchor_too_low | :nothing_to_hold | :anchor_would_push => {}
  }
}

// What can come up at an anchor level. The tests count these, to show that the walls try each rule.
type Finding =
  | designed
  | no_section
  | rejected(Rejection)
  | rejected_alone
  | rejected_at_shared_length
  | no_shared_pile
  | one_cases_length
  | longer_than_any_case
  | two_balances_alone
  | more_balances_alone
  | another_balance_when_shared
  | balance_below_the_toe

// Compares one level with the model, and says what came up there.
fn compare_level(cases: [ModelCase], anchor: F64, outcome: Outcome) -> List<Finding> {
  length = model_shared_length(cases, anchor) catch rejected {
    expect outcome == :rejected(rejected)
    case = cases[rejected.blamed else return [:no_shared_pile]]
    expect_reason_fits(case, anchor, rejected.why)
    is_alone = model_rejection(case.wall, case.points, anchor) is not none
    return [
      :rejected(rejected.why),
      if is_alone { :rejected_alone } else { :rejected_at_shared_length },
    ]
  }

  envelope = match outcome {
    :designed(design) => design.envelope
    :no_section(envelope) => envelope
    :rejected(_) => panic("the model has a pile for a level that was rejected")
  }

  expect cases[0].agrees(envelope.length, length)
  if cases.size == 1 {
    expect envelope.length == envelope.analyses[0].length_alone()
  }

  expect_same_envelope(cases, anchor, envelope)

  is_longer = envelope.analyses.all(analysis => analysis.length_alone() < envelope.length)
  sharing: Finding = if is_longer { :longer_than_any_case } else { :one_cases_length }
  if outcome is :no_section(_) { return [:no_section, sharing] }

  var findings: List<Finding> = [:designed, sharing]
  for i, case in cases {
    findings += margin_findings(case, anchor, envelope.analyses[i])
  }

  findings
}

// Later balance depths only matter to a case that has a factor.
fn margin_findings(case: ModelCase, anchor: F64, analysis: Analysis) -> List<Finding> {
  if case.wall.embedment_factor == 1 { return [] }

  balances = balance_depths(case.wall, case.points, anchor)
  alone = balances.count(depth => depth <= analysis.length_alone())
  shared = balances.count(depth => depth <= analysis.length())
  var findings = List<Finding>()
  if alone == 2 { findings.push(:two_balances_alone) }
  if alone > 2 { findings.push(:more_balances_alone) }
  if shared > alone { findings.push(:another_balance_when_shared) }
  if shared < balances.size { findings.push(:balance_below_the_toe) }
  findings
}

// What has to come up among a family's walls, and at least how often.
fn required_findings(family: Family) -> List<(Finding, Int)> {
  when_shared: List<(Finding, Int)> = [
    (:one_cases_length, 5),
    (:longer_than_any_case, 5),
    (:rejected_alone, 5),
    (:no_shared_pile, 5),
  ]

  match family {
    :scattered | :awkward | :factored => [
      (:designed, 300),
      (:no_section, 1),
      (:rejected(:needs_deeper_soil), 1),
      (:rejected(:nothing_to_hold), 1),
      (:rejected(:anchor_too_low), 1),
      (:rejected(:pushed_back), 1),
      (:rejected(:anchor_would_push), 1),
    ]
    :with_cases | :with_factored_cases => when_shared + [(:rejected_at_shared_length, 5)]
    :with_weak_seams => when_shared + [
      (:two_balances_alone, 5),
      (:more_balances_alone, 5),
      (:another_balance_when_shared, 5),
      (:balance_below_the_toe, 5),
    ]
  }
}

test "random walls match the model, and every outcome comes up" {
  set_time_limit(120s)
  family = each(Family.all)
  var findings = List<Finding>()
  for seed in 0..family.modelled {
    wall = family.wall(seed)
    modelled = separate_walls(wall).map(each => ModelCase {
      wall: each,
      points: model_points(each),
      leeway_mm: leeway_mm(family),
    })

    cases = load_case.all_of(wall)
    for i, case in modelled { expect_same_diagrams(case.points, cases[i].diagrams) }
    for trial in design.solve(wall, cases).trials {
      findings += compare_level(modelled, F64(trial.anchor) / 1000.0, trial.outcome)
    }
  }

  too_rare = required_findings(family)
    .filter(((finding, least)) => findings.count(found => found == finding) < least)

  expect too_rare == []
}

test "the printed table has each boundary of a random wall" {
  for seed in 0..100 {
    wall = Family.scattered.wall(seed)
    cases = load_case.all_of(wall)
    solution = design.solve(wall, cases)
    best = solution.best else continue
    lines = report.design_text(cases, solution.trials, best).lines()
    printed =
      lines.filter(line => line.contains("layer bottom")).filter_map(line => line.words().first())
    reached = wall.layers.filter(layer => layer.bottom.units <= best.envelope.length)
    expect printed.join(" ") == reached.map(layer => layer.bottom.text()).join(" ")
  }
}
