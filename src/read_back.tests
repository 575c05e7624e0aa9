// Reads a printed report as the engineer would, and checks its figures. This calls none of the code
// that lays out the report.
import ./design { Analysis }
import ./diagram
import ./model { Point }
import ./samples { is_near }
import ./wall { Wall }

// The lines of the paragraph that starts with `title`, without that first one.
fn paragraph(report: Str, title: Str) -> List<Text> {
  found = report.split_text("\n\n").first_where(text => text.starts_with(title))
    else panic("a part of the report is missing")
  found.lines()[1..].map(line => Text(line))
}

// Columns are at least two spaces apart.
fn cells(line: Str) -> List<Text> {
  line.split_text("  ").filter(cell => not cell.is_blank()).map(cell => Text(cell.trim()))
}

fn rows(report: Str, title: Str) -> List<List<Text>> {
  paragraph(report, title).map(line => cells(line))
}

fn in_metres(millimetres: Int) -> Text { "{millimetres / 1000}.{(millimetres % 1000).zero_pad(3)}" }

// True if the cell is `expected` to the nearest `unit`, where the model may be out by `slack`.
fn shows(cell: Str, expected: F64, unit: F64 = 0.1, slack: F64 = 1e-6) -> Bool {
  cell.to_float() is some(number) and is_near(number, expected, unit / 2.0 + slack)
}

fn landmarks(wall: Wall, analysis: Analysis) -> List<(Int, Text)> {
  var marks: List<(Int, Text)> = [(analysis.anchor(), "anchor")]
  if wall.water is some(water) {
    marks += [(water.behind.units, "water behind"), (water.front.units, "water in front")]
  }

  marks + [
    (wall.excavation_depth.units, "floor"),
    (analysis.balance_depth(), "balance"),
    (analysis.length(), "toe"),
  ]
}

// The rows that NOTES.md asks for, each as a depth and whether it's just below that depth.
fn expected_places(wall: Wall, analysis: Analysis) -> List<(Int, Bool)> {
  toe = analysis.length()
  var places = Set<(Int, Bool)>()
  for depth in wall.layers.map(layer => Int(layer.bottom.units))
      + [wall.excavation_depth.units, toe] {
    places.extend([(depth, false), (depth, true)])
  }

  for depth in 0..toe by 1000 { places.add((depth, true)) }
  for (depth, _) in landmarks(wall, analysis) { places.add((depth, true)) }
  places.keys().filter(place => place < (toe, true)).sorted()
}

fn expect_pressures(wall: Wall, points: [Point], analysis: Analysis, report: Str) {
  printed = rows(report, "PRESSURES")
  places = expected_places(wall, analysis)
  expect printed[2..].map(row => row[0]) == places.map(((depth, _)) => in_metres(depth))

  for i, (depth, is_below) in places {
    (z, stresses) = if is_below {
      (F64(depth) / 1000.0 + 1e-12, points[depth].top)
    } else {
      (F64(depth) / 1000.0 - 1e-12, points[depth - 1].bottom)
    }

    layer =
      wall.layers.first_where(each => z < F64(each.bottom)) else panic("a row is below the soil")
    parts = model.parts_at(wall, layer, z, stresses)
    net = parts.pushing() - parts.resisting
    figures = [
      parts.earth,
      parts.loads,
      parts.pore_behind,
      parts.pore_front,
      parts.pushing(),
      parts.resisting,
      net,
    ]

    row = printed[2 + i]
    for column, figure in figures { expect shows(row[1 + column], figure) }

    var notes = landmarks(wall, analysis).filter(mark => mark.0 == depth).map(mark => mark.1)
    if layer.bottom.units == depth { notes.insert(0, "layer bottom") }
    expect row[8] == layer.name and row[9..].join("") == notes.join(", ")
    expect not row.has("-0.0")
  }
}

// The solution itself is compared with the model in model.tests.
pub fn expect_right_report(wall: Wall, report: Str) {
  best = design.solve(wall, diagram.build(wall)).best else return
  expect_pressures(wall, model.model_points(wall), best.analysis, report)
}
