// The text that the engineer reads.
import unicode
import ./loads { Load }
import ./pressure
import ./wall { Wall }

pub fn text(wall: Wall) -> Text { [conditions(wall), soil_table(wall)].join("\n") }

// Repeats the conditions, so that one that was left out of the file is noticed.
fn conditions(wall: Wall) -> Text {
  water = if wall.water is some(levels) {
    "at {levels.behind} m behind and {levels.front} m in front, {levels.unit_weight} kN/m3"
  } else {
    "none"
  }

  loads = if wall.loads.is_empty() { "none" } else { wall.loads.map(describe_load).join("; ") }

  """
    CONDITIONS (depths are below the top of the wall)
    Excavation floor  {wall.excavation_depth} m
    Water             {water}
    Surface loads     {loads}
    Passive factor    {wall.passive_factor}

    """
}

fn describe_load(load: Load) -> Text {
  match load {
    :uniform(uniform) => "{uniform.pressure} kPa everywhere"
    :strip(strip) => "{strip.pressure} kPa on a {strip.width} m strip {strip.distance} m back"
    :line(line) => "{line.force} kN/m on a line {line.distance} m back"
  }
}

fn soil_table(wall: Wall) -> Text {
  var rows: List<List<Text>> = [["Layer", "Bottom (m)", "Ka", "Kp"]]
  for layer in wall.layers {
    ka = pressure.active_coefficient(layer)
    kp = pressure.passive_coefficient(layer)
    rows.push([layer.name, "{layer.bottom}", ka.to_fixed(3), kp.to_fixed(3)])
  }

  "SOIL\n" + unicode.format_table(rows, [:left, :right, :right, :right])
}
