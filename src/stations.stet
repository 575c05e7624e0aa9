// The places on the wall that the pressure table shows.
import ./diagram { Level }
import ./one_case { Analysis }
import ./wall { Wall }

// Pressure can jump at a depth, so a station is on one side of it.
pub type Side = above | below

pub data Station { depth: Level, side: Side }

// Lists the top, the toe, each whole metre and each level that matters, from the top down.
pub fn along(wall: Wall, analysis: Analysis) -> List<Station> {
  // Every layer boundary along the wall is shown from each side that the wall reaches.
  claim every layer in wall.layers {
    if layer.bottom.units <= analysis.length() {
      result.has(Station { depth: layer.bottom.units, side: :above })
    }
  }

  claim every layer in wall.layers {
    if layer.bottom.units < analysis.length() {
      result.has(Station { depth: layer.bottom.units, side: :below })
    }
  }

  claim every station in result { station.depth <= analysis.length() }

  toe = analysis.length()
  boundaries = Set.of(wall.layers.map(layer => Int(layer.bottom.units)))
  var stations = List<Station>()
  for depth in 0..toe + 1 {
    is_jump = boundaries.has(depth) or depth == wall.excavation_depth.units
    is_shown = is_jump or depth % 1000 == 0 or not landmarks(wall, analysis, depth).is_empty()
    if is_jump or depth == toe { stations.push(Station { depth, side: :above }) }
    if is_shown and depth < toe { stations.push(Station { depth, side: :below }) }
  }

  stations
}

// Names what's at a depth, apart from a layer boundary.
pub fn landmarks(wall: Wall, analysis: Analysis, depth: Level) -> List<Text> {
  var names = List<Text>()
  if depth == analysis.anchor() { names.push("anchor") }
  if wall.water is some(water) {
    if depth == water.behind.units { names.push("water behind") }
    if depth == water.front.units { names.push("water in front") }
  }

  if depth == wall.excavation_depth.units { names.push("floor") }
  if depth == analysis.balance_depth() { names.push("balance") }
  if depth == analysis.length() { names.push("toe") }
  names
}
