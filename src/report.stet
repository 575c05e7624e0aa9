// The text that the engineer reads.
import ./wall { Wall }

// Repeats the conditions, so that one that was left out of the file is noticed.
pub fn conditions(wall: Wall) -> Text {
  water = if wall.water is some(levels) {
    "at {levels.behind} m behind and {levels.front} m in front, {levels.unit_weight} kN/m3"
  } else {
    "none"
  }

  """
    CONDITIONS (depths are below the top of the wall)
    Excavation floor  {wall.excavation_depth} m
    Soil described    to {wall.soil_depth()} m
    Water             {water}
    Passive factor    {wall.passive_factor}

    """
}
