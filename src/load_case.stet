// The sets of conditions that one wall has to stand in.
import ./diagram { Diagrams }
import ./wall { Name, Wall, main_case }

// `wall` is the whole wall as it is in this case.
pub type LoadCase {
  pub readonly name: Name,
  pub readonly wall: Wall,
  pub readonly diagrams: Diagrams,
}
  claim @diagrams.soil_depth() == @wall.layers[@wall.layers.size - 1].bottom.units
  claim diagram.resists_only_below(@diagrams, @wall.excavation_depth.units)

pub data PressureTooGreat { case_name: Text, slice: Int }

pub fn LoadCase.new(take name: Name, take wall: Wall) -> LoadCase {
  diagrams = diagram.build(wall) catch e {
    fail PressureTooGreat { case_name: name, slice: e.slice }
  }

  LoadCase { name, wall, diagrams }
}

pub fn all_of(wall: Wall) -> List<LoadCase> {
  // Main comes first, and no listed case is left out.
  claim if succeeds {
    result.size == 1 + wall.cases.size
      and identical(result[0].wall, wall)
      and every i, listed in wall.cases { identical(result[1 + i].wall, wall.in_case(listed)) }
  }

  claim if succeeds {
    every case in result { case.wall.length_increment == wall.length_increment }
  }

  var cases: List<LoadCase> = [LoadCase(main_case, wall)]
  for listed in wall.cases { cases.push(LoadCase(listed.name, wall.in_case(listed))) }
  cases
}
