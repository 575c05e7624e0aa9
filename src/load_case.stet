// The sets of conditions that one wall has to stand in.
import ./diagram { Diagrams }
import ./wall { ListedCase, Name, Wall, Water, fresh_water_weight, main_case }

// The wall as it would be entered if this case were run by itself. What it leaves out is Main's.
pub fn wall_in(main: Wall, case: ListedCase) -> Wall {
  water = case.water.map(given => Water {
    behind: given.behind,
    front: given.front,
    unit_weight: given.unit_weight else main.water?.unit_weight else fresh_water_weight,
  })

  Wall {
    ..main,
    excavation_depth: case.excavation_depth else main.excavation_depth,
    layers: case.layers else main.layers,
    water: water else main.water,
    loads: case.loads else main.loads,
    passive_factor: case.passive_factor else main.passive_factor,
    embedment_factor: case.embedment_factor else main.embedment_factor,
    least_pressure_gradient: case.least_pressure_gradient else main.least_pressure_gradient,
    least_embedment: case.least_embedment else main.least_embedment,
    cases: [],
  }
}

// `wall` is the whole wall as it is in this case.
pub type LoadCase {
  pub readonly name: Name,
  pub readonly wall: Wall,
  pub readonly diagrams: Diagrams,
}
  claim @diagrams.soil_depth() == @wall.layers[@wall.layers.size - 1].bottom.units
  claim diagram.resists_only_below(@diagrams, @wall.excavation_depth.units)

pub data PressureTooGreat { case_name: Text, slice: Int }

pub fn LoadCase.new(take name: Name, take wall: Wall) -> LoadCase {
  diagrams = diagram.build(wall) catch e {
    fail PressureTooGreat { case_name: name, slice: e.slice }
  }

  LoadCase { name, wall, diagrams }
}

spec fn is_made_from(case: LoadCase, name: Str, wall: Wall) -> Bool {
  case.name == name
    and identical(case.wall, wall)
    and diagram.build(wall) returns diagrams
    and identical(case.diagrams, diagrams)
}

pub fn all_of(wall: Wall) -> List<LoadCase> {
  // Main comes first, and no listed case is left out.
  claim if succeeds {
    result.size == 1 + wall.cases.size
      and is_made_from(result[0], main_case, Wall { ..wall, cases: [] })
      and every i, listed in wall.cases {
        is_made_from(result[1 + i], listed.name, wall_in(wall, listed))
      }
  }

  claim if succeeds {
    every case in result { case.wall.length_increment == wall.length_increment }
  }

  var cases: List<LoadCase> = [LoadCase(main_case, Wall { ..wall, cases: [] })]
  for listed in wall.cases { cases.push(LoadCase(listed.name, wall_in(wall, listed))) }
  cases
}
