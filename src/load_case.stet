// The sets of conditions that one wall has to stand in.
import ./diagram { Diagrams }
import ./wall { Name, Wall }

// `wall` is the whole wall as it is in this case.
pub type LoadCase {
  pub readonly name: Name,
  pub readonly wall: Wall,
  pub readonly diagrams: Diagrams,
}
  claim @diagrams.soil_depth() == @wall.layers[@wall.layers.size - 1].bottom.units
  claim diagram.resists_only_below(@diagrams, @wall.excavation_depth.units)

pub fn LoadCase.new(take name: Name, take wall: Wall) -> LoadCase {
  LoadCase { diagrams: diagram.build(wall), name, wall }
}

pub fn all_of(wall: Wall) -> List<LoadCase> { [LoadCase("Main", wall)] }
