// The checks that compare one part of a case's conditions with another.
import ./wall { Wall }

// The water's weight is taken off a wet layer's, so that has to be a total weight. Under 14 kN/m³
// it's probably a buoyant one, unless it was given as the saturated weight.
spec fn has_total_weights(wall: Wall) -> Bool {
  water = wall.water else return true
  every layer in wall.layers {
    is_wet_in_front = layer.bottom > water.front and layer.bottom > wall.excavation_depth
    if layer.bottom > water.behind or is_wet_in_front {
      layer.weight_when_wet() >= water.unit_weight
        and (layer.saturated_unit_weight is not none or layer.unit_weight >= 14.0)
    }
  }
}

// Every anchor is above the floor. Water only fills a soil's pores, so no layer is lighter for
// being wet.
pub spec fn is_plausible(wall: Wall) -> Bool {
  (every depth in wall.anchor_depths { depth < wall.excavation_depth })
    and (every layer in wall.layers { layer.weight_when_wet() >= layer.unit_weight })
    and has_total_weights(wall)
}

// Says what's wrong with one case's conditions, if anything.
pub fn fault(wall: Wall) -> Text? {
  claim if result is none { is_plausible(wall) }

  if wall.anchor_depths.any(depth => depth >= wall.excavation_depth) {
    return "every anchor depth must be less than the excavation depth"
  }

  if wall.layers.first_where(layer => layer.weight_when_wet() < layer.unit_weight) is some(layer) {
    return "layer \"{layer.name}\" has a saturated_unit_weight that's less than its unit_weight"
  }

  light_layer_fault(wall)
}

// In kN/m³. A wet layer that's lighter has probably been given its buoyant weight.
const least_total_weight = 14.0

// Complains of the first layer that's under water on either side, and too light for that. One
// that's lighter than the water would have a negative effective stress.
fn light_layer_fault(wall: Wall) -> Text? {
  water = try wall.water
  wet_from = min(water.behind, max(water.front, wall.excavation_depth))
  for layer in wall.layers {
    if layer.bottom <= wet_from { continue }
    if layer.saturated_unit_weight is none and layer.unit_weight < least_total_weight {
      return "layer \"{layer.name}\" is under water, and its unit_weight is under "
        + "{least_total_weight} kN/m3. Weights must be total ones, not buoyant. A soil that's "
        + "really this light, such as peat, needs its saturated_unit_weight given"
    }

    if layer.weight_when_wet() < water.unit_weight {
      return "layer \"{layer.name}\" is under water, and is lighter than water"
    }
  }

  none
}
