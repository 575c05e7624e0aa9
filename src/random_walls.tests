// Random walls for other tests. A seed always gives the same wall.
import random
import ./design
import ./load_case
import ./loads { Line, Load, Strip, Uniform }
import ./pile_length
import ./samples { clay, crust_wall, dry_sand_wall, sand }
import ./wall {
  CaseWater, EmbedmentFactor, Layer, ListedCase, Metres, Section, Thousandths, Wall, Water,
}

// The model is compared with `modelled` walls of each family, and `printed` of those also go
// through the command.
//
// - A scattered wall's levels fall anywhere.
// - An awkward wall's levels coincide, and it uses every optional part of the input but the
//   embedment factor and the cases. A factored wall is an awkward one with a factor.
// - The next two have listed cases, without factors and with them.
// - Weak seams give a pile several balance depths.
pub table Family      | modelled: Int | printed: Int {
  scattered           | 400           | 200
  awkward             | 400           | 200
  factored            | 400           | 200
  with_cases          | 200           | 150
  with_factored_cases | 200           | 150
  with_weak_seams     | 150           | 100
}

pub fn Family.wall(self, seed: Int) -> Wall {
  var rng = random.new(seed)
  match self {
    :scattered => scattered_wall(edit rng)
    :awkward => awkward_wall(edit rng)
    :factored => {
      factor = embedment_factor(edit rng)
      awkward_wall(edit rng, factor)
    }
    :with_cases => wall_with_cases(edit rng)
    :with_factored_cases => {
      plain = wall_with_cases(edit rng)
      with_factors(edit rng, plain)
    }
    :with_weak_seams => seamed_wall(edit rng)
  }
}

fn embedment_factor(edit rng: random.Rng) -> EmbedmentFactor {
  (usual, unusual) = (rng.between(1100, 1500), rng.between(1000, 3000))
  Thousandths.units(one_of(edit rng, [1001, 1200, usual, usual, unusual, 3000]))
}

fn between(edit rng: random.Rng, low: F64, high: F64) -> F64 { low + (high - low) * rng.float() }

fn scattered_wall(edit rng: random.Rng) -> Wall {
  var layers = List<Layer>(), bottom = 0
  for i in 0..1 + rng.below(6) {
    bottom += 1 + rng.below(8000)
    layers.push(Layer {
      name: "L{i}",
      bottom: Metres.units(bottom),
      unit_weight: between(edit rng, 14.0, 19.0),
      saturated_unit_weight: between(edit rng, 19.0, 22.0),
      friction_angle: max(between(edit rng, -8.0, 45.0), 0.0),
      cohesion: max(between(edit rng, -40.0, 40.0), 0.0),
    })
  }

  var loads = List<Load>()
  for _ in 0..rng.below(4) {
    (size, distance) = (between(edit rng, 0.0, 50.0), max(between(edit rng, -1.0, 6.0), 0.0))
    loads.push(match rng.below(3) {
      0 => :uniform(Uniform { pressure: size })
      1 => :strip(Strip { pressure: size, distance, width: between(edit rng, 0.1, 5.0) })
      else => :line(Line { force: size, distance })
    })
  }

  height = 1000 + rng.below(7000)
  water = Water { behind: Metres.units(rng.below(9000)), front: Metres.units(rng.below(9000)) }
  Wall {
    ..dry_sand_wall(),
    excavation_depth: Metres.units(height),
    layers,
    water: if rng.below(4) == 0 { none } else { water },
    loads,
    anchor_depths: [0, Metres.units(rng.below(height / 2)), Metres.units(rng.below(height))],
    passive_factor: between(edit rng, 1.0, 2.0),
    least_pressure_gradient: [0.0, 0.0, 5.0, between(edit rng, 0.0, 15.0)][rng.below(4)],
    least_embedment: Metres.units(one_of(edit rng, [0, 0, 1000, rng.below(6000)])),
    length_increment: Metres.units(100 + rng.below(1500)),
  }
}

fn one_of(edit rng: random.Rng, choices: [Int]) -> Int { choices[rng.below(choices.size)] }

fn with_options(edit rng: random.Rng, layer: Layer) -> Layer {
  Layer {
    ..layer,
    saturated_unit_weight: if rng.chance(0.3) { none } else { layer.saturated_unit_weight },
    ka: if rng.chance(0.3) { between(edit rng, 0.1, 0.7) } else { none },
    kp: if rng.chance(0.3) { between(edit rng, 1.0, 9.0) } else { none },
  }
}

// Masses come from a short list, so that they often tie.
fn catalogue(edit rng: random.Rng) -> List<Section> {
  List.filled_by(1 + rng.below(6), i => Section {
    name: "S{i}",
    mass: Thousandths.units(one_of(edit rng, [76_000, 98_500, 120_000, 155_125])),
    modulus: Thousandths.units(rng.between(50_000, 2_000_000)),
    allowable_stress: Thousandths.units(one_of(edit rng, [100_000, 160_000, 172_500])),
  })
}

// Puts a boundary at a depth, with `below` under it, and leaves the soil above it as it was.
fn split_at(wall: Wall, depth: Int, below: Layer) -> Wall {
  at = wall.layers.find_where(layer => layer.bottom.units >= depth) else return wall
  layer = wall.layers[at]
  if depth == 0 or depth == layer.bottom.units { return wall }

  var layers: List<Layer> = copy wall.layers
  layers[at] = Layer { ..below, name: "Under{depth}", bottom: layer.bottom }
  layers.insert(at, Layer { ..layer, bottom: Metres.units(depth) })
  Wall { ..wall, layers }
}

fn awkward_wall(edit rng: random.Rng, factor: EmbedmentFactor = 1) -> Wall {
  plain = scattered_wall(edit rng)
  floor = plain.excavation_depth.units.round_up(one_of(edit rng, [1, 1000]))
  anchor = plain.anchor_depths[1].units
  behind = one_of(edit rng, [0, anchor, floor, rng.below(floor), rng.below(12_000)])
  front = one_of(edit rng, [0, behind, floor, rng.below(floor), rng.below(12_000)])
  weight = if rng.chance(0.5) { 9.81 } else { between(edit rng, 9.0, 13.0) }
  water = Water { behind: Metres.units(behind), front: Metres.units(front), unit_weight: weight }

  var layers = plain.layers.map(layer => with_options(edit rng, layer))
  if plain.soil_depth() < 16 { layers.push(with_options(edit rng, sand(16))) }

  // This clay cracks almost to the floor, or past it.
  if rng.chance(0.1) {
    layers = [clay(16, F64(floor) * between(edit rng, 0.0085, 0.0095))]
  }

  var wall = Wall {
    ..plain,
    excavation_depth: Metres.units(floor),
    layers,
    water: if rng.chance(0.2) { none } else { water },
    anchor_depths: rng.sample(plain.anchor_depths, 3),
    embedment_factor: factor,
    length_increment: Metres.units(one_of(edit rng, [1, 250, 500, 1000, 3000])),
    sections: catalogue(edit rng),
  }

  for depth in [floor, behind, front, anchor] {
    if rng.chance(0.5) {
      wall = split_at(wall, depth, with_options(edit rng, sand(20)))
    }
  }

  with_boundary_at_toe(edit rng, wall)
}

// Puts mud under the toe or the balance depth, or a millimetre from there, or ends the soil there.
fn with_boundary_at_toe(edit rng: random.Rng, wall: Wall) -> Wall {
  best = design.solve(wall, load_case.all_of(wall)).best else return wall
  (balance, toe) = (best.envelope.analyses[0].balance_depth(), best.envelope.length)
  depth = one_of(edit rng, [toe, toe, toe, balance, toe - 1, toe + 1])
  split = split_at(wall, depth, clay(20, 0.0))
  if rng.chance(0.6) { return split }

  Wall { ..split, layers: split.layers.filter(layer => layer.bottom.units <= depth) }
}

// A wall with up to four listed cases. A crust over soft clay, or high water behind stiff clay,
// makes it likely that one case's pile doesn't suit another.
fn wall_with_cases(edit rng: random.Rng) -> Wall {
  var wall = awkward_wall(edit rng)
  if rng.chance(0.4) {
    wall = Wall { ..crust_wall(), anchor_depths: [0, 1, 2.5], sections: wall.sections }
    if rng.chance(0.3) { wall.layers = [sand(6), clay(20, 200.0)] }
    if rng.chance(0.3) {
      wall.water = Water { behind: 20, front: 6, unit_weight: 10.0 }
    }
  }

  wall.cases = List.filled_by(1 + rng.below(4), i => listed_case(edit rng, wall, "C{i}"))
  wall
}

// Main may get an embedment factor, and each case may keep it, replace it or turn it off.
fn with_factors(edit rng: random.Rng, wall: Wall) -> Wall {
  cases = wall.cases.map(case => match rng.below(3) {
    0 => case
    1 => ListedCase { ..case, embedment_factor: embedment_factor(edit rng) }
    else => ListedCase { ..case, embedment_factor: 1 }
  })

  Wall {
    ..wall,
    cases,
    embedment_factor: if rng.chance(0.6) { embedment_factor(edit rng) } else { 1 },
  }
}

// Takes each part from another random wall, or leaves it out.
fn listed_case(edit rng: random.Rng, main: Wall, name: Str) -> ListedCase {
  other = scattered_wall(edit rng)
  var case = ListedCase { name }
  floor = Metres.units(main.excavation_depth.units + rng.between(-1000, 1500))
  if rng.chance(0.3) and floor > 0 and main.anchor_depths.all(depth => depth < floor) {
    case.excavation_depth = floor
  }

  if rng.chance(0.2) { case.layers = other.layers }
  if rng.chance(0.3) and other.water is some(water) {
    case.water = CaseWater {
      behind: water.behind,
      front: water.front,
      unit_weight: if rng.chance(0.5) { between(edit rng, 9.0, 13.0) } else { none },
    }
  }

  if rng.chance(0.3) { case.loads = other.loads }
  if rng.chance(0.3) { case.passive_factor = other.passive_factor }
  if rng.chance(0.3) { case.least_pressure_gradient = other.least_pressure_gradient }
  if rng.chance(0.3) { case.least_embedment = other.least_embedment }
  case
}

// A wall with one anchor level, at 1 m, and up to two listed cases. Each case has its own factor,
// and its own seams of soft clay in the sand below the floor.
fn seamed_wall(edit rng: random.Rng) -> Wall {
  Wall {
    ..dry_sand_wall(),
    layers: seamed_sand(edit rng),
    embedment_factor: modest_factor(edit rng),
    least_embedment: Metres.units(one_of(edit rng, [0, 1000, rng.below(5000)])),
    length_increment: Metres.units(one_of(edit rng, [1, 100, 500])),
    sections: [Section { name: "Strong", mass: 400, modulus: 20_000, allowable_stress: 200 }],
    cases: List.filled_by(rng.below(3), i => ListedCase {
      name: "C{i}",
      layers: seamed_sand(edit rng),
      embedment_factor: modest_factor(edit rng),
    }),
  }
}

fn modest_factor(edit rng: random.Rng) -> EmbedmentFactor {
  Thousandths.units(one_of(edit rng, [1000, 1001, 1100, 1200, rng.between(1000, 1600)]))
}

fn seamed_sand(edit rng: random.Rng) -> List<Layer> {
  var layers = List<Layer>(), bottom = rng.between(8200, 9000)
  for _ in 0..rng.below(4) {
    layers.push(sand(Metres.units(bottom)))
    bottom += rng.between(200, 1500)
    layers.push(clay(Metres.units(bottom), between(edit rng, 0.0, 10.0)))
    bottom += rng.between(200, 1200)
  }

  layers + [sand(Metres.units(bottom + rng.below(6000)))]
}

test "awkward walls that get a design have each awkward feature" {
  set_time_limit(120s)
  var counts = Map<Text, Int>()
  for seed in 0..200 {
    wall = Family.awkward.wall(seed)
    best = design.solve(wall, load_case.all_of(wall)).best else continue
    toe = best.envelope.length
    reached = wall.layers.filter(layer => layer.bottom.units <= toe)
    boundaries = reached.map(layer => Int(layer.bottom.units))
    water = wall.water else Water { behind: 1000, front: 1000 }
    wet = reached.filter(layer => layer.bottom > water.behind)
    features = [
      ("a given ka", reached.any(layer => layer.ka is not none)),
      (
        "a given kp",
        reached.any(layer => layer.kp is not none and layer.bottom > wall.excavation_depth),
      ),
      ("another weight of water", water.unit_weight != 9.81 and water.behind.units < toe),
      ("no saturated weight", wet.any(layer => layer.saturated_unit_weight is none)),
      ("a boundary at the floor", boundaries.has(wall.excavation_depth.units)),
      ("a boundary at the water behind", boundaries.has(water.behind.units)),
      ("a boundary at the water in front", boundaries.has(water.front.units)),
      ("a boundary at the anchor", boundaries.has(best.envelope.anchor)),
      (
        "a boundary at the balance depth",
        boundaries.has(best.envelope.analyses[0].balance_depth()),
      ),
      ("a boundary at the toe", boundaries.has(toe) and toe < wall.soil_depth().units),
      ("soil that ends at the toe", toe == wall.soil_depth().units),
      (
        "a least pressure",
        wall.least_pressure_gradient > 0.0 and reached.any(layer => layer.cohesion > 0.0),
      ),
      (
        "a pile that's longer for its embedment",
        pile_length.least_toe(wall)
          > best.envelope.analyses[0].balance_depth().round_up(wall.length_increment.units),
      ),
    ]

    for (name, is_present) in features {
      counts.get_or_insert(name, 0) += if is_present { 1 } else { 0 }
    }
  }

  expect counts.keys().filter(name => counts[name] < 10) == []
}
