import ./loads { Uniform }
import ./rejection { Rejection }
import ./samples { clay, dry_sand_wall, sand, with_no_least_pressure }

fn solved(wall: Wall) -> Solution { solve(wall, load_case.all_of(wall)) }

fn best_of(wall: Wall) -> Design { solved(wall).best else panic("the wall was refused") }

fn rejected_for(why: Rejection) -> Outcome { :rejected(Rejected { why, blamed: 0 }) }

const light = Section { name: "Light", mass: 80, modulus: 600, allowable_stress: 160 }
const heavy = Section { name: "Heavy", mass: 100, modulus: 1200, allowable_stress: 160 }

test "a lower anchor wins by allowing a lighter section" {
  wall = Wall { ..dry_sand_wall(), anchor_depths: [1, 2.5, 0], sections: [heavy, light] }
  best = best_of(wall)
  expect (best.envelope.anchor, best.envelope.length, best.section) == (2500, 8500, light)
}

test "with equal steel, the smaller anchor force wins" {
  best = best_of(Wall { ..dry_sand_wall(), anchor_depths: [2, 1, 1.5] })
  expect best.envelope.anchor == 1000
}

test "a section that does at the balance depth has to do at the ordered length too" {
  // The bending is 130.6 kN·m at the balance depth, and 136.8 at 8.5 m.
  marginal = Section { name: "Marginal", mass: 90, modulus: 1000, allowable_stress: 135 }
  wall = Wall { ..dry_sand_wall(), sections: [marginal, heavy] }
  expect best_of(wall).section == heavy
  expect best_of(Wall { ..wall, length_increment: 0.001 }).section == marginal
}

test "levels that don't work leave the one that does" {
  wall = Wall {
    ..dry_sand_wall(),
    layers: [sand(8.2)],
    anchor_depths: [0, 2.5, 5],
    length_increment: 0.1,
  }

  solution = solved(wall)
  expect solution.trials[0].outcome == rejected_for(:needs_deeper_soil)
  expect solution.trials[2].outcome == rejected_for(:anchor_too_low)
  expect solution.best?.envelope.anchor == 2500
}

test "a wall with no adequate section is refused" {
  solution = solved(Wall { ..dry_sand_wall(), sections: [light] })
  expect solution.best is none and solution.trials[0].outcome is :no_section(_)
}

test "a stiff crust gets a design if the soft clay under it pushes the toe out" {
  // Nothing pushes above the floor. Below it the clay pushes with a net 48 kPa, which the sand
  // makes up by 10.813 m.
  strong = Section { ..heavy, modulus: 3000 }
  layers = [clay(6, 60.0), clay(10, 15.0), sand(20)]
  best = best_of(Wall { ..with_no_least_pressure(layers), sections: [strong] })
  expect (best.envelope.analyses[0].balance_depth(), best.envelope.length) == (10_813, 11_000)
}

test "over soft clay, an anchor near the floor can need the least steel" {
  strong = Section { name: "Strong", mass: 150, modulus: 3000, allowable_stress: 160 }
  layers = [sand(6), clay(10, 15.0), sand(20)]
  wall = Wall { ..dry_sand_wall(), layers, anchor_depths: [3, 5], sections: [heavy, strong] }
  best = best_of(wall)
  expect (best.envelope.anchor, best.section) == (5000, heavy)
}

test "if every pile kicks out, it's the soil that's lacking" {
  (layers, anchor) = each(([clay(6, 60.0), clay(20, 15.0)], 1000), ([sand(6), sand(7)], 4100))
  described = Wall {
    ..dry_sand_wall(),
    layers,
    anchor_depths: [wall.Metres.units(anchor)],
    least_pressure_gradient: each(0.0, 5.0),
  }

  expect solved(described).trials[0].outcome == rejected_for(:needs_deeper_soil)
}

test "a cut that stands by itself doesn't lack soil, though a very long pile would kick out" {
  wall = Wall { ..with_no_least_pressure([clay(40, 60.0)]), passive_factor: 1.5 }
  expect solved(wall).trials[0].outcome == rejected_for(:nothing_to_hold)
}

// The moments balance 234 mm below the floor.
fn sand_over_stiff_clay(bottom: wall.Length, least_embedment: wall.Depth) -> Wall {
  Wall { ..dry_sand_wall(), layers: [sand(6), clay(bottom, 150.0)], least_embedment }
}

test "the floor plus the least embedment is rounded up, and the balance depth stays where it is" {
  (least, length) = each((0, 6500), (500, 6500), (501, 7000), (1000, 7000), (1001, 7500))
  analysis = best_of(sand_over_stiff_clay(20, wall.Metres.units(least))).envelope.analyses[0]
  expect (analysis.balance_depth(), analysis.length()) == (6234, length)
}

test "a level needs soil just if there's no room for the least embedment" {
  expect best_of(sand_over_stiff_clay(7, 1)).envelope.length == 7000

  cramped = each(
    sand_over_stiff_clay(6.999, 1),
    sand_over_stiff_clay(7.499, 1.001),
    sand_over_stiff_clay(1000, 1000),
  )
  expect solved(cramped).trials[0].outcome == rejected_for(:needs_deeper_soil)
}

test "a lack of room for the least embedment comes before any other reason" {
  wall = Wall { ..dry_sand_wall(), layers: [sand(7)], anchor_depths: [5] }
  expect solved(wall).trials[0].outcome == rejected_for(:anchor_too_low)
  expect solved(Wall { ..wall, least_embedment: 1.001 }).trials[0].outcome
    == rejected_for(:needs_deeper_soil)
}

test "a level needs soil if the only piles that hold have too little embedment" {
  wall = Wall { ..dry_sand_wall(), layers: [sand(6), clay(6.5, 150.0), clay(20, 5.0)] }
  expect best_of(Wall { ..wall, least_embedment: 0 }).envelope.length == 6500
  expect solved(Wall { ..wall, least_embedment: 2 }).trials[0].outcome
    == rejected_for(:needs_deeper_soil)
}

test "the embedment at balance is multiplied exactly, and then rounded up" {
  // The embedment at balance is 2307 mm. Times 1.001 that's 2309.307 mm.
  (factor, length) = each((1000, 8307), (1001, 8310), (2000, 10_614), (3000, 12_921))
  described = Wall {
    ..dry_sand_wall(),
    embedment_factor: wall.Thousandths.units(factor),
    length_increment: 0.001,
    sections: [Section { ..heavy, modulus: 3000 }],
  }

  analysis = best_of(described).envelope.analyses[0]
  expect (analysis.balance_depth(), analysis.length()) == (8307, length)
}

test "a level needs soil just if there's no room for the factored embedment" {
  // 2.307 m times 1.3 is 2.9991 m, and times 1.301 it's 3.0014 m.
  wall = Wall { ..dry_sand_wall(), layers: [sand(9)], embedment_factor: 1.3 }
  expect best_of(wall).envelope.length == 9000

  cramped = each(Wall { ..wall, embedment_factor: 1.301 }, Wall { ..wall, layers: [sand(8.999)] })
  expect solved(cramped).trials[0].outcome == rejected_for(:needs_deeper_soil)
}

test "a factored depth that's beyond the deepest soil allowed needs soil" {
  wall = Wall {
    ..dry_sand_wall(),
    excavation_depth: 600,
    layers: [sand(1000)],
    embedment_factor: 3,
  }

  expect solved(wall).trials[0].outcome == rejected_for(:needs_deeper_soil)
}

test "the least embedment isn't multiplied" {
  // 234 mm times 3 is 702 mm.
  (least, length) = each((0, 7000), (1000, 7000), (1001, 7500))
  described = Wall { ..sand_over_stiff_clay(20, wall.Metres.units(least)), embedment_factor: 3 }
  expect best_of(described).envelope.length == length
}

test "levels are compared with their factored piles" {
  // Both levels need 8.5 m with no factor, so the smaller force wins.
  wall = Wall { ..dry_sand_wall(), anchor_depths: [1, 2.5] }
  expect best_of(wall).envelope.anchor == 1000

  best = best_of(Wall { ..wall, embedment_factor: 1.1 })
  expect (best.envelope.anchor, best.envelope.length) == (2500, 8500)
}

test "a section has to do for the worst case, which needn't be the longest" {
  // By itself, each case could have the heavy section.
  wall = Wall {
    ..dry_sand_wall(),
    sections: [heavy, Section { ..heavy, name: "Strong", mass: 150, modulus: 3000 }],
  }

  loaded = Wall { ..wall, loads: [:uniform(Uniform { pressure: 10.0 })] }
  deep = Wall { ..wall, least_embedment: 4 }
  expect best_of(loaded).section == heavy and best_of(deep).section == heavy

  best = solve(wall, [LoadCase("Loaded", loaded), LoadCase("Deep", deep)]).best
  expect best?.envelope.length == 10_000 and best?.section.name == "Strong"
}
