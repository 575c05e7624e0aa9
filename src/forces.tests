import ./samples { clay, dry_sand_wall, is_near, sand, with_no_least_pressure }
import ./wall { Wall, Water }

test "dry sand has the textbook anchor force and bending" {
  // At the balance depth of 8.3069 m, T = 3L² - 27(L - 6)², and the shear is 0 where 3z² = T.
  forces = analyse(diagram.build(dry_sand_wall()), 1000, 8307)
  expect is_near(F64(forces.anchor_force), 63_327.0, 3.0)
  expect is_near(F64(forces.peak_bending), 130_641.0, 6.0)
  expect is_near(F64(forces.peak_depth), 4594.4, 1.0)
}

test "a longer pile uses less of the soil, and bends more" {
  forces = analyse(diagram.build(dry_sand_wall()), 1000, 8500)
  expect is_near(F64(forces.pile.share) / 1e12, 0.899111, 1e-6)
  expect is_near(F64(forces.anchor_force), 65_025.0, 1.0)
  expect is_near(F64(forces.peak_bending), 136_797.0, 1.0)
}

test "a low anchor has its peak at the anchor, where the wall bends the other way" {
  diagrams = diagram.build(dry_sand_wall())
  forces = analyse(diagrams, 3500, embedment.balance_depth(diagrams, 3500, 6000))
  expect forces.peak_depth == 3500
  expect is_near(F64(forces.peak_bending), 3.5.powi(3) * 1000.0, 1.0)
}

test "an anchor that would have to push is rejected" {
  // Water pushes the top back, where stiff clay stands by itself, and slurry pushes the toe out.
  layers = [clay(4.5, 200.0), clay(6, 0.0), sand(20)]
  wall = Wall { ..with_no_least_pressure(layers), water: Water { behind: 6, front: 0 } }
  diagrams = diagram.build(wall)
  expect analyse(
    diagrams,
    1000,
    embedment.balance_depth(diagrams, 1000, 6000),
  ) fails :anchor_would_push
}

test "a toe that the water alone pushes back is rejected" {
  wall = Wall { ..with_no_least_pressure([clay(20, 200.0)]), water: Water { behind: 6, front: 5 } }
  expect analyse(diagram.build(wall), 1000, 7000) fails :pushed_back
}
