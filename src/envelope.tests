import ./samples { clay, crust_wall, dry_sand_wall, sand, soft_spot_wall, with_no_least_pressure }
import ./wall { Layer, Wall, Water }

fn analysed(walls: [Wall], anchor: Level = 1000) -> Envelope {
  analyse(walls.map(wall => LoadCase("Case", wall)), anchor)
}

fn lengths_alone(envelope: Envelope) -> List<Int> {
  envelope.analyses.map(analysis => Int(analysis.length_alone()))
}

test "a pile that one case makes longer carries more in another" {
  // The second case has the same pressures, so by itself it's the first on a 10 m pile.
  deep = Wall { ..dry_sand_wall(), least_embedment: 4 }
  shared = analysed([dry_sand_wall(), deep])
  expect shared.length == 10_000 and lengths_alone(shared) == [8500, 10_000]
  expect shared.analyses[0].as_ordered == analysed([deep]).analyses[0].as_ordered
  expect shared.analyses[0].peak_bending() > analysed([dry_sand_wall()]).peak_bending
}

test "each case's factor multiplies its own embedment, from its own floor" {
  // The moments balance 2.307 m below the first floor, and 1.083 m below the second.
  shallow = Wall { ..dry_sand_wall(), excavation_depth: 3, embedment_factor: 3 }
  shared = analysed([Wall { ..dry_sand_wall(), embedment_factor: 1.2 }, shallow])
  expect shared.analyses.map(analysis => Int(analysis.balance_depth())) == [8307, 4083]
  expect shared.length == 9000 and lengths_alone(shared) == [9000, 6500]
}

test "a case is blamed for lacking soil only if its own factor needs more" {
  cramped = Wall { ..dry_sand_wall(), layers: [sand(8.5)] }
  expect analysed([cramped, Wall { ..cramped, embedment_factor: 1.2 }]) fails Rejected {
    why: :needs_deeper_soil,
    blamed: 1,
  }

  expect analysed([cramped, Wall { ..dry_sand_wall(), embedment_factor: 1.2 }]) fails Rejected {
    why: :needs_deeper_soil,
    blamed: none,
  }
}

fn flooded(wall: Wall) -> Wall {
  Wall { ..wall, water: Water { behind: 6, front: 3 }, least_embedment: 2 }
}

test "the pile grows past the longest case's if another case kicks out there" {
  shared = analysed([crust_wall(), flooded(crust_wall())])
  expect shared.length == 9000 and lengths_alone(shared) == [7000, 8000]
}

test "cases that can't share a pile need soil, and none is blamed" {
  shallow = Wall { ..crust_wall(), layers: copy crust_wall().layers[..3] }
  expect analysed([shallow, flooded(crust_wall())]) fails Rejected {
    why: :needs_deeper_soil,
    blamed: none,
  }
}

test "the toe may reach the bottom of any case's soil, but not pass it" {
  deep = Wall { ..dry_sand_wall(), least_embedment: 4 }
  (enough, short) = (Wall { ..dry_sand_wall(), layers: [sand(10)] }, [sand(9.999)])
  var walls: List<Wall> = [deep]
  at = each(0, 1)
  walls.insert(at, enough)
  expect analysed(walls).length == 10_000

  walls[at] = Wall { ..enough, layers: short }
  expect analysed(walls) fails Rejected { why: :needs_deeper_soil, blamed: none }
}

test "the first case that would reject a level by itself gives the reason" {
  cramped = Wall { ..dry_sand_wall(), layers: [sand(8)] }
  stiff = with_no_least_pressure([clay(20, 60.0)])
  expect analysed([dry_sand_wall(), cramped, stiff]) fails Rejected {
    why: :needs_deeper_soil,
    blamed: 1,
  }

  expect analysed([stiff, cramped]) fails Rejected { why: :nothing_to_hold, blamed: 0 }
}

test "the first case that the shared length doesn't suit rejects the level" {
  // The water in front outweighs the clay's push, more and more as the pile gets longer.
  backed = Wall {
    ..with_no_least_pressure([sand(6), clay(20, 200.0)]),
    water: Water { behind: 20, front: 6 },
  }

  deep = Wall { ..dry_sand_wall(), least_embedment: 4 }
  expect analysed([backed]).length == 7000
  expect analysed([deep, backed, backed]) fails Rejected { why: :pushed_back, blamed: 1 }

  // A case that fails by itself comes first, wherever it's listed.
  cramped = Wall { ..dry_sand_wall(), layers: [sand(8)] }
  expect analysed([deep, backed, cramped]) fails Rejected { why: :needs_deeper_soil, blamed: 2 }
}

test "a pile that another case takes past a second balance gets this case's margin from there" {
  // 5.837 m times 1.1 is 6.4207 m.
  firm = Wall { ..soft_spot_wall(1.4), layers: [Layer { ..sand(25), friction_angle: 32.0 }] }
  shared = analysed([firm, soft_spot_wall(1.1)])
  expect shared.length == 12_500 and lengths_alone(shared) == [9900, 9100]
  expect analysed([firm, soft_spot_wall(1)]).length == 11_900
  expect analysed([firm, soft_spot_wall(1.1, bottom: 12.499)]) fails Rejected {
    why: :needs_deeper_soil,
    blamed: none,
  }
}

test "a level needs soil just if there's no room for the margin past the second balance" {
  expect analysed([soft_spot_wall(1.4, bottom: 14.2)]).length == 14_200
  expect analysed([soft_spot_wall(1.4, bottom: 14.199)]) fails Rejected {
    why: :needs_deeper_soil,
    blamed: 0,
  }
}
