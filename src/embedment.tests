import ./diagram
import ./samples { clay, sand, with_no_least_pressure }
import ./wall { Layers, Wall, Water }

fn diagrams_of(layers: Layers) -> Diagrams { diagram.build(with_no_least_pressure(layers)) }

test "dry sand balances at the root of the textbook cubic" {
  // 3 L² (2L/3 - 1) = 27 (L - 6)² (5 + 2(L - 6)/3) at L = 8.3069.
  expect balance_depth(diagrams_of([sand(20)]), 1000, 6000) == 8307
}

test "a length is rounded up, unless it's whole already" {
  diagrams = diagrams_of([sand(20)])
  expect next_length_that_holds(diagrams, 1000, 8307, 500) == 8500
  expect next_length_that_holds(diagrams, 1000, 8307, 3000) == 9000
  expect next_length_that_holds(diagrams, 1000, 8307, 8307) == 8307
}

test "a toe may reach the bottom of the soil, but not pass it" {
  expect balance_depth(diagrams_of([sand(8.307)]), 1000, 6000) == 8307
  expect balance_depth(diagrams_of([sand(each(8.306, 6, 5))]), 1000, 6000) fails :needs_deeper_soil
  expect next_length_that_holds(diagrams_of([sand(8.5)]), 1000, 8307, 500) == 8500
  expect next_length_that_holds(
    diagrams_of([sand(8.499)]),
    1000,
    8307,
    500,
  ) fails :needs_deeper_soil
}

test "rounding up into soft clay fails the second check" {
  // The clay pushes with a net 88 kPa, which the sand below it has to make up.
  diagrams = diagrams_of([sand(8.32), clay(8.9, 5.0), sand(20)])
  expect balance_depth(diagrams, 1000, 6000) == 8307
  expect not holds(diagrams, 1000, 8500) and not holds(diagrams, 1000, 9000)
  expect next_length_that_holds(diagrams, 1000, 8307, 500) == 9500

  bottomless = diagrams_of([sand(8.32), clay(20, 5.0)])
  expect next_length_that_holds(bottomless, 1000, 8307, 500) fails :needs_deeper_soil
}

test "an anchor below the resultant is rejected" {
  // The net push is 108 kN at 4 m, above the floor, and 13.5 kN at 6.25 m, so it acts at 4.25 m.
  expect balance_depth(diagrams_of([sand(20)]), each(3999, 4001, 4249), 6000) > 6000
  expect balance_depth(diagrams_of([sand(20)]), 4251, 6000) fails :anchor_too_low
}

test "clay that stands by itself gives the anchor nothing to hold" {
  expect balance_depth(diagrams_of([clay(20, 60.0)]), 1000, 6000) fails :nothing_to_hold
}

test "the anchor isn't blamed if even one at the top would do no better" {
  // The sand pushes 27 kN out at 2 m, and the water pushes 19.6 kN back at 5.3 m.
  layers = [sand(3), clay(20, 200.0)]
  wall = Wall { ..with_no_least_pressure(layers), water: Water { behind: 6, front: 4 } }
  expect balance_depth(diagram.build(wall), each(0, 1000), 6000) fails :pushed_back
}

test "the push just below the floor counts toward turning the toe outward" {
  // 3 L² (2L/3 - 4.1) = 27 (L - 6)² (1.9 + 2(L - 6)/3) at L = 7.2543.
  expect balance_depth(diagrams_of([sand(20)]), 4100, 6000) == 7255
}
