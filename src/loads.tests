import ./samples { is_near }

test "a line load matches Terzaghi's formulas, whose constants are rounded" {
  // For a height of 10 m, m = distance / 10 and n = depth / 10.
  far = Line { force: 100.0, distance: 6.0 }.side_pressure(3.0, 10.0)
  expect is_near(far, 1.28 * 10.0 * 0.36 * 0.3 / (0.45 * 0.45), 0.04)

  near = Line { force: 100.0, distance: 0.0 }.side_pressure(3.0, 10.0)
  expect is_near(near, 0.203 * 10.0 * 0.3 / (0.25 * 0.25), 0.04)
}

test "a strip load is the sum of many thin line loads" {
  depth = each(0.0, 0.5, 3.0, 20.0)
  var total = 0.0
  for i in 0..3000 {
    total += Line { force: 0.04, distance: 2.0005 + F64(i) / 1000.0 }.side_pressure(depth, 1.0)
  }

  strip = Strip { pressure: 40.0, distance: 2.0, width: 3.0 }
  expect is_near(strip.side_pressure(depth), total, 1e-5)
}

test "an endless strip that touches the wall passes on its whole pressure" {
  strip = Strip { pressure: 40.0, distance: 0.0, width: 1e12 }
  expect is_near(strip.side_pressure(each(0.0, 0.001, 5.0)), 40.0, 1e-6)
}
