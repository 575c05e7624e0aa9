fn choice(newton_metres: Int) -> Text {
  catalogue = [
    Section { name: "Heavy", mass: 150, modulus: 2000, allowable_stress: 160 },
    Section { name: "Better steel", mass: 100, modulus: 1200, allowable_stress: 200 },
    Section { name: "Same mass", mass: 100, modulus: 1300, allowable_stress: 200 },
    Section { name: "Light", mass: 80, modulus: 600, allowable_stress: 160 },
  ]

  lightest_adequate(catalogue, newton_metres)?.name else "none"
}

test "a section may be stressed right up to its limit" {
  expect choice(96_000) == "Light"
  expect choice(96_001) == "Better steel"
  expect choice(320_000) == "Heavy"
  expect choice(320_001) == "none"
}

test "a tie goes to the first section that's strong enough" {
  expect choice(240_000) == "Better steel"
  expect choice(240_001) == "Same mass"
}
