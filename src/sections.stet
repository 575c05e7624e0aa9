// Choosing a steel section.
import ./wall { Section }

// A cm³ times an MPa is a N·m, and both are counted in thousandths.
const capacity_units_per_newton_metre = 1_000_000

// The stress in a section is the bending divided by its modulus.
pub spec fn can_carry(section: Section, newton_metres: Int) -> Bool {
  newton_metres * 1000 * 1000 <= section.allowable_stress.units * section.modulus.units
}

// The most bending that a section may carry, in whole N·m for each metre of wall.
pub fn capacity(section: Section) -> i128 {
  claim can_carry(section, result) and not can_carry(section, result + 1)

  i128(section.modulus.units) * section.allowable_stress.units / capacity_units_per_newton_metre
}

pub spec fn is_lightest(chosen: Section, sections: [Section], newton_metres: Int) -> Bool {
  sections.has(chosen) and can_carry(chosen, newton_metres) and every other in sections {
    if can_carry(other, newton_metres) { chosen.mass <= other.mass }
  }
}

// Of those that are strong enough and equally light, it's the one that's listed first.
pub spec fn wins_its_ties(chosen: Section, sections: [Section], newton_metres: Int) -> Bool {
  every i, other in sections {
    if other.mass == chosen.mass and can_carry(other, newton_metres) {
      any earlier in 0..=i { sections[earlier] == chosen }
    }
  }
}

pub fn lightest_adequate(sections: [Section], newton_metres: Int) -> Section? {
  claim match result {
    some(chosen) => is_lightest(chosen, sections, newton_metres)
      and wins_its_ties(chosen, sections, newton_metres)
    none => every section in sections { not can_carry(section, newton_metres) }
  }

  sections.filter(section => capacity(section) >= newton_metres).min_by(section => section.mass)
}
