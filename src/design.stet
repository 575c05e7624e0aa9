// Tries each permitted anchor level, and chooses among them.
import ./diagram { Diagrams, Level }
import ./embedment { is_held }
import ./forces
import ./one_case { Analysis }
import ./rejection { Rejection }
import ./sections
import ./wall { Section, Wall }

pub data Design { analysis: Analysis, section: Section }

// In milligrams for each metre of wall.
pub fn Design.steel(self) -> i128 { i128(@section.mass.units) * @analysis.length() }

pub type Outcome = designed(Design) | no_section(Analysis) | rejected(Rejection)

pub data Trial { anchor: Level, outcome: Outcome }

spec fn is_fair(wall: Wall, diagrams: Diagrams, trial: Trial) -> Bool {
  match trial.outcome {
    :designed(design) => one_case.is_right(wall, diagrams, trial.anchor, design.analysis)
      and sections.is_lightest(design.section, wall.sections, design.analysis.peak_bending())
      and sections.wins_its_ties(design.section, wall.sections, design.analysis.peak_bending())
    :no_section(analysis) => one_case.is_right(wall, diagrams, trial.anchor, analysis)
      and every section in wall.sections {
        not sections.can_carry(section, analysis.peak_bending())
      }
    :rejected(why) => one_case.is_justified(wall, diagrams, trial.anchor, why)
  }
}

fn try_anchor(wall: Wall, diagrams: Diagrams, anchor: Level) -> Trial {
  claim result.anchor == anchor and is_fair(wall, diagrams, result)

  analysis = one_case.analyse(wall, diagrams, anchor) catch why {
    return Trial { anchor, outcome: :rejected(why) }
  }

  outcome: Outcome = match sections.lightest_adequate(wall.sections, analysis.peak_bending()) {
    some(section) => :designed(Design { analysis, section })
    none => :no_section(analysis)
  }

  Trial { anchor, outcome }
}

// A tie in steel goes to the smaller anchor force, and then to the level that's listed first.
spec fn wins_its_ties(best: Design, trials: [Trial]) -> Bool {
  every i, trial in trials {
    if trial.outcome is :designed(other) and steel_of(other) == steel_of(best) {
      best.analysis.anchor_force() < other.analysis.anchor_force()
        or (best.analysis.anchor_force() == other.analysis.anchor_force()
          and any earlier in 0..=i { trials[earlier].outcome == :designed(best) })
    }
  }
}

fn least_steel(trials: [Trial]) -> Design? {
  claim if result is some(best) {
    any trial in trials { trial.outcome == :designed(best) }
  }

  claim every trial in trials {
    if trial.outcome is :designed(other) { result is some(best) and best.steel() <= other.steel() }
  }

  claim if result is some(best) { wins_its_ties(best, trials) }

  designs =
    trials.filter_map(trial => if trial.outcome is :designed(design) { design } else { none })
  designs.min_by(design => (design.steel(), design.analysis.anchor_force()))
}

// A design that passes every check, whoever drew it up.
spec fn is_sound(wall: Wall, diagrams: Diagrams, anchor: Int, design: Design) -> Bool {
  one_case.is_right(wall, diagrams, anchor, design.analysis)
    and wall.sections.has(design.section)
    and sections.can_carry(design.section, design.analysis.peak_bending())
}

spec fn steel_of(design: Design) -> Int {
  design.section.mass.units * design.analysis.as_ordered.pile.toe
}

// This catches a rejection that's too wide, but only if the level has a sound design at its first
// balance depth and its shortest pile. A longer pile isn't a rival.
proof fn no_sound_design_is_missed(wall: Wall, diagrams: Diagrams, trial: Trial, rival: Design) {
  require is_fair(wall, diagrams, trial), is_sound(wall, diagrams, trial.anchor, rival)
  claim trial.outcome is :designed(design) and steel_of(design) <= steel_of(rival)

  match trial.outcome {
    :designed(Design { analysis, .. }) | :no_section(analysis) => {
      forces.the_peak_is_unique(diagrams, analysis.at_balance, rival.analysis.at_balance)
      forces.the_peak_is_unique(diagrams, analysis.as_ordered, rival.analysis.as_ordered)
    }
    :rejected(why) => {
      forces.no_reason_to_reject(diagrams, rival.analysis.at_balance.pile, why)
      forces.no_reason_to_reject(diagrams, rival.analysis.as_ordered.pile, why)
    }
  }
}

// With no best design, the wall is refused.
pub data Solution { trials: List<Trial>, best: Design? }

pub fn solve(wall: Wall, diagrams: Diagrams) -> Solution {
  require diagrams.soil_depth() == wall.soil_depth().units
  proved require diagram.resists_only_below(diagrams, wall.excavation_depth.units)

  // Every permitted level is tried, and no other.
  claim result.trials.size == wall.anchor_depths.size
  claim every i, trial in result.trials {
    trial.anchor == wall.anchor_depths[i].units and is_fair(wall, diagrams, trial)
  }

  // No level is rejected for lack of soil when a length within the soil would do.
  claim every trial in result.trials {
    if trial.outcome is :rejected(:needs_deeper_soil) {
      one_case.no_length_stops_the_toe(wall, diagrams, trial.anchor)
    }
  }

  // If every pile that can be ordered kicks out, the engineer is told that the soil is lacking.
  claim every trial in result.trials {
    if one_case.no_length_would_do(wall, diagrams, trial.anchor, 0) {
      trial.outcome is :rejected(:needs_deeper_soil)
    }
  }

  // The water in front is only blamed if the pressure is backward somewhere.
  claim every trial in result.trials {
    if trial.outcome is :rejected(:pushed_back) {
      any pressure in diagrams.pushing.pressures { pressure < 0 }
    }
  }

  // The best design is one of those, and none of them uses less steel.
  claim if result.best is some(best) {
    any trial in result.trials { trial.outcome == :designed(best) }
  }

  claim every trial in result.trials {
    if trial.outcome is :designed(other) {
      result.best is some(best) and steel_of(best) <= steel_of(other)
    }
  }

  claim if result.best is some(best) { wins_its_ties(best, result.trials) }

  // If a sound design exists at any permitted level, the wall gets one that's at least as light.
  claim every depth in wall.anchor_depths {
    every rival: Design {
      if is_sound(wall, diagrams, depth.units, rival) {
        result.best is some(best) and steel_of(best) <= steel_of(rival)
      }
    }
  }

  // Whichever level wins, its pile has the least embedment.
  claim if result.best is some(best) {
    best.analysis.length() - wall.excavation_depth.units >= wall.least_embedment.units
  }

  // The pile stays in described soil, its toe doesn't kick out, and its steel isn't overstressed.
  claim if result.best is some(best) {
    pile = best.analysis.as_ordered.pile
    strength = best.section.modulus.units * best.section.allowable_stress.units / 1_000_000

    pile.toe <= wall.layers[wall.layers.size - 1].bottom.units
      and is_held(diagrams, pile.anchor, pile.toe)
      and forces.bends_at_most(diagrams, pile, strength)
      and forces.bends_at_most(diagrams, best.analysis.at_balance.pile, strength)
  }

  trials = wall.anchor_depths.map(depth => try_anchor(wall, diagrams, depth.units))
  prove every trial in trials {
    every rival: Design {
      if is_sound(wall, diagrams, trial.anchor, rival) {
        trial.outcome is :designed(design) and steel_of(design) <= steel_of(rival)
      }
    }
  } by {
    no_sound_design_is_missed(wall, diagrams, trial, rival)
  }

  prove every trial in trials {
    if trial.outcome is :rejected(:pushed_back) {
      any pressure in diagrams.pushing.pressures { pressure < 0 }
    }
  } by {
    one_case.something_pushes_back(wall, diagrams, trial.anchor)
  }

  prove every trial in trials {
    if trial.outcome is :rejected(:needs_deeper_soil) {
      one_case.no_length_stops_the_toe(wall, diagrams, trial.anchor)
    }
  } by {
    one_case.the_soil_is_lacking(wall, diagrams, trial.anchor)
  }

  Solution { best: least_steel(trials), trials }
}
