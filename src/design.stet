// Tries each permitted anchor level, and chooses among them.
import ./diagram { Diagrams, Level, moment_of }
import ./embedment { balances_at, is_held }
import ./forces { Forces }
import ./rejection { Rejection }
import ./sections
import ./wall { Section, Wall }

// The forces for one anchor level. Either length can give the larger ones, so both count.
pub data Analysis { at_balance: Forces, as_ordered: Forces }

pub fn Analysis.anchor(self) -> Level { @as_ordered.pile.anchor }
pub fn Analysis.balance_depth(self) -> Level { @at_balance.pile.toe }
pub fn Analysis.length(self) -> Level { @as_ordered.pile.toe }

pub fn Analysis.anchor_force(self) -> Int {
  max(@at_balance.anchor_force, @as_ordered.anchor_force)
}

pub fn Analysis.peak_bending(self) -> Int {
  max(@at_balance.peak_bending, @as_ordered.peak_bending)
}

pub data Design { analysis: Analysis, section: Section }

// In milligrams for each metre of wall.
pub fn Design.steel(self) -> i128 { i128(@section.mass.units) * @analysis.length() }

pub type Outcome = designed(Design) | no_section(Analysis) | rejected(Rejection)

pub data Trial { anchor: Level, outcome: Outcome }

// True if the toe would hold at a length that can be ordered.
spec fn would_do(wall: Wall, diagrams: Diagrams, anchor: Int, length: Int) -> Bool {
  wall.excavation_depth.units < length <= diagrams.soil_depth()
    and length - wall.excavation_depth.units >= wall.least_embedment.units
    and length % wall.length_increment.units == 0
    and is_held(diagrams, anchor, length)
}

spec fn no_length_would_do(wall: Wall, diagrams: Diagrams, anchor: Int, shortest: Int) -> Bool {
  every length in shortest..=diagrams.soil_depth() { not would_do(wall, diagrams, anchor, length) }
}

spec fn is_balance_depth(wall: Wall, diagrams: Diagrams, anchor: Int, depth: Int) -> Bool {
  floor = wall.excavation_depth.units

  balances_at(diagrams, anchor, floor, depth)
    and every above in 0..depth { not balances_at(diagrams, anchor, floor, above) }
}

spec fn is_ordered_length(
  wall: Wall,
  diagrams: Diagrams,
  anchor: Int,
  balance: Int,
  length: Int,
) -> Bool {
  balance <= length
    and would_do(wall, diagrams, anchor, length)
    and every shorter in balance..length { not would_do(wall, diagrams, anchor, shorter) }
}

// The report and the choice of section go through these methods, so the claims can't just trust
// them.
spec fn reports_the_worse(analysis: Analysis) -> Bool {
  (first, second) = (analysis.at_balance, analysis.as_ordered)

  analysis.anchor() == second.pile.anchor
    and analysis.balance_depth() == first.pile.toe
    and analysis.length() == second.pile.toe
    and analysis.anchor_force() == max(first.anchor_force, second.anchor_force)
    and analysis.peak_bending() == max(first.peak_bending, second.peak_bending)
}

spec fn is_right(wall: Wall, diagrams: Diagrams, anchor: Int, analysis: Analysis) -> Bool {
  balance = analysis.at_balance.pile.toe
  length = analysis.as_ordered.pile.toe

  analysis.at_balance.pile.anchor == anchor == analysis.as_ordered.pile.anchor
    and is_balance_depth(wall, diagrams, anchor, balance)
    and is_ordered_length(wall, diagrams, anchor, balance, length)
    and forces.suits_the_method(diagrams, analysis.at_balance.pile)
    and forces.suits_the_method(diagrams, analysis.as_ordered.pile)
    and forces.are_right(diagrams, analysis.at_balance)
    and forces.are_right(diagrams, analysis.as_ordered)
    and reports_the_worse(analysis)
}

// A level is rejected for `why` if no length that can be ordered holds, if it has no balance depth,
// if none holds from there down, or if the pile doesn't suit the method at one of its two lengths.
spec fn is_justified(wall: Wall, diagrams: Diagrams, anchor: Level, why: Rejection) -> Bool {
  if no_length_would_do(wall, diagrams, anchor, 0) { return why is :needs_deeper_soil }

  embedment.cannot_balance(diagrams, anchor, wall.excavation_depth.units, why)
    or any balance: Level {
      is_balance_depth(wall, diagrams, anchor, balance)
        and fails_second_check(wall, diagrams, anchor, balance, why)
    }
}

spec fn fails_second_check(
  wall: Wall,
  diagrams: Diagrams,
  anchor: Level,
  balance: Level,
  why: Rejection,
) -> Bool {
  if why is :needs_deeper_soil { return no_length_would_do(wall, diagrams, anchor, balance) }

  any length: Level {
    is_ordered_length(wall, diagrams, anchor, balance, length)
      and (forces.is_unsuited(diagrams, anchor, balance, why)
        or forces.is_unsuited(diagrams, anchor, length, why))
  }
}

spec fn is_fair(wall: Wall, diagrams: Diagrams, trial: Trial) -> Bool {
  match trial.outcome {
    :designed(design) => is_right(wall, diagrams, trial.anchor, design.analysis)
      and sections.is_lightest(design.section, wall.sections, design.analysis.peak_bending())
      and sections.wins_its_ties(design.section, wall.sections, design.analysis.peak_bending())
    :no_section(analysis) => is_right(wall, diagrams, trial.anchor, analysis)
      and every section in wall.sections {
        not sections.can_carry(section, analysis.peak_bending())
      }
    :rejected(why) => is_justified(wall, diagrams, trial.anchor, why)
  }
}

fn analyse(wall: Wall, diagrams: Diagrams, anchor: Level) -> Analysis {
  claim if succeeds { is_right(wall, diagrams, anchor, result) }
  claim if fails Rejection(why) { is_justified(wall, diagrams, anchor, why) }

  (floor, increment) = (wall.excavation_depth.units, wall.length_increment.units)
  shortest = max(floor + 1, wall.least_toe())

  // If no pile that can be ordered holds, this fails for lack of soil, before any other reason.
  _ = embedment.ordered_length(diagrams, anchor, shortest, increment)

  balance = embedment.balance_depth(diagrams, anchor, floor)
  length = embedment.ordered_length(diagrams, anchor, max(balance, shortest), increment)
  Analysis {
    at_balance: forces.analyse(diagrams, anchor, balance),
    as_ordered: forces.analyse(diagrams, anchor, length),
  }
}

fn try_anchor(wall: Wall, diagrams: Diagrams, anchor: Level) -> Trial {
  claim result.anchor == anchor and is_fair(wall, diagrams, result)

  analysis = analyse(wall, diagrams, anchor) catch why {
    return Trial { anchor, outcome: :rejected(why) }
  }

  outcome: Outcome = match sections.lightest_adequate(wall.sections, analysis.peak_bending()) {
    some(section) => :designed(Design { analysis, section })
    none => :no_section(analysis)
  }

  Trial { anchor, outcome }
}

// A tie in steel goes to the smaller anchor force, and then to the level that's listed first.
spec fn wins_its_ties(best: Design, trials: [Trial]) -> Bool {
  every i, trial in trials {
    if trial.outcome is :designed(other) and steel_of(other) == steel_of(best) {
      best.analysis.anchor_force() < other.analysis.anchor_force()
        or (best.analysis.anchor_force() == other.analysis.anchor_force()
          and any earlier in 0..=i { trials[earlier].outcome == :designed(best) })
    }
  }
}

fn least_steel(trials: [Trial]) -> Design? {
  claim if result is some(best) {
    any trial in trials { trial.outcome == :designed(best) }
  }

  claim every trial in trials {
    if trial.outcome is :designed(other) { result is some(best) and best.steel() <= other.steel() }
  }

  claim if result is some(best) { wins_its_ties(best, trials) }

  designs =
    trials.filter_map(trial => if trial.outcome is :designed(design) { design } else { none })
  designs.min_by(design => (design.steel(), design.analysis.anchor_force()))
}

// A design that passes every check, whoever drew it up.
spec fn is_sound(wall: Wall, diagrams: Diagrams, anchor: Int, design: Design) -> Bool {
  is_right(wall, diagrams, anchor, design.analysis)
    and wall.sections.has(design.section)
    and sections.can_carry(design.section, design.analysis.peak_bending())
}

spec fn steel_of(design: Design) -> Int {
  design.section.mass.units * design.analysis.as_ordered.pile.toe
}

// This catches a rejection that's too wide, but only if the level has a sound design at its first
// balance depth and its shortest pile. A longer pile isn't a rival.
proof fn no_sound_design_is_missed(wall: Wall, diagrams: Diagrams, trial: Trial, rival: Design) {
  require is_fair(wall, diagrams, trial), is_sound(wall, diagrams, trial.anchor, rival)
  claim trial.outcome is :designed(design) and steel_of(design) <= steel_of(rival)

  match trial.outcome {
    :designed(Design { analysis, .. }) | :no_section(analysis) => {
      forces.the_peak_is_unique(diagrams, analysis.at_balance, rival.analysis.at_balance)
      forces.the_peak_is_unique(diagrams, analysis.as_ordered, rival.analysis.as_ordered)
    }
    :rejected(why) => {
      forces.no_reason_to_reject(diagrams, rival.analysis.at_balance.pile, why)
      forces.no_reason_to_reject(diagrams, rival.analysis.as_ordered.pile, why)
    }
  }
}

// Once the toe kicks out at some depth, it does so at every longer length that can be ordered.
spec fn no_length_stops_the_toe(wall: Wall, diagrams: Diagrams, anchor: Int) -> Bool {
  every length in 0..=diagrams.soil_depth() {
    every toe in wall.excavation_depth.units..length {
      if not is_held(diagrams, anchor, toe) { not would_do(wall, diagrams, anchor, length) }
    }
  }
}

proof fn the_soil_is_lacking(wall: Wall, diagrams: Diagrams, anchor: Level) {
  require is_justified(wall, diagrams, anchor, :needs_deeper_soil)
  claim every length in 0..=diagrams.soil_depth() {
    every toe in wall.excavation_depth.units..length {
      if not is_held(diagrams, anchor, toe) { not would_do(wall, diagrams, anchor, length) }
    }
  } by {
    embedment.a_balance_lies_between(diagrams, anchor, wall.excavation_depth.units, toe, length)
  }
}

// With no backward pressure, a net push has a moment about the top, and a toe that's turned outward
// at one length stays so at every longer one.
proof fn something_pushes_back(wall: Wall, diagrams: Diagrams, anchor: Level) {
  require diagram.resists_only_below(diagrams, wall.excavation_depth.units)
  require anchor < wall.excavation_depth.units, is_justified(wall, diagrams, anchor, :pushed_back)
  claim any pressure in diagrams.pushing.pressures { pressure < 0 }

  (pushing, floor) = (diagrams.pushing.pressures, wall.excavation_depth.units)
  if every pressure in pushing { pressure >= 0 } {
    // This rules out blaming the water for the pressures above the floor.
    diagram.the_moment_grows(pushing, 0, 0, floor)

    // The pushing moment is positive where the toe last kicks out, and only grows from there.
    prove every toe in floor..=pushing.size {
      moment_of(diagrams.resisting.pressures, anchor, toe) >= 0
    }

    prove every short in floor..=pushing.size {
      every long in short..=pushing.size {
        moment_of(pushing, anchor, long) >= moment_of(pushing, anchor, short)
      }
    }
  }
}

// With no best design, the wall is refused.
pub data Solution { trials: List<Trial>, best: Design? }

pub fn solve(wall: Wall, diagrams: Diagrams) -> Solution {
  require diagrams.soil_depth() == wall.soil_depth().units
  proved require diagram.resists_only_below(diagrams, wall.excavation_depth.units)

  // Every permitted level is tried, and no other.
  claim result.trials.size == wall.anchor_depths.size
  claim every i, trial in result.trials {
    trial.anchor == wall.anchor_depths[i].units and is_fair(wall, diagrams, trial)
  }

  // No level is rejected for lack of soil when a length within the soil would do.
  claim every trial in result.trials {
    if trial.outcome is :rejected(:needs_deeper_soil) {
      no_length_stops_the_toe(wall, diagrams, trial.anchor)
    }
  }

  // If every pile that can be ordered kicks out, the engineer is told that the soil is lacking.
  claim every trial in result.trials {
    if no_length_would_do(wall, diagrams, trial.anchor, 0) {
      trial.outcome is :rejected(:needs_deeper_soil)
    }
  }

  // The water in front is only blamed if the pressure is backward somewhere.
  claim every trial in result.trials {
    if trial.outcome is :rejected(:pushed_back) {
      any pressure in diagrams.pushing.pressures { pressure < 0 }
    }
  }

  // The best design is one of those, and none of them uses less steel.
  claim if result.best is some(best) {
    any trial in result.trials { trial.outcome == :designed(best) }
  }

  claim every trial in result.trials {
    if trial.outcome is :designed(other) {
      result.best is some(best) and steel_of(best) <= steel_of(other)
    }
  }

  claim if result.best is some(best) { wins_its_ties(best, result.trials) }

  // If a sound design exists at any permitted level, the wall gets one that's at least as light.
  claim every depth in wall.anchor_depths {
    every rival: Design {
      if is_sound(wall, diagrams, depth.units, rival) {
        result.best is some(best) and steel_of(best) <= steel_of(rival)
      }
    }
  }

  // Whichever level wins, its pile has the least embedment.
  claim if result.best is some(best) {
    best.analysis.length() - wall.excavation_depth.units >= wall.least_embedment.units
  }

  // The pile stays in described soil, its toe doesn't kick out, and its steel isn't overstressed.
  claim if result.best is some(best) {
    pile = best.analysis.as_ordered.pile
    strength = best.section.modulus.units * best.section.allowable_stress.units / 1_000_000

    pile.toe <= wall.layers[wall.layers.size - 1].bottom.units
      and is_held(diagrams, pile.anchor, pile.toe)
      and forces.bends_at_most(diagrams, pile, strength)
      and forces.bends_at_most(diagrams, best.analysis.at_balance.pile, strength)
  }

  trials = wall.anchor_depths.map(depth => try_anchor(wall, diagrams, depth.units))
  prove every trial in trials {
    every rival: Design {
      if is_sound(wall, diagrams, trial.anchor, rival) {
        trial.outcome is :designed(design) and steel_of(design) <= steel_of(rival)
      }
    }
  } by {
    no_sound_design_is_missed(wall, diagrams, trial, rival)
  }

  prove every trial in trials {
    if trial.outcome is :rejected(:pushed_back) {
      any pressure in diagrams.pushing.pressures { pressure < 0 }
    }
  } by {
    something_pushes_back(wall, diagrams, trial.anchor)
  }

  prove every trial in trials {
    if trial.outcome is :rejected(:needs_deeper_soil) {
      no_length_stops_the_toe(wall, diagrams, trial.anchor)
    }
  } by {
    the_soil_is_lacking(wall, diagrams, trial.anchor)
  }

  Solution { best: least_steel(trials), trials }
}
