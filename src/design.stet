// Tries each permitted anchor level, and chooses among them.
part reordering

import ./diagram { Level }
import ./embedment { balances_at, is_held }
import ./envelope { Envelope, Rejected }
import ./forces
import ./load_case { LoadCase }
import ./one_case
import ./pile_length
import ./sections
import ./wall { Section, Wall }

pub data Design { envelope: Envelope, section: Section }

// In milligrams for each metre of wall.
pub fn Design.steel(self) -> i128 { i128(@section.mass.units) * @envelope.length }

pub type Outcome = designed(Design) | no_section(Envelope) | rejected(Rejected)

pub data Trial { anchor: Level, outcome: Outcome }

spec fn is_fair(wall: Wall, cases: [LoadCase], trial: Trial) -> Bool {
  match trial.outcome {
    :designed(design) => envelope.is_right(cases, trial.anchor, design.envelope)
      and sections.is_lightest(design.section, wall.sections, design.envelope.peak_bending)
      and sections.wins_its_ties(design.section, wall.sections, design.envelope.peak_bending)
    :no_section(shared) => envelope.is_right(cases, trial.anchor, shared)
      and every section in wall.sections { not sections.can_carry(section, shared.peak_bending) }
    :rejected(rejected) => envelope.is_justified(cases, trial.anchor, rejected)
  }
}

fn try_anchor(wall: Wall, cases: [LoadCase], anchor: Level) -> Trial {
  require cases.size > 0
  claim result.anchor == anchor and is_fair(wall, cases, result)

  shared = envelope.analyse(cases, anchor) catch rejected {
    return Trial { anchor, outcome: :rejected(rejected) }
  }

  outcome: Outcome = match sections.lightest_adequate(wall.sections, shared.peak_bending) {
    some(section) => :designed(Design { envelope: shared, section })
    none => :no_section(shared)
  }

  Trial { anchor, outcome }
}

// A tie in steel goes to the smaller anchor force, and then to the level that's listed first.
spec fn wins_its_ties(best: Design, trials: [Trial]) -> Bool {
  every i, trial in trials {
    if trial.outcome is :designed(other) and steel_of(other) == steel_of(best) {
      best.envelope.anchor_force < other.envelope.anchor_force
        or (best.envelope.anchor_force == other.envelope.anchor_force
          and any earlier in 0..=i { trials[earlier].outcome == :designed(best) })
    }
  }
}

fn least_steel(trials: [Trial]) -> Design? {
  claim if result is some(best) {
    any trial in trials { trial.outcome == :designed(best) }
  }

  claim every trial in trials {
    if trial.outcome is :designed(other) { result is some(best) and best.steel() <= other.steel() }
  }

  claim if result is some(best) { wins_its_ties(best, trials) }

  designs =
    trials.filter_map(trial => if trial.outcome is :designed(design) { design } else { none })
  designs.min_by(design => (design.steel(), design.envelope.anchor_force))
}

// A design that passes every check, whoever drew it up.
spec fn is_sound(wall: Wall, cases: [LoadCase], anchor: Int, design: Design) -> Bool {
  envelope.is_right(cases, anchor, design.envelope)
    and wall.sections.has(design.section)
    and sections.can_carry(design.section, design.envelope.peak_bending)
}

spec fn steel_of(design: Design) -> Int { design.section.mass.units * design.envelope.length }

// This catches a rejection that's too wide, but only if the level has a sound design at each case's
// first balance depth and the shortest shared pile. A longer pile isn't a rival.
proof fn no_sound_design_is_missed(wall: Wall, cases: [LoadCase], trial: Trial, rival: Design) {
  require is_fair(wall, cases, trial), is_sound(wall, cases, trial.anchor, rival)
  claim trial.outcome is :designed(design) and steel_of(design) <= steel_of(rival)

  match trial.outcome {
    :designed(Design { envelope: shared, .. }) | :no_section(shared) =>
      envelope.is_unique(cases, cases, trial.anchor, shared, rival.envelope)
    :rejected(rejected) =>
      envelope.no_reason_to_reject(cases, cases, trial.anchor, rival.envelope, rejected)
  }
}

spec fn can_bear(design: Design, case: LoadCase, pile: forces.Pile) -> Bool {
  strength = design.section.modulus.units * design.section.allowable_stress.units / 1_000_000

  pile.anchor == design.envelope.anchor
    and forces.is_in_equilibrium(case.diagrams, pile)
    and forces.bends_at_most(case.diagrams, pile, strength)
    and forces.anchor_force_of(case.diagrams, pile) <= design.envelope.anchor_force * forces.newton
}

proof fn a_fair_design_bears_every_case(
  wall: Wall,
  cases: [LoadCase],
  trial: Trial,
  design: Design,
) {
  require is_fair(wall, cases, trial), trial.outcome == :designed(design)
  claim every i, case in cases {
    can_bear(design, case, design.envelope.analyses[i].as_ordered.pile)
      and can_bear(design, case, design.envelope.analyses[i].at_balance.pile)
  } by {
    analysis = design.envelope.analyses[i]
    prove one_case.is_right(case.wall, case.diagrams, trial.anchor, analysis)
  }
}

spec fn has_length_to_spare(case: LoadCase, anchor: Int, length: Int) -> Bool {
  floor = case.wall.excavation_depth.units
  every toe in floor..=length {
    if case.wall.embedment_factor.units * (toe - floor) >= 1000 * (length - floor) {
      is_held(case.diagrams, anchor, toe)
    }
  }
}

proof fn the_margin_is_spare(case: LoadCase, anchor: Int, length: Int) {
  require pile_length.would_do(case.wall, case.diagrams, anchor, length)
  claim has_length_to_spare(case, anchor, length)

  floor = case.wall.excavation_depth.units
  prove every toe in floor..=length {
    if not is_held(case.diagrams, anchor, toe) {
      case.wall.embedment_factor.units * (toe - floor) < 1000 * (length - floor)
    }
  } by {
    // The moments balance below a toe that kicks out, and the margin counts from there.
    embedment.a_balance_lies_between(case.diagrams, anchor, floor, toe, length)
  }
}

// With no best design, the wall is refused.
pub data Solution { trials: List<Trial>, best: Design? }

// The anchor levels and the sections are the wall's, and all else is each case's own.
pub fn solve(wall: Wall, cases: [LoadCase]) -> Solution {
  require cases.size > 0
  require every case in cases {
    every depth in wall.anchor_depths { depth < case.wall.excavation_depth }
  }

  // Every permitted level is tried, and no other.
  claim result.trials.size == wall.anchor_depths.size
  claim every i, trial in result.trials {
    trial.anchor == wall.anchor_depths[i].units and is_fair(wall, cases, trial)
  }

  // No level is rejected for lack of soil when a length within the soil would do.
  claim every trial in result.trials {
    if trial.outcome is :rejected(Rejected { why: :needs_deeper_soil, blamed }) {
      match blamed {
        some(at) =>
          one_case.no_length_stops_the_toe(cases[at].wall, cases[at].diagrams, trial.anchor)
        none => every length: Int { not envelope.would_do_in_all(cases, trial.anchor, length) }
      }
    }
  }

  // If every pile that can be ordered kicks out, the engineer is told that the soil is lacking,
  // unless an earlier case has already rejected the level.
  claim every trial in result.trials {
    every i, case in cases {
      if pile_length.every_pile_kicks_out(case.wall, case.diagrams, trial.anchor) {
        trial.outcome is :rejected(Rejected { why, blamed: some(at) })
          and (at < i or (at == i and why is :needs_deeper_soil))
      }
    }
  }

  // The water in front is only blamed if the pressure is backward somewhere.
  claim every trial in result.trials {
    if trial.outcome is :rejected(Rejected { why: :pushed_back, blamed }) {
      blamed is some(at) and any pressure in cases[at].diagrams.pushing.pressures { pressure < 0 }
    }
  }

  // The best design is one of those, and none of them uses less steel.
  claim if result.best is some(best) {
    any trial in result.trials { trial.outcome == :designed(best) }
  }

  claim every trial in result.trials {
    if trial.outcome is :designed(other) {
      result.best is some(best) and steel_of(best) <= steel_of(other)
    }
  }

  claim if result.best is some(best) { wins_its_ties(best, result.trials) }

  // If a sound design exists at any permitted level, the wall gets one that's at least as light.
  claim every depth in wall.anchor_depths {
    every rival: Design {
      if is_sound(wall, cases, depth.units, rival) {
        result.best is some(best) and steel_of(best) <= steel_of(rival)
      }
    }
  }

  // In every case, the pile has the least embedment, stays in described soil and doesn't kick out.
  claim if result.best is some(best) {
    (anchor, length) = (best.envelope.anchor, best.envelope.length)
    every case in cases {
      length - case.wall.excavation_depth.units >= case.wall.least_embedment.units
        and length <= case.wall.layers[case.wall.layers.size - 1].bottom.units
        and is_held(case.diagrams, anchor, length)
    }
  }

  // In every case, the pile goes below the floor by at least the factor times the embedment at the
  // first depth that balances the moments. Both sides are in thousandths of a millimetre.
  claim if result.best is some(best) {
    every i, case in cases {
      floor = case.wall.excavation_depth.units
      balance = best.envelope.analyses[i].at_balance.pile.toe
      pile_length.is_balance_depth(case.wall, case.diagrams, best.envelope.anchor, balance)
        and 1000 * (best.envelope.length - floor)
          >= case.wall.embedment_factor.units * (balance - floor)
    }
  }

  // It has that margin past every other balance depth that it reaches, too.
  claim if result.best is some(best) {
    (anchor, length) = (best.envelope.anchor, best.envelope.length)
    every case in cases {
      floor = case.wall.excavation_depth.units
      every depth in 0..=length {
        if balances_at(case.diagrams, anchor, floor, depth) {
          1000 * (length - floor) >= case.wall.embedment_factor.units * (depth - floor)
        }
      }
    }
  }

  // The margin is really there to spare: the toe holds wherever the pile stops, so long as it has
  // its embedment divided by the factor.
  claim if result.best is some(best) {
    every case in cases {
      has_length_to_spare(case, best.envelope.anchor, best.envelope.length)
    }
  }

  // No case overstresses the steel or pulls more than the anchor force, at either of its lengths.
  claim if result.best is some(best) {
    every i, case in cases {
      analysis = best.envelope.analyses[i]
      analysis.as_ordered.pile.toe == best.envelope.length
        and can_bear(best, case, analysis.as_ordered.pile)
        and can_bear(best, case, analysis.at_balance.pile)
    }
  }

  trials = wall.anchor_depths.map(depth => try_anchor(wall, cases, depth.units))
  prove every trial in trials {
    every rival: Design {
      if is_sound(wall, cases, trial.anchor, rival) {
        trial.outcome is :designed(design) and steel_of(design) <= steel_of(rival)
      }
    }
  } by {
    no_sound_design_is_missed(wall, cases, trial, rival)
  }

  prove every trial in trials {
    if trial.outcome is :rejected(Rejected { why: :pushed_back, blamed: some(at) }) {
      any pressure in cases[at].diagrams.pushing.pressures { pressure < 0 }
    }
  } by {
    if trial.outcome is :rejected(Rejected { blamed: some(at), .. }) {
      one_case.something_pushes_back(cases[at].wall, cases[at].diagrams, trial.anchor)
    }
  }

  prove every trial in trials {
    if trial.outcome is :rejected(Rejected { why: :needs_deeper_soil, blamed: some(at) }) {
      one_case.no_length_stops_the_toe(cases[at].wall, cases[at].diagrams, trial.anchor)
    }
  } by {
    if trial.outcome is :rejected(Rejected { blamed: some(at), .. }) {
      one_case.the_soil_is_lacking(cases[at].wall, cases[at].diagrams, trial.anchor)
    }
  }

  prove every trial in trials {
    if trial.outcome is :designed(design) {
      every i, case in cases {
        can_bear(design, case, design.envelope.analyses[i].as_ordered.pile)
          and can_bear(design, case, design.envelope.analyses[i].at_balance.pile)
      }
    }
  } by {
    if trial.outcome is :designed(design) {
      a_fair_design_bears_every_case(wall, cases, trial, design)
    }
  }

  prove every trial in trials {
    if trial.outcome is :designed(design) {
      every case in cases {
        has_length_to_spare(case, trial.anchor, design.envelope.length)
      }
    }
  } by {
    if trial.outcome is :designed(design) {
      prove every case in cases {
        has_length_to_spare(case, trial.anchor, design.envelope.length)
      } by {
        the_margin_is_spare(case, trial.anchor, design.envelope.length)
      }
    }
  }

  Solution { best: least_steel(trials), trials }
}
