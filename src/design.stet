// Tries each permitted anchor level, and chooses among them.
part design_proofs, reordering

import ./diagram { Level }
import ./embedment { balances_at, is_held }
import ./envelope { Envelope, Rejected }
import ./forces
import ./load_case { LoadCase }
import ./one_case
import ./pile_length
import ./sections
import ./wall { Section, Wall }

pub data Design { envelope: Envelope, section: Section }

// In milligrams for each metre of wall.
pub fn Design.steel(self) -> i128 { i128(@section.mass.units) * @envelope.length }

pub type Outcome = designed(Design) | no_section(Envelope) | rejected(Rejected)

pub data Trial { anchor: Level, outcome: Outcome }

spec fn is_fair(wall: Wall, cases: [LoadCase], trial: Trial) -> Bool {
  match trial.outcome {
    :designed(design) => envelope.is_right(cases, trial.anchor, design.envelope)
      and sections.is_lightest(design.section, wall.sections, design.envelope.peak_bending)
      and sections.wins_its_ties(design.section, wall.sections, design.envelope.peak_bending)
    :no_section(shared) => envelope.is_right(cases, trial.anchor, shared)
      and every section in wall.sections { not sections.can_carry(section, shared.peak_bending) }
    :rejected(rejected) => envelope.is_justified(cases, trial.anchor, rejected)
  }
}

fn try_anchor(wall: Wall, cases: [LoadCase], anchor: Level) -> Trial {
  require cases.size > 0
  claim result.anchor == anchor and is_fair(wall, cases, result)

  shared = envelope.analyse(cases, anchor) catch rejected {
    return Trial { anchor, outcome: :rejected(rejected) }
  }

  outcome: Outcome = match sections.lightest_adequate(wall.sections, shared.peak_bending) {
    some(section) => :designed(Design { envelope: shared, section })
    none => :no_section(shared)
  }

  Trial { anchor, outcome }
}

// A tie in steel goes to the smaller anchor force, and then to the level that's listed first.
spec fn wins_its_ties(best: Design, trials: [Trial]) -> Bool {
  every i, trial in trials {
    if trial.outcome is :designed(other) and steel_of(other) == steel_of(best) {
      best.envelope.anchor_force < other.envelope.anchor_force
        or (best.envelope.anchor_force == other.envelope.anchor_force
          and any earlier in 0..=i { trials[earlier].outcome == :designed(best) })
    }
  }
}

fn least_steel(trials: [Trial]) -> Design? {
  claim if result is some(best) {
    any trial in trials { trial.outcome == :designed(best) }
  }

  claim every trial in trials {
    if trial.outcome is :designed(other) { result is some(best) and best.steel() <= other.steel() }
  }

  claim if result is some(best) { wins_its_ties(best, trials) }

  designs =
    trials.filter_map(trial => if trial.outcome is :designed(design) { design } else { none })
  designs.min_by(design => (design.steel(), design.envelope.anchor_force))
}

// With no best design, the wall is refused.
pub data Solution { trials: List<Trial>, best: Design? }

// The anchor levels and the sections are the wall's, and all else is each case's own.
pub fn solve(wall: Wall, cases: [LoadCase]) -> Solution {
  require cases.size > 0
  require every case in cases {
    every depth in wall.anchor_depths { depth < case.wall.excavation_depth }
  }

  claim tries_every_level(wall, cases, result.trials)
  claim every trial in result.trials { blames_the_soil_rightly(cases, trial) }
  claim every trial in result.trials { says_when_soil_is_lacking(cases, trial) }
  claim every trial in result.trials { blames_the_water_rightly(cases, trial) }
  claim chooses_the_least_steel(result)
  claim has_no_lighter_rival(wall, cases, result)
  claim if result.best is some(best) {
    every case in cases { stands(best, case) }
  }

  claim if result.best is some(best) {
    every case in cases { has_its_margin(best, case) }
  }

  claim if result.best is some(best) {
    every case in cases { has_length_to_spare(best, case) }
  }

  claim if result.best is some(best) { bears_every_case(best, cases) }

  trials = wall.anchor_depths.map(depth => try_anchor(wall, cases, depth.units))
  proof fair_trials_keep_the_promises(wall, cases, trials)
  Solution { best: least_steel(trials), trials }
}

// Every permitted level is tried, and no other.
spec fn tries_every_level(wall: Wall, cases: [LoadCase], trials: [Trial]) -> Bool {
  trials.size == wall.anchor_depths.size and every i, trial in trials {
    trial.anchor == wall.anchor_depths[i].units and is_fair(wall, cases, trial)
  }
}

// No level is rejected for lack of soil when a pile within the soil would hold and have its margin.
// A shorter pile, without the margin, may still hold.
spec fn blames_the_soil_rightly(cases: [LoadCase], trial: Trial) -> Bool {
  :rejected(Rejected { why: :needs_deeper_soil, blamed }) = trial.outcome else return true
  match blamed {
    some(at) => at < cases.size
      and one_case.no_length_stops_the_toe(cases[at].wall, cases[at].diagrams, trial.anchor)
    none => every length: Int { not envelope.would_do_in_all(cases, trial.anchor, length) }
  }
}

// If every pile that can be ordered kicks out, the engineer is told that the soil is lacking,
// unless an earlier case has already rejected the level.
spec fn says_when_soil_is_lacking(cases: [LoadCase], trial: Trial) -> Bool {
  every i, case in cases {
    if pile_length.every_pile_kicks_out(case.wall, case.diagrams, trial.anchor) {
      trial.outcome is :rejected(Rejected { why, blamed: some(at) })
        and (at < i or (at == i and why is :needs_deeper_soil))
    }
  }
}

// The water in front is only blamed if the pressure is backward somewhere.
spec fn blames_the_water_rightly(cases: [LoadCase], trial: Trial) -> Bool {
  :rejected(Rejected { why: :pushed_back, blamed }) = trial.outcome else return true

  blamed is some(at)
    and at < cases.size
    and any pressure in cases[at].diagrams.pushing.pressures { pressure < 0 }
}

// The best design is one of the levels', and none of them uses less steel. The wall is only refused
// if no level has a design.
spec fn chooses_the_least_steel(solution: Solution) -> Bool {
  best = solution.best
    else return every trial in solution.trials { trial.outcome is not :designed(_) }

  wins_its_ties(best, solution.trials)
    and (any trial in solution.trials { trial.outcome == :designed(best) })
    and every trial in solution.trials {
      if trial.outcome is :designed(other) { steel_of(best) <= steel_of(other) }
    }
}

spec fn steel_of(design: Design) -> Int { design.section.mass.units * design.envelope.length }

// If a sound design exists at any permitted level, the wall gets one that's at least as light.
spec fn has_no_lighter_rival(wall: Wall, cases: [LoadCase], solution: Solution) -> Bool {
  every depth in wall.anchor_depths {
    every rival: Design {
      if is_sound(wall, cases, depth.units, rival) {
        solution.best is some(best) and steel_of(best) <= steel_of(rival)
      }
    }
  }
}

// A design that passes every check, whoever drew it up.
spec fn is_sound(wall: Wall, cases: [LoadCase], anchor: Int, design: Design) -> Bool {
  envelope.is_right(cases, anchor, design.envelope)
    and wall.sections.has(design.section)
    and sections.can_carry(design.section, design.envelope.peak_bending)
}

// The pile has the least embedment, stays in described soil and doesn't kick out.
spec fn stands(design: Design, case: LoadCase) -> Bool {
  (anchor, length) = (design.envelope.anchor, design.envelope.length)

  length - case.wall.excavation_depth.units >= case.wall.least_embedment.units
    and length <= case.wall.layers[case.wall.layers.size - 1].bottom.units
    and is_held(case.diagrams, anchor, length)
}

// The pile goes below the floor by at least the factor times the embedment at every balance depth
// that it reaches. Both sides are in thousandths of a millimetre.
spec fn has_its_margin(design: Design, case: LoadCase) -> Bool {
  (anchor, length) = (design.envelope.anchor, design.envelope.length)
  floor = case.wall.excavation_depth.units
  every depth in 0..=length {
    if balances_at(case.diagrams, anchor, floor, depth) {
      1000 * (length - floor) >= case.wall.embedment_factor.units * (depth - floor)
    }
  }
}

// The margin is really there to spare: the toe holds wherever the pile stops, so long as it has its
// embedment divided by the factor.
spec fn has_length_to_spare(design: Design, case: LoadCase) -> Bool {
  (anchor, length) = (design.envelope.anchor, design.envelope.length)
  floor = case.wall.excavation_depth.units
  every toe in floor..=length {
    if case.wall.embedment_factor.units * (toe - floor) >= 1000 * (length - floor) {
      is_held(case.diagrams, anchor, toe)
    }
  }
}

// No case overstresses the steel or pulls more than the anchor force, at either of its lengths.
spec fn bears_every_case(design: Design, cases: [LoadCase]) -> Bool {
  design.envelope.analyses.size == cases.size and every i, case in cases {
    analysis = design.envelope.analyses[i]
    analysis.as_ordered.pile.toe == design.envelope.length
      and can_bear(design, case, analysis.as_ordered.pile)
      and can_bear(design, case, analysis.at_balance.pile)
  }
}

spec fn can_bear(design: Design, case: LoadCase, pile: forces.Pile) -> Bool {
  strength = design.section.modulus.units * design.section.allowable_stress.units / 1_000_000

  pile.anchor == design.envelope.anchor
    and forces.is_in_equilibrium(case.diagrams, pile)
    and forces.bends_at_most(case.diagrams, pile, strength)
    and forces.anchor_force_of(case.diagrams, pile) <= design.envelope.anchor_force * forces.newton
}
