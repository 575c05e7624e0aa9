// The steps that take `solve` from fair trials to the rest of its claims.
part of design

// This catches a rejection that's too wide, but only if the level has a sound design at each case's
// first balance depth and the shortest shared pile. A longer pile isn't a rival.
proof fn no_sound_design_is_missed(wall: Wall, cases: [LoadCase], trial: Trial, rival: Design) {
  require is_fair(wall, cases, trial), is_sound(wall, cases, trial.anchor, rival)
  claim trial.outcome is :designed(design) and steel_of(design) <= steel_of(rival)

  match trial.outcome {
    :designed(Design { envelope: shared, .. }) | :no_section(shared) =>
      envelope.is_unique(cases, cases, trial.anchor, shared, rival.envelope)
    :rejected(rejected) =>
      envelope.no_reason_to_reject(cases, cases, trial.anchor, rival.envelope, rejected)
  }
}

proof fn a_fair_design_bears_every_case(
  wall: Wall,
  cases: [LoadCase],
  trial: Trial,
  design: Design,
) {
  require is_fair(wall, cases, trial), trial.outcome == :designed(design)
  claim bears_every_case(design, cases)

  prove every i, case in cases {
    can_bear(design, case, design.envelope.analyses[i].as_ordered.pile)
      and can_bear(design, case, design.envelope.analyses[i].at_balance.pile)
  } by {
    analysis = design.envelope.analyses[i]
    prove one_case.is_right(case.wall, case.diagrams, trial.anchor, analysis)
  }
}

proof fn the_margin_is_spare(design: Design, case: LoadCase) {
  require pile_length.would_do(
    case.wall, case.diagrams, design.envelope.anchor, design.envelope.length,
  )
  claim has_length_to_spare(design, case)

  (anchor, length) = (design.envelope.anchor, design.envelope.length)
  floor = case.wall.excavation_depth.units
  prove every toe in floor..=length {
    if not is_held(case.diagrams, anchor, toe) {
      case.wall.embedment_factor.units * (toe - floor) < 1000 * (length - floor)
    }
  } by {
    // The moments balance below a toe that kicks out, and the margin counts from there.
    embedment.a_balance_lies_between(case.diagrams, anchor, floor, toe, length)
  }
}

proof fn fair_trials_keep_the_promises(wall: Wall, cases: [LoadCase], trials: [Trial]) {
  require every trial in trials { is_fair(wall, cases, trial) }
  require every trial in trials {
    every case in cases { trial.anchor < case.wall.excavation_depth.units }
  }

  claim every trial in trials {
    every rival: Design {
      if is_sound(wall, cases, trial.anchor, rival) {
        trial.outcome is :designed(design) and steel_of(design) <= steel_of(rival)
      }
    }
  } by {
    no_sound_design_is_missed(wall, cases, trial, rival)
  }

  claim every trial in trials { blames_the_soil_rightly(cases, trial) } by {
    if trial.outcome is :rejected(Rejected { why: :needs_deeper_soil, blamed: some(at) }) {
      one_case.the_soil_is_lacking(cases[at].wall, cases[at].diagrams, trial.anchor)
    }
  }

  claim every trial in trials { blames_the_water_rightly(cases, trial) } by {
    if trial.outcome is :rejected(Rejected { why: :pushed_back, blamed: some(at) }) {
      one_case.something_pushes_back(cases[at].wall, cases[at].diagrams, trial.anchor)
    }
  }

  claim every trial in trials {
    if trial.outcome is :designed(design) { bears_every_case(design, cases) }
  } by {
    if trial.outcome is :designed(design) {
      a_fair_design_bears_every_case(wall, cases, trial, design)
    }
  }

  claim every trial in trials {
    if trial.outcome is :designed(design) {
      every case in cases { has_length_to_spare(design, case) }
    }
  } by {
    if trial.outcome is :designed(design) {
      prove every case in cases { has_length_to_spare(design, case) } by {
        the_margin_is_spare(design, case)
      }
    }
  }
}
