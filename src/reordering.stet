// The proof that the order of the load cases never changes the design.
part of design

// All that the engineer orders from.
spec fn are_alike(design: Design, other: Design) -> Bool {
  design.section == other.section
    and design.envelope.anchor == other.envelope.anchor
    and design.envelope.length == other.envelope.length
    and design.envelope.anchor_force == other.envelope.anchor_force
    and design.envelope.peak_bending == other.envelope.peak_bending
}

spec fn design_of(trial: Trial) -> Design? {
  if trial.outcome is :designed(design) { design } else { none }
}

spec fn agree(design: Design?, other: Design?) -> Bool {
  match design {
    some(first) => other is some(second) and are_alike(first, second)
    none => other is none
  }
}

proof fn a_level_ignores_the_order(
  wall: Wall,
  cases: [LoadCase],
  others: [LoadCase],
  trial: Trial,
  other: Trial,
) {
  require envelope.are_among(cases, others), envelope.are_among(others, cases)
  require trial.anchor == other.anchor, is_fair(wall, cases, trial), is_fair(wall, others, other)
  claim if trial.outcome is :designed(design) {
    other.outcome is :designed(second) and are_alike(design, second)
  }

  if trial.outcome is :designed(design) {
    match other.outcome {
      :designed(Design { envelope: shared, .. }) | :no_section(shared) =>
        envelope.is_unique(cases, others, trial.anchor, design.envelope, shared)
      :rejected(rejected) =>
        envelope.no_reason_to_reject(cases, others, trial.anchor, design.envelope, rejected)
    }
  }
}

// These are the claims of `solve` that leave it no choice.
spec fn is_solution(wall: Wall, cases: [LoadCase], solution: Solution) -> Bool {
  tries_every_level(wall, cases, solution.trials) and chooses_the_least_steel(solution)
}

proof fn like_trials_give_like_designs(first: Solution, second: Solution) {
  require chooses_the_least_steel(first),
    chooses_the_least_steel(second),
    first.trials.size == second.trials.size
  require every i, trial in first.trials { agree(design_of(trial), design_of(second.trials[i])) }
  claim agree(first.best, second.best)

  if first.best is some(best) and second.best is some(other) {
    at = first.trials.find_where(trial => trial.outcome == :designed(best)) else return
    other_at = second.trials.find_where(trial => trial.outcome == :designed(other)) else return

    // Each is the first level with the least steel and force, so they're the same level.
    prove at == other_at
  }
}

proof fn solutions_agree(
  wall: Wall,
  cases: [LoadCase],
  others: [LoadCase],
  first: Solution,
  second: Solution,
) {
  require envelope.are_among(cases, others), envelope.are_among(others, cases)
  require is_solution(wall, cases, first), is_solution(wall, others, second)
  claim agree(first.best, second.best)

  prove every i, trial in first.trials { agree(design_of(trial), design_of(second.trials[i])) } by {
    a_level_ignores_the_order(wall, cases, others, trial, second.trials[i])
    a_level_ignores_the_order(wall, others, cases, second.trials[i], trial)
  }

  like_trials_give_like_designs(first, second)
}

// Two walls with the same levels, sections and cases get the same design, or are both refused.
pub proof fn the_order_is_ignored(
  wall: Wall,
  cases: [LoadCase],
  reordered: Wall,
  others: [LoadCase],
) {
  require wall.anchor_depths == reordered.anchor_depths, wall.sections == reordered.sections
  require cases.size > 0, envelope.are_among(cases, others), envelope.are_among(others, cases)
  require every case in cases {
    every depth in wall.anchor_depths { depth < case.wall.excavation_depth }
  }

  claim if solve(wall, cases) returns first {
    if solve(reordered, others) returns second { agree(first.best, second.best) }
  }

  if solve(wall, cases) returns first {
    if solve(reordered, others) returns second {
      solutions_agree(wall, cases, others, first, second)
    }
  }
}

// Listing a file's cases in another order gives the same cases, as the lemma above requires.
pub proof fn the_cases_are_kept(wall: Wall, reordered: Wall) {
  require identical(reordered, Wall { ..wall, cases: reordered.cases })
  require every case in wall.cases {
    any other in reordered.cases { identical(case, other) }
  }

  claim if load_case.all_of(wall) returns cases {
    if load_case.all_of(reordered) returns others { envelope.are_among(cases, others) }
  }
}
