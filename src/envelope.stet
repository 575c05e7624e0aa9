// The one pile that all the load cases share at an anchor level, and the worst forces in it.
import ./diagram { Level }
import ./embedment
import ./forces
import ./load_case { LoadCase }
import ./one_case { Analysis }
import ./pile_length
import ./rejection { Rejection }

pub data Envelope {
  anchor: Level,
  length: Level,
  anchor_force: Int,         // N
  peak_bending: Int,         // N·m
  analyses: List<Analysis>,  // There's one for each case, in order.
}

// `blamed` is the case's position. It's none if the cases only fail to share a pile.
pub data Rejected { why: Rejection, blamed: Size? }

pub spec fn would_do_in_all(cases: [LoadCase], anchor: Int, length: Int) -> Bool {
  every case in cases {
    pile_length.would_do(case.wall, case.diagrams, anchor, length)
  }
}

pub spec fn is_shared_length(cases: [LoadCase], anchor: Int, length: Int) -> Bool {
  would_do_in_all(cases, anchor, length)
    and every shorter in 0..length { not would_do_in_all(cases, anchor, shorter) }
}

spec fn has_the_worst_forces(envelope: Envelope) -> Bool {
  (every analysis in envelope.analyses {
    analysis.anchor_force() <= envelope.anchor_force
      and analysis.peak_bending() <= envelope.peak_bending
  })
    and (any analysis in envelope.analyses { analysis.anchor_force() == envelope.anchor_force })
    and (any analysis in envelope.analyses { analysis.peak_bending() == envelope.peak_bending })
}

pub spec fn is_right(cases: [LoadCase], anchor: Int, envelope: Envelope) -> Bool {
  envelope.anchor == anchor
    and is_shared_length(cases, anchor, envelope.length)
    and envelope.analyses.size == cases.size
    and has_the_worst_forces(envelope)
    and every i, case in cases {
      one_case.is_right(case.wall, case.diagrams, anchor, envelope.analyses[i])
        and envelope.analyses[i].length() == envelope.length
    }
}

pub spec fn stands_alone(case: LoadCase, anchor: Level) -> Bool {
  every why: Rejection {
    not one_case.is_justified(case.wall, case.diagrams, anchor, why)
  }
}

spec fn is_first_to_reject(cases: [LoadCase], anchor: Level, at: Int, why: Rejection) -> Bool {
  0 <= at < cases.size
    and one_case.is_justified(cases[at].wall, cases[at].diagrams, anchor, why)
    and every earlier in 0..at { stands_alone(cases[earlier], anchor) }
}

spec fn suits(case: LoadCase, anchor: Level, length: Level) -> Bool {
  every why: Rejection { not forces.is_unsuited(case.diagrams, anchor, length, why) }
}

spec fn is_first_unsuited(
  cases: [LoadCase],
  anchor: Level,
  length: Level,
  at: Int,
  why: Rejection,
) -> Bool {
  0 <= at < cases.size
    and forces.is_unsuited(cases[at].diagrams, anchor, length, why)
    and every earlier in 0..at { suits(cases[earlier], anchor, length) }
}

// A level is rejected by the first case that would do so alone. Failing that, it's rejected if no
// pile would do in them all, or by the first case in which the shared pile doesn't suit the method.
pub spec fn is_justified(cases: [LoadCase], anchor: Level, rejected: Rejected) -> Bool {
  why = rejected.why
  if not (every case in cases { stands_alone(case, anchor) }) {
    return rejected.blamed is some(at) and is_first_to_reject(cases, anchor, at, why)
  }

  match rejected.blamed {
    none => why is :needs_deeper_soil
      and every length: Int { not would_do_in_all(cases, anchor, length) }
    some(at) => any length: Level {
      is_shared_length(cases, anchor, length) and is_first_unsuited(cases, anchor, length, at, why)
    }
  }
}

fn analyse_alone(cases: [LoadCase], anchor: Level) -> List<Analysis> {
  claim if succeeds {
    result.size == cases.size and every i, case in cases {
      one_case.is_right(case.wall, case.diagrams, anchor, result[i]) and stands_alone(case, anchor)
    }
  }

  claim if fails Rejected(rejected) { is_justified(cases, anchor, rejected) }

  var analyses = List<Analysis>()
  for i, case in cases {
    invariant analyses.size == i

    analysis = one_case.analyse(case.wall, case.diagrams, anchor) catch why {
      fail Rejected { why, blamed: i }
    }

    proof one_case.no_reason_to_reject(case.wall, case.diagrams, anchor, analysis)
    analyses.push(analysis)
  }

  analyses
}

// The depth that the toe has to reach, to have its margin past the balance depths that are below
// `searched_to` and no deeper than `length`. It's 0 if there are none. Those along a case's own
// pile are skipped, since that pile already has their margins.
fn later_margins(
  cases: [LoadCase],
  anchor: Level,
  alone: [Analysis],
  searched_to: Level,
  length: Level,
) -> Size {
  require alone.size == cases.size
  require every case in cases { length <= case.diagrams.soil_depth() }
  proved require every i, case in cases {
    case.wall.excavation_depth.units <= alone[i].length_alone()
  }

  claim every toe: Size {
    (toe >= result) == every i, case in cases {
      after = max(searched_to, alone[i].length_alone())
      every depth in after + 1..=length {
        if embedment.balances_at(case.diagrams, anchor, case.wall.excavation_depth.units, depth) {
          pile_length.has_margin(case.wall, depth, toe)
        }
      }
    }
  }

  var needed: Size = 0
  for i, case in cases {
    after = max(searched_to, alone[i].length_alone())
    if embedment.later_balance(case.diagrams, anchor, after, length) is some(depth) {
      needed = max(needed, pile_length.factored_toe(case.wall, depth))
    }
  }

  needed
}

// A longer pile can reach a weak layer and kick out, or pass another balance depth, so the longest
// that any case needs may not do.
fn shared_length(cases: [LoadCase], anchor: Level, alone: [Analysis]) -> Level? {
  require alone.size == cases.size > 0
  proved require every i, case in cases {
    one_case.is_right(case.wall, case.diagrams, anchor, alone[i])
  }

  claim if result is some(length) { is_shared_length(cases, anchor, length) }
  claim if result is some(length) {
    every analysis in alone { analysis.length_alone() <= length }
  }

  claim if result is none {
    every length: Int { not would_do_in_all(cases, anchor, length) }
  }

  longest = largest(alone.map(analysis => Int(analysis.length_alone())))

  // The balance depths down to `searched_to` have all been found, and a pile that reaches
  // `for_margins` has its margin past them. So each depth is only searched once.
  var searched_to: Level = 0, for_margins = longest
  for length in longest..cases[0].diagrams.soil_depth() + 1 {
    invariant for_margins >= longest and searched_to <= length
    invariant every shorter in 0..max(length, for_margins) {
      not would_do_in_all(cases, anchor, shorter)
    }

    invariant every case in cases {
      pile_length.has_margins(case.wall, case.diagrams, anchor, searched_to, for_margins)
    }

    holds_in_all = cases.all(case => {
      pile_length.can_order(case.wall, case.diagrams, length)
        and embedment.holds(case.diagrams, anchor, length)
    })

    if holds_in_all {
      for_margins = max(for_margins, later_margins(cases, anchor, alone, searched_to, length))
      if length >= for_margins { return length }
      searched_to = length
    }
  }

  none
}

fn largest(figures: [Int]) -> Int {
  require figures.size > 0
  claim figures.has(result) and every figure in figures { figure <= result }

  figures.max() else panic("there's always a case")
}

pub fn analyse(cases: [LoadCase], anchor: Level) -> Envelope {
  require cases.size > 0
  claim if succeeds { is_right(cases, anchor, result) }
  claim if fails Rejected(rejected) { is_justified(cases, anchor, rejected) }

  alone = analyse_alone(cases, anchor)
  length = shared_length(cases, anchor, alone)
    else fail Rejected { why: :needs_deeper_soil, blamed: none }

  var analyses = List<Analysis>()
  for i, case in cases {
    invariant analyses.size == i
    invariant every done in 0..i { suits(cases[done], anchor, length) }

    analysis = one_case.lengthened(case.diagrams, alone[i], length) catch why {
      fail Rejected { why, blamed: i }
    }

    proof one_case.no_reason_to_reject(case.wall, case.diagrams, anchor, analysis)
    analyses.push(analysis)
  }

  Envelope {
    anchor,
    length,
    anchor_force: largest(analyses.map(analysis => analysis.anchor_force())),
    peak_bending: largest(analyses.map(analysis => analysis.peak_bending())),
    analyses,
  }
}

pub spec fn are_among(cases: [LoadCase], others: [LoadCase]) -> Bool {
  every case in cases {
    any other in others { identical(case, other) }
  }
}

proof fn the_same_lengths_would_do(cases: [LoadCase], others: [LoadCase], anchor: Level) {
  require are_among(cases, others), are_among(others, cases)
  claim every length: Int {
    would_do_in_all(cases, anchor, length) == would_do_in_all(others, anchor, length)
  }
}

proof fn more_cases_are_no_better(
  cases: [LoadCase],
  others: [LoadCase],
  anchor: Level,
  envelope: Envelope,
  other: Envelope,
) {
  require are_among(cases, others), envelope.length == other.length
  require is_right(cases, anchor, envelope), is_right(others, anchor, other)
  claim envelope.anchor_force <= other.anchor_force and envelope.peak_bending <= other.peak_bending

  prove every i, analysis in envelope.analyses {
    analysis.anchor_force() <= other.anchor_force and analysis.peak_bending() <= other.peak_bending
  } by {
    if others.find_where(case => identical(cases[i], case)) is some(at) {
      one_case.is_unique(cases[i].wall, cases[i].diagrams, anchor, analysis, other.analyses[at])
    }
  }
}

// The same cases, in any order, have only one right pile and one pair of worst forces.
pub proof fn is_unique(
  cases: [LoadCase],
  others: [LoadCase],
  anchor: Level,
  envelope: Envelope,
  other: Envelope,
) {
  require are_among(cases, others), are_among(others, cases)
  require is_right(cases, anchor, envelope), is_right(others, anchor, other)
  claim envelope.length == other.length
  claim envelope.anchor_force == other.anchor_force
  claim envelope.peak_bending == other.peak_bending

  the_same_lengths_would_do(cases, others, anchor)
  more_cases_are_no_better(cases, others, anchor, envelope, other)
  more_cases_are_no_better(others, cases, anchor, other, envelope)
}

pub proof fn no_reason_to_reject(
  cases: [LoadCase],
  others: [LoadCase],
  anchor: Level,
  envelope: Envelope,
  rejected: Rejected,
) {
  require are_among(cases, others), are_among(others, cases), is_right(cases, anchor, envelope)
  claim not is_justified(others, anchor, rejected)

  the_same_lengths_would_do(cases, others, anchor)
  prove every i, case in cases {
    stands_alone(case, anchor) and suits(case, anchor, envelope.length)
  } by {
    one_case.no_reason_to_reject(case.wall, case.diagrams, anchor, envelope.analyses[i])
  }
}
