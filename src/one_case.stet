// The pile and the forces for one anchor level, under one set of conditions.
import ./diagram { Diagrams, Level, moment_of }
import ./embedment { is_held }
import ./forces { Forces }
import ./pile_length {
  can_be_ordered, every_pile_kicks_out, has_margin, is_balance_depth, is_shortest, none_would_do,
  would_do,
}
import ./rejection { Rejection }
import ./wall { Wall }

// The forces for one anchor level. Either the balance depth or the ordered length can give the
// larger ones, so both count. `alone` is the pile that would be ordered if there were no other
// case.
pub data Analysis { at_balance: Forces, alone: Forces, as_ordered: Forces }

pub fn Analysis.anchor(self) -> Level { @as_ordered.pile.anchor }
pub fn Analysis.balance_depth(self) -> Level { @at_balance.pile.toe }
pub fn Analysis.length_alone(self) -> Level { @alone.pile.toe }
pub fn Analysis.length(self) -> Level { @as_ordered.pile.toe }

pub fn Analysis.anchor_force(self) -> Int {
  max(@at_balance.anchor_force, @as_ordered.anchor_force)
}

pub fn Analysis.peak_bending(self) -> Int {
  max(@at_balance.peak_bending, @as_ordered.peak_bending)
}

// The report and the choice of section go through these methods, so the claims can't just trust
// them.
spec fn reports_the_worse(analysis: Analysis) -> Bool {
  (first, second) = (analysis.at_balance, analysis.as_ordered)

  analysis.anchor() == second.pile.anchor
    and analysis.balance_depth() == first.pile.toe
    and analysis.length_alone() == analysis.alone.pile.toe
    and analysis.length() == second.pile.toe
    and analysis.anchor_force() == max(first.anchor_force, second.anchor_force)
    and analysis.peak_bending() == max(first.peak_bending, second.peak_bending)
}

spec fn are_usable(diagrams: Diagrams, anchor: Int, found: Forces) -> Bool {
  found.pile.anchor == anchor
    and forces.suits_the_method(diagrams, found.pile)
    and forces.are_right(diagrams, found)
}

pub spec fn is_right(wall: Wall, diagrams: Diagrams, anchor: Int, analysis: Analysis) -> Bool {
  balance = analysis.at_balance.pile.toe
  length_alone = analysis.alone.pile.toe
  length = analysis.as_ordered.pile.toe

  is_balance_depth(wall, diagrams, anchor, balance)
    and is_shortest(wall, diagrams, anchor, length_alone)
    and length >= length_alone
    and would_do(wall, diagrams, anchor, length)
    and are_usable(diagrams, anchor, analysis.at_balance)
    and are_usable(diagrams, anchor, analysis.alone)
    and are_usable(diagrams, anchor, analysis.as_ordered)
    and reports_the_worse(analysis)
}

// A level is rejected for `why` if no pile that can be ordered holds, if it has no balance depth,
// or if it has one but gets no usable pile.
pub spec fn is_justified(wall: Wall, diagrams: Diagrams, anchor: Level, why: Rejection) -> Bool {
  if every_pile_kicks_out(wall, diagrams, anchor) { return why is :needs_deeper_soil }

  embedment.cannot_balance(diagrams, anchor, wall.excavation_depth.units, why)
    or any balance: Level {
      is_balance_depth(wall, diagrams, anchor, balance)
        and has_no_usable_pile(wall, diagrams, anchor, balance, why)
    }
}

// Either no length would do, or the pile doesn't suit the method at its balance depth or at the
// shortest length that would.
spec fn has_no_usable_pile(
  wall: Wall,
  diagrams: Diagrams,
  anchor: Level,
  balance: Level,
  why: Rejection,
) -> Bool {
  if why is :needs_deeper_soil {
    return none_would_do(wall, diagrams, anchor, diagrams.soil_depth())
  }

  any length: Level {
    is_shortest(wall, diagrams, anchor, length)
      and (forces.is_unsuited(diagrams, anchor, balance, why)
        or forces.is_unsuited(diagrams, anchor, length, why))
  }
}

pub fn analyse(wall: Wall, diagrams: Diagrams, anchor: Level) -> Analysis {
  claim if succeeds { is_right(wall, diagrams, anchor, result) }
  claim if succeeds { result.as_ordered == result.alone }
  claim if fails Rejection(why) { is_justified(wall, diagrams, anchor, why) }

  (floor, increment) = (wall.excavation_depth.units, wall.length_increment.units)

  // If no pile that can be ordered holds, this fails for lack of soil, before any other reason.
  _ = embedment.next_length_that_holds(diagrams, anchor, pile_length.least_length(wall), increment)

  balance = embedment.balance_depth(diagrams, anchor, floor)
  length = pile_length.shortest(wall, diagrams, anchor, balance)
  at_balance = forces.analyse(diagrams, anchor, balance)
  alone = forces.analyse(diagrams, anchor, length)
  Analysis { at_balance, alone, as_ordered: alone }
}

// The same case, on a pile that another case may have made longer.
pub fn lengthened(diagrams: Diagrams, analysis: Analysis, length: Level) -> Analysis {
  require length <= diagrams.soil_depth()
  proved require is_held(diagrams, analysis.anchor(), length)
  proved require are_usable(diagrams, analysis.anchor(), analysis.as_ordered)
  claim if succeeds {
    result.at_balance == analysis.at_balance
      and result.alone == analysis.alone
      and result.length() == length
      and are_usable(diagrams, analysis.anchor(), result.as_ordered)
  }

  claim if fails Rejection(why) { forces.is_unsuited(diagrams, analysis.anchor(), length, why) }

  if length == analysis.length() { return analysis }
  Analysis { ..analysis, as_ordered: forces.analyse(diagrams, analysis.anchor(), length) }
}

pub proof fn is_unique(
  wall: Wall,
  diagrams: Diagrams,
  anchor: Level,
  analysis: Analysis,
  other: Analysis,
) {
  require is_right(wall, diagrams, anchor, analysis), is_right(wall, diagrams, anchor, other)
  require analysis.length() == other.length()
  claim analysis.anchor_force() == other.anchor_force()
  claim analysis.peak_bending() == other.peak_bending()

  forces.the_figures_are_unique(diagrams, analysis.at_balance, other.at_balance)
  forces.the_figures_are_unique(diagrams, analysis.as_ordered, other.as_ordered)
}

pub proof fn no_reason_to_reject(
  wall: Wall,
  diagrams: Diagrams,
  anchor: Level,
  analysis: Analysis,
) {
  require is_right(wall, diagrams, anchor, analysis)
  claim every why: Rejection { not is_justified(wall, diagrams, anchor, why) } by {
    forces.no_reason_to_reject(diagrams, analysis.at_balance.pile, why)
    forces.no_reason_to_reject(diagrams, analysis.alone.pile, why)
  }

  claim every why: Rejection {
    not forces.is_unsuited(diagrams, anchor, analysis.length(), why)
  } by {
    forces.no_reason_to_reject(diagrams, analysis.as_ordered.pile, why)
  }
}

// True if a pile is short of the margin past some shorter pile that kicks out.
spec fn ends_too_soon(wall: Wall, diagrams: Diagrams, anchor: Int, length: Int) -> Bool {
  any toe in wall.excavation_depth.units..length {
    not is_held(diagrams, anchor, toe) and not has_margin(wall, toe + 1, length)
  }
}

// Once the toe kicks out at some depth, it does so at every longer length that can be ordered,
// unless that ends too soon.
pub spec fn no_length_stops_the_toe(wall: Wall, diagrams: Diagrams, anchor: Int) -> Bool {
  every length in 0..=diagrams.soil_depth() {
    every toe in wall.excavation_depth.units..length {
      if can_be_ordered(wall, diagrams, length)
          and is_held(diagrams, anchor, length)
          and not is_held(diagrams, anchor, toe) {
        ends_too_soon(wall, diagrams, anchor, length)
      }
    }
  }
}

pub proof fn the_soil_is_lacking(wall: Wall, diagrams: Diagrams, anchor: Level) {
  require is_justified(wall, diagrams, anchor, :needs_deeper_soil)
  claim every length in 0..=diagrams.soil_depth() {
    every toe in wall.excavation_depth.units..length {
      if can_be_ordered(wall, diagrams, length)
          and is_held(diagrams, anchor, length)
          and not is_held(diagrams, anchor, toe) {
        ends_too_soon(wall, diagrams, anchor, length)
      }
    }
  } by {
    // The pile reaches a balance depth, so all that it can lack is a margin.
    embedment.a_balance_lies_between(diagrams, anchor, wall.excavation_depth.units, toe, length)
  }
}

// With no backward pressure, a net push has a moment about the top, and a toe that's turned outward
// at one length stays so at every longer one.
pub proof fn something_pushes_back(wall: Wall, diagrams: Diagrams, anchor: Level) {
  require diagram.resists_only_below(diagrams, wall.excavation_depth.units)
  require anchor < wall.excavation_depth.units
  require is_justified(wall, diagrams, anchor, :pushed_back) or any length: Level {
    would_do(wall, diagrams, anchor, length)
      and forces.is_unsuited(diagrams, anchor, length, :pushed_back)
  }

  claim any pressure in diagrams.pushing.pressures { pressure < 0 }

  (pushing, floor) = (diagrams.pushing.pressures, wall.excavation_depth.units)
  if every pressure in pushing { pressure >= 0 } {
    // This rules out blaming the water for the pressures above the floor.
    diagram.the_moment_grows(pushing, 0, 0, floor)

    // The pushing moment is positive where the toe last kicks out, and only grows from there.
    prove every toe in floor..=pushing.size {
      moment_of(diagrams.resisting.pressures, anchor, toe) >= 0
    }

    prove every short in floor..=pushing.size {
      every long in short..=pushing.size {
        moment_of(pushing, anchor, long) >= moment_of(pushing, anchor, short)
      }
    }
  }
}
