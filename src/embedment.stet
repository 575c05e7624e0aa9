// How deep the pile has to go, by free earth support: the wall turns about its anchor, and the soil
// in front has to keep its toe from kicking out.
import ./diagram { Diagrams, Level, force_of, moment_of }
import ./rejection { Rejection }

// The toe holds if the resisting moment about the anchor is at least the pushing one.
pub spec fn is_held(diagrams: Diagrams, anchor: Int, toe: Int) -> Bool {
  moment_of(diagrams.resisting.pressures, anchor, toe)
    >= moment_of(diagrams.pushing.pressures, anchor, toe)
}

pub fn holds(diagrams: Diagrams, anchor: Level, toe: Level) -> Bool {
  require toe <= diagrams.soil_depth()
  claim result == is_held(diagrams, anchor, toe)

  diagrams.resisting.moment(anchor, toe) >= diagrams.pushing.moment(anchor, toe)
}

// True if a toe holds at this depth, and one that's a millimetre shorter kicks out.
spec fn starts_to_hold(diagrams: Diagrams, anchor: Int, depth: Int) -> Bool {
  is_held(diagrams, anchor, depth) and not is_held(diagrams, anchor, depth - 1)
}

// The moments balance where a buried toe starts to hold.
pub spec fn balances_at(diagrams: Diagrams, anchor: Int, floor: Int, depth: Int) -> Bool {
  floor < depth and starts_to_hold(diagrams, anchor, depth)
}

pub proof fn a_balance_lies_between(
  diagrams: Diagrams,
  anchor: Int,
  floor: Int,
  short: Int,
  long: Int,
) {
  require floor <= short <= long
  decreases long - short
  claim if is_held(diagrams, anchor, long) and not is_held(diagrams, anchor, short) {
    any depth in short + 1..=long { balances_at(diagrams, anchor, floor, depth) }
  }

  if long > short and not balances_at(diagrams, anchor, floor, long) {
    a_balance_lies_between(diagrams, anchor, floor, short, long - 1)
  }
}

// True if `why` is the reason that there's no balance depth. At most one reason fits.
pub spec fn cannot_balance(diagrams: Diagrams, anchor: Int, floor: Int, why: Rejection) -> Bool {
  if floor >= diagrams.soil_depth() { return why is :needs_deeper_soil }
  if any depth in 0..=diagrams.soil_depth() { balances_at(diagrams, anchor, floor, depth) } {
    return false
  }

  turns_outward = not is_held(diagrams, anchor, floor)
  pushes = force_of(diagrams.pushing.pressures, floor) > 0
  turns_about_the_top = moment_of(diagrams.pushing.pressures, 0, floor) > 0
  match why {
    :needs_deeper_soil => every toe in floor..=diagrams.soil_depth() {
      not is_held(diagrams, anchor, toe)
    }
    :nothing_to_hold => not turns_outward and not pushes
    :anchor_too_low => not turns_outward and pushes and turns_about_the_top
    :pushed_back => not turns_outward and pushes and not turns_about_the_top
    :anchor_would_push => false
  }
}

// Returns the first depth below the floor at which the moments balance. A weak layer can undo the
// balance further down, so bisection could miss it.
pub fn balance_depth(diagrams: Diagrams, anchor: Level, floor: Level) -> Level {
  claim if succeeds {
    result <= diagrams.soil_depth() and balances_at(diagrams, anchor, floor, result)
  }

  // No depth that balances the moments is missed.
  claim every depth in 0..=diagrams.soil_depth() {
    if balances_at(diagrams, anchor, floor, depth) { succeeds and result <= depth }
  }

  claim if fails Rejection(why) { cannot_balance(diagrams, anchor, floor, why) }

  if floor >= diagrams.soil_depth() { fail Rejection.needs_deeper_soil }

  // A toe that seems to hold before anything has turned it outward is moving back into the retained
  // soil, or not at all, and these diagrams don't describe that.
  for toe in floor + 1..diagrams.soil_depth() + 1 {
    if holds(diagrams, anchor, toe) and not holds(diagrams, anchor, toe - 1) { return toe }
  }

  // With no balance depth, a toe that kicks out at the floor does so all the way down.
  prove every toe in floor..=diagrams.soil_depth() {
    if not is_held(diagrams, anchor, floor) { not is_held(diagrams, anchor, toe) }
  } by {
    // If a deeper toe held, the moments would have balanced on the way there.
    a_balance_lies_between(diagrams, anchor, floor, floor, toe)
  }

  if not holds(diagrams, anchor, floor) { fail Rejection.needs_deeper_soil }
  if diagrams.pushing.force(floor) <= 0 { fail Rejection.nothing_to_hold }
  if diagrams.pushing.moment(0, floor) <= 0 { fail Rejection.pushed_back }
  fail Rejection.anchor_too_low
}

// Returns the deepest balance depth that's below `after` and no deeper than `toe`. It doesn't need
// the floor, since its callers only look past a depth that's already buried.
pub fn later_balance(diagrams: Diagrams, anchor: Level, after: Level, toe: Level) -> Level? {
  require toe <= diagrams.soil_depth()
  claim if result is some(depth) {
    after < depth <= toe and starts_to_hold(diagrams, anchor, depth)
  }

  claim every depth in after + 1..=toe {
    if starts_to_hold(diagrams, anchor, depth) { result is some(last) and depth <= last }
  }

  for depth in reverse after + 1..toe + 1 {
    if holds(diagrams, anchor, depth) and not holds(diagrams, anchor, depth - 1) { return depth }
  }

  none
}

// Returns the first whole number of increments, from `depth` down, at which the toe holds. That's
// `depth` rounded up, unless the extra length reaches a layer that pushes more than it resists.
pub fn next_length_that_holds(
  diagrams: Diagrams,
  anchor: Level,
  depth: Size,
  increment: Level,
) -> Level {
  require increment > 0
  claim if succeeds {
    depth <= result <= diagrams.soil_depth() and result % increment == 0
  }

  claim if succeeds { is_held(diagrams, anchor, result) }
  claim if succeeds {
    every toe in depth..result {
      if toe % increment == 0 { not is_held(diagrams, anchor, toe) }
    }
  }

  claim if fails {
    fails Rejection.needs_deeper_soil and every toe in depth..=diagrams.soil_depth() {
      if toe % increment == 0 { not is_held(diagrams, anchor, toe) }
    }
  }

  var length: Int = depth.round_up(increment)
  while length <= diagrams.soil_depth() {
    if holds(diagrams, anchor, length) { return length }
    length += increment
  }

  fail Rejection.needs_deeper_soil
}
