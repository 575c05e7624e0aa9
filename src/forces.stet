// The anchor force and the bending in a pile of a given length.
//
// A pile that's longer than it has to be uses only a share of the soil's resistance. That share is
// taken evenly from the whole resisting diagram, so that the moments about the anchor cancel.
import ./diagram { Diagrams, Level, force_of, moment_of }
import ./embedment { is_held }
import ./rejection { Rejection }

// A share is in trillionths. Until they're rounded, forces and moments are scaled up to match.
pub const whole_share = 1_000_000_000_000
pub const newton = whole_share * diagram.force_units_per_newton
pub const newton_metre = whole_share * diagram.moment_units_per_newton_metre

pub type Share = Int where 0 <= it <= whole_share

// A pile in equilibrium.
pub data Pile { anchor: Level, toe: Level, share: Share }

// The force and the bending are for each metre of wall, and are rounded up.
pub data Forces {
  pile: Pile,
  anchor_force: Int,  // N
  peak_bending: Int,  // N·m, whichever way it bends
  peak_depth: Level,
}

// The anchor takes whatever force the soil in front doesn't.
pub spec fn anchor_force_of(diagrams: Diagrams, pile: Pile) -> Int {
  whole_share * force_of(diagrams.pushing.pressures, pile.toe)
    - pile.share * force_of(diagrams.resisting.pressures, pile.toe)
}

// The moment about `depth` of everything above it. It's positive where the wall bows outward.
pub spec fn bending_of(diagrams: Diagrams, pile: Pile, depth: Int) -> Int {
  2 * max(depth - pile.anchor, 0) * anchor_force_of(diagrams, pile)
    + whole_share * moment_of(diagrams.pushing.pressures, depth, depth)
    - pile.share * moment_of(diagrams.resisting.pressures, depth, depth)
}

// The share is the one that cancels the moments about the anchor, rounded down.
pub spec fn is_in_equilibrium(diagrams: Diagrams, pile: Pile) -> Bool {
  pushing = whole_share * moment_of(diagrams.pushing.pressures, pile.anchor, pile.toe)
  resisting = moment_of(diagrams.resisting.pressures, pile.anchor, pile.toe)
  pile.share * resisting <= pushing < (pile.share + 1) * resisting
}

pub spec fn bends_at_most(diagrams: Diagrams, pile: Pile, newton_metres: Int) -> Bool {
  limit = newton_metres * newton_metre
  every depth in 0..=pile.toe { -limit <= bending_of(diagrams, pile, depth) <= limit }
}

// Each figure is the true one, rounded up to a whole unit.
pub spec fn are_right(diagrams: Diagrams, forces: Forces) -> Bool {
  pull = anchor_force_of(diagrams, forces.pile)
  peak = bending_of(diagrams, forces.pile, forces.peak_depth)

  is_in_equilibrium(diagrams, forces.pile)
    and (forces.anchor_force - 1) * newton < pull <= forces.anchor_force * newton
    and bends_at_most(diagrams, forces.pile, forces.peak_bending)
    and forces.peak_depth <= forces.pile.toe
    and max(peak, -peak) > (forces.peak_bending - 1) * newton_metre
}

// The method needs a toe that leans on the soil in front, and an anchor that pulls, since a tie rod
// can't push.
pub spec fn suits_the_method(diagrams: Diagrams, pile: Pile) -> Bool {
  moment_of(diagrams.pushing.pressures, pile.anchor, pile.toe) > 0
    and anchor_force_of(diagrams, pile) >= 0
}

// True if `why` is the reason that a pile of this length doesn't suit the method.
pub spec fn is_unsuited(diagrams: Diagrams, anchor: Level, toe: Level, why: Rejection) -> Bool {
  leans_outward = moment_of(diagrams.pushing.pressures, anchor, toe) > 0
  match why {
    :pushed_back => not leans_outward
    :anchor_would_push => leans_outward and any pile: Pile {
      pile.anchor == anchor
        and pile.toe == toe
        and is_in_equilibrium(diagrams, pile)
        and anchor_force_of(diagrams, pile) < 0
    }
    :needs_deeper_soil | :nothing_to_hold | :anchor_too_low => false
  }
}

// Nothing holds the toe, so a pile in equilibrium has no bending left there, apart from what the
// share's rounding leaves. This would catch a wrong sign or lever arm in the definitions above.
pub proof fn the_toe_is_free(diagrams: Diagrams, pile: Pile) {
  require is_in_equilibrium(diagrams, pile), pile.anchor <= pile.toe
  claim 0
    <= bending_of(diagrams, pile, pile.toe)
    < moment_of(diagrams.resisting.pressures, pile.anchor, pile.toe)

  // Moments about the toe and about the anchor differ by the net force times the span between them.
  diagram.moving_the_pivot(diagrams.pushing.pressures, pile.anchor, pile.toe)
}

pub proof fn equilibrium_is_unique(diagrams: Diagrams, pile: Pile, other: Pile) {
  require pile.anchor == other.anchor, pile.toe == other.toe
  require is_in_equilibrium(diagrams, pile), is_in_equilibrium(diagrams, other)
  claim pile == other
}

pub proof fn the_figures_are_unique(diagrams: Diagrams, forces: Forces, other: Forces) {
  require forces.pile.anchor == other.pile.anchor, forces.pile.toe == other.pile.toe
  require are_right(diagrams, forces), are_right(diagrams, other)
  claim forces.peak_bending == other.peak_bending
  claim forces.anchor_force == other.anchor_force

  equilibrium_is_unique(diagrams, forces.pile, other.pile)
}

pub proof fn no_reason_to_reject(diagrams: Diagrams, pile: Pile, why: Rejection) {
  require is_in_equilibrium(diagrams, pile), suits_the_method(diagrams, pile)
  claim not is_unsuited(diagrams, pile.anchor, pile.toe, why)
}

fn settle(diagrams: Diagrams, anchor: Level, toe: Level) -> Pile {
  require toe <= diagrams.soil_depth()
  proved require is_held(diagrams, anchor, toe)
  claim if succeeds {
    result.anchor == anchor and result.toe == toe and is_in_equilibrium(diagrams, result)
  }

  pushing = diagrams.pushing.moment(anchor, toe)
  if pushing <= 0 { fail Rejection.pushed_back }

  Pile { anchor, toe, share: Int(pushing * whole_share / diagrams.resisting.moment(anchor, toe)) }
}

fn anchor_force(diagrams: Diagrams, pile: Pile) -> i128 {
  require pile.toe <= diagrams.soil_depth()
  claim result == anchor_force_of(diagrams, pile)

  whole_share * diagrams.pushing.force(pile.toe) - pile.share * diagrams.resisting.force(pile.toe)
}

fn bending(diagrams: Diagrams, pile: Pile, depth: Level) -> i128 {
  require depth <= pile.toe <= diagrams.soil_depth()
  claim result == bending_of(diagrams, pile, depth)

  2 * max(depth - pile.anchor, 0) * anchor_force(diagrams, pile)
    + whole_share * diagrams.pushing.moment(depth, depth)
    - pile.share * diagrams.resisting.moment(depth, depth)
}

fn round_up(amount: i128, unit: i128) -> Int {
  require amount >= 0, unit > 0
  claim (result - 1) * unit < amount <= result * unit

  Int((amount + unit - 1) / unit)
}

pub fn analyse(diagrams: Diagrams, anchor: Level, toe: Level) -> Forces {
  require toe <= diagrams.soil_depth()
  proved require is_held(diagrams, anchor, toe)
  claim if succeeds { result.pile.anchor == anchor and result.pile.toe == toe }
  claim if succeeds { are_right(diagrams, result) }
  claim if succeeds { suits_the_method(diagrams, result.pile) }
  claim if fails Rejection(why) { is_unsuited(diagrams, anchor, toe, why) }

  pile = settle(diagrams, anchor, toe)
  pull = anchor_force(diagrams, pile)
  if pull < 0 { fail Rejection.anchor_would_push }

  // The peak may be in the span, at the anchor or below the floor, so every depth is tried.
  var peak: i128 = 0, peak_depth: Level = 0
  for depth in 0..toe + 1 {
    invariant every above in 0..depth { -peak <= bending_of(diagrams, pile, above) <= peak }
    invariant peak == bending_of(diagrams, pile, peak_depth)
      or -peak == bending_of(diagrams, pile, peak_depth)

    here = bending(diagrams, pile, depth).abs()
    if here > peak {
      peak = here
      peak_depth = depth
    }
  }

  Forces {
    pile,
    anchor_force: round_up(pull, newton),
    peak_bending: round_up(peak, newton_metre),
    peak_depth,
  }
}
